// Builds stored filters with their constants folded away, so that a caller can see when to skip a
// whole layout's rows.

part of filters

// How many of its parts or items a filter needs. One that gives the deciding answer settles it, and
// if none does, the answer is the opposite.
table Quantifier | deciding_answer: Bool {
  at_least_one   | true
  every_one      | false
}

fn Quantifier.of_parts(self, take parts: List<StoredFilter>) -> StoredFilter {
  match self {
    :at_least_one => :any_of(parts)
    :every_one => :all_of(parts)
  }
}

fn Quantifier.of_items(self, list: Str, take inner: StoredFilter) -> StoredFilter {
  match self {
    :at_least_one => :some_item(list, inner)
    :every_one => :every_item(list, inner)
  }
}

fn folded_parts(quantifier: Quantifier, take parts: List<StoredFilter>) -> StoredFilter {
  spec unfolded = quantifier.of_parts(old parts)

  claim every row: Row {
    every values: Values { result.picks(row, values) == unfolded.picks(row, values) }
  }

  claim every row: Row {
    every values: Values {
      if unfolded.can_test(row, values) { result.can_test(row, values) }
    }
  }

  claim every row: Row {
    every values: Values {
      if result.is_settled_by(row, values) { unfolded.is_settled_by(row, values) }
    }
  }

  deciding = quantifier.deciding_answer
  if parts.any(part => part.is_always(deciding)) { return :constant(deciding) }
  parts.retain(part => part is not :constant(_))
  if parts.is_empty() { :constant(not deciding) } else { quantifier.of_parts(parts) }
}

fn StoredFilter.is_always(self, answer: Bool) -> Bool {
  self is :constant(fixed) and fixed == answer
}

fn negated(take part: StoredFilter) -> StoredFilter {
  if part is :constant(answer) { :constant(not answer) } else { :negated(part) }
}
