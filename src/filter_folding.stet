// Builds stored filters with their constants folded away, so that a caller can see when to skip a
// whole layout's rows.

part of filters

fn all_of(take parts: List<StoredFilter>) -> StoredFilter {
  claim every row: Row {
    every values: Values {
      result.picks(row, values) == every part in old parts { part.picks(row, values) }
    }
  }

  claim every row: Row {
    every values: Values {
      if every part in old parts { part.can_test(row, values) } { result.can_test(row, values) }
    }
  }

  claim every row: Row {
    every values: Values {
      if result.is_settled_by(row, values) {
        StoredFilter.all_of(old parts).is_settled_by(row, values)
      }
    }
  }

  if parts.any(part => part is :constant(false)) { return :constant(false) }
  parts.retain(part => part is not :constant(_))
  if parts.is_empty() { :constant(true) } else { :all_of(parts) }
}

fn any_of(take parts: List<StoredFilter>) -> StoredFilter {
  claim every row: Row {
    every values: Values {
      result.picks(row, values) == any part in old parts { part.picks(row, values) }
    }
  }

  claim every row: Row {
    every values: Values {
      if every part in old parts { part.can_test(row, values) } { result.can_test(row, values) }
    }
  }

  claim every row: Row {
    every values: Values {
      if result.is_settled_by(row, values) {
        StoredFilter.any_of(old parts).is_settled_by(row, values)
      }
    }
  }

  if parts.any(part => part is :constant(true)) { return :constant(true) }
  parts.retain(part => part is not :constant(_))
  if parts.is_empty() { :constant(false) } else { :any_of(parts) }
}

fn negated(take part: StoredFilter) -> StoredFilter {
  if part is :constant(answer) { :constant(not answer) } else { :negated(part) }
}
