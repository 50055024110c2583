// Translates a filter on one layout's fields into one that runs on the stored rows of another.

import ./conditions { Condition }
import ./layouts { Layout }
import ./plans { Plan }
import ./rows { Row, RowError }
import ./sources { Source, follow }
import ./steps { Step, along }
import ./values { FieldType, Value }

// A filter in terms of the layout that rows are read under.
pub type Filter =
  | field(path: Text, condition: Condition)
  | all_of(List<Filter>)
  | any_of(List<Filter>)
  | negated(Filter)

// A filter in terms of the layout that rows were stored under.
pub type StoredFilter =
  // The stored value is taken along the route before it's tested.
  | field(path: Text, route: List<Step>, condition: Condition)
  | all_of(List<StoredFilter>)
  | any_of(List<StoredFilter>)
  | negated(StoredFilter)
  // The answer for every row of the layout.
  | constant(Bool)

// A path means another field in another layout, so a translated filter is kept with its own.
pub type Query { pub readonly layout: Frozen<Layout>, pub readonly filter: StoredFilter }

pub type FilterError = no_such_field(Text) | unsuited(path: Text, field_type: FieldType)

pub FilterError is Shown {
  fn text(self) -> Text {
    match self {
      :no_such_field(path) => "the filter tests {path}, which isn't a field"
      :unsuited(path, field_type) =>
        "the filter's test of {path} doesn't suit its type, {field_type}"
    }
  }
}

internal fn Query.new(plan: Plan, filter: Filter) -> Query fails FilterError {
  claim succeeds == filter.suits(plan.to.value)
  claim if succeeds { result.translates(filter, plan) }

  Query { layout: plan.from, filter: translate(filter, plan) }
}

// Converts only the fields that the filter has to test.
pub fn Query.matches(self, row: Row) -> Bool fails RowError {
  claim if succeeds { @layout.describes(row) and result == @filter.picks(row) }
  claim if succeeds { @filter.is_settled_by(row) }
  claim if @layout.describes(row) and @filter.can_test(row) { succeeds }

  @layout.validate(row)
  @filter.matches(row)
}

fn StoredFilter.matches(self, row: Row) -> Bool fails RowError {
  claim if succeeds { result == @picks(row) and @is_settled_by(row) }
  claim if @can_test(row) { succeeds }

  match self {
    :field(path, route, condition) => condition.accepts(follow(route, path, row.values))
    :all_of(parts) => parts.all(part => part.matches(row))
    :any_of(parts) => parts.any(part => part.matches(row))
    :negated(part) => not part.matches(row)
    :constant(answer) => answer
  }
}

fn translate(filter: Filter, plan: Plan) -> StoredFilter fails FilterError {
  claim succeeds == filter.suits(plan.to.value)
  claim if succeeds { is_translation(result, filter, plan) }
  claim if succeeds { never_guesses(result, filter, plan) }

  match filter {
    :field(path, condition) => translate_field(path, condition, plan)
    :all_of(parts) => all_of(translate_each(parts, plan))
    :any_of(parts) => any_of(translate_each(parts, plan))
    :negated(part) => negated(translate(part, plan))
  }
}

fn translate_each(parts: [Filter], plan: Plan) -> List<StoredFilter> fails FilterError {
  claim succeeds == every part in parts { part.suits(plan.to.value) }
  claim if succeeds { is_translation(:all_of(result), :all_of(parts), plan) }
  claim if succeeds { is_translation(:any_of(result), :any_of(parts), plan) }
  claim if succeeds { never_guesses(:all_of(result), :all_of(parts), plan) }
  claim if succeeds { never_guesses(:any_of(result), :any_of(parts), plan) }

  parts.map(part => translate(part, plan))
}

fn translate_field(path: Str, condition: Condition, plan: Plan) -> StoredFilter fails FilterError {
  claim succeeds == Filter.field(path, condition).suits(plan.to.value)
  claim if succeeds { is_translation(result, :field(path, condition), plan) }
  claim if succeeds { never_guesses(result, :field(path, condition), plan) }

  field_type = plan.wanted_field(path)?.field_type else fail :no_such_field(path)
  if not condition.suits(field_type) { fail :unsuited(path, field_type) }
  source = plan.sources[path]
  if field_type.kind() is :float32 {
    test_of(source, condition.for_float32())
  } else {
    test_of(source, condition)
  }
}

// This is a function of its own so that it takes less stack at each level of a deep filter.
fn test_of(source: Source, condition: Condition) -> StoredFilter {
  match source {
    :stored(path, route) => :field(path, route, condition)
    :constant(value, _) => :constant(condition.accepts(value))
    :no_items => :constant(false)  // There's no value to meet it.
  }
}

// These three fold constants away, so that a caller can see when to skip a whole layout's rows.

fn all_of(take parts: List<StoredFilter>) -> StoredFilter {
  claim every row: Row {
    result.picks(row) == every part in old parts { part.picks(row) }
  }

  claim every row: Row {
    if every part in old parts { part.can_test(row) } { result.can_test(row) }
  }

  claim every row: Row {
    if result.is_settled_by(row) { StoredFilter.all_of(old parts).is_settled_by(row) }
  }

  if parts.any(part => part is :constant(false)) { return :constant(false) }
  parts.retain(part => part is not :constant(_))
  if parts.is_empty() { :constant(true) } else { :all_of(parts) }
}

fn any_of(take parts: List<StoredFilter>) -> StoredFilter {
  claim every row: Row {
    result.picks(row) == any part in old parts { part.picks(row) }
  }

  claim every row: Row {
    if every part in old parts { part.can_test(row) } { result.can_test(row) }
  }

  claim every row: Row {
    if result.is_settled_by(row) { StoredFilter.any_of(old parts).is_settled_by(row) }
  }

  if parts.any(part => part is :constant(true)) { return :constant(true) }
  parts.retain(part => part is not :constant(_))
  if parts.is_empty() { :constant(false) } else { :any_of(parts) }
}

fn negated(take part: StoredFilter) -> StoredFilter {
  if part is :constant(answer) { :constant(not answer) } else { :negated(part) }
}

// What the two kinds of filter mean, for the claims.

// The layout is the one that the row was read under.
pub spec fn Filter.picks(self, row: Row, layout: Layout) -> Bool {
  match self {
    :field(path, condition) =>
      row.get(path) is some(value) and meets(value, condition, path, layout)
    :all_of(parts) => every part in parts { part.picks(row, layout) }
    :any_of(parts) => any part in parts { part.picks(row, layout) }
    :negated(part) => not part.picks(row, layout)
  }
}

// Whether the value meets the condition, as a value of the layout's field at this path.
spec fn meets(value: Value, condition: Condition, path: Str, layout: Layout) -> Bool {
  layout.id_of(path) is some(id)
    and layout.fields.get(id) is some(field)
    and if field.field_type.kind() is :float32 {
      condition.for_float32().accepts(value)
    } else {
      condition.accepts(value)
    }
}

pub spec fn StoredFilter.picks(self, row: Row) -> Bool {
  match self {
    :field(path, route, condition) => row.get(path) is some(stored)
      and along(route, stored) is some(value)
      and condition.accepts(value)
    :all_of(parts) => every part in parts { part.picks(row) }
    :any_of(parts) => any part in parts { part.picks(row) }
    :negated(part) => not part.picks(row)
    :constant(answer) => answer
  }
}

// Whether each test is of one of the layout's fields, and makes sense for its type.
pub spec fn Filter.suits(self, layout: Layout) -> Bool {
  match self {
    :field(path, condition) => layout.id_of(path) is some(id)
      and layout.fields.get(id) is some(field)
      and condition.suits(field.field_type)
    :all_of(parts) | :any_of(parts) => every part in parts { part.suits(layout) }
    :negated(part) => part.suits(layout)
  }
}

// Whether each of the row's values that's tested gets to the end of its route.
pub spec fn StoredFilter.can_test(self, row: Row) -> Bool {
  match self {
    :field(path, route, _) => row.get(path) is some(value) and along(route, value) is not none
    :all_of(parts) | :any_of(parts) => every part in parts { part.can_test(row) }
    :negated(part) => part.can_test(row)
    :constant(_) => true
  }
}

// Whether the answer follows from just those values that do.
pub spec fn StoredFilter.is_settled_by(self, row: Row) -> Bool {
  match self {
    :field(_, _, _) | :constant(_) => @can_test(row)
    :all_of(parts) => (every part in parts { part.is_settled_by(row) })
      or any part in parts { part.is_settled_by(row) and not part.picks(row) }
    :any_of(parts) => (every part in parts { part.is_settled_by(row) })
      or any part in parts { part.is_settled_by(row) and part.picks(row) }
    :negated(part) => part.is_settled_by(row)
  }
}

pub spec fn Query.translates(self, filter: Filter, plan: Plan) -> Bool {
  identical(@layout, plan.from)
    and is_translation(@filter, filter, plan)
    and never_guesses(@filter, filter, plan)
}

// Whether a stored row is sure of this answer, from just those of its values that can be read.
pub spec fn Filter.is_sure(self, answer: Bool, row: Row, plan: Plan) -> Bool {
  match self {
    :field(path, condition) => plan.value_at(path, row.values) is some(value)
      and meets(value, condition, path, plan.to.value) == answer
    :all_of(parts) => if answer {
      every part in parts { part.is_sure(true, row, plan) }
    } else {
      any part in parts { part.is_sure(false, row, plan) }
    }
    :any_of(parts) => if answer {
      any part in parts { part.is_sure(true, row, plan) }
    } else {
      every part in parts { part.is_sure(false, row, plan) }
    }
    :negated(part) => part.is_sure(not answer, row, plan)
  }
}

pub spec fn is_translation(translated: StoredFilter, filter: Filter, plan: Plan) -> Bool {
  every stored: Row {
    every reading: Row {
      if plan.reads_as(stored, reading) {
        translated.can_test(stored)
          and translated.picks(stored) == filter.picks(reading, plan.to.value)
      }
    }
  }
}

// This covers the rows that can't be read, which `is_translation` leaves out.
pub spec fn never_guesses(translated: StoredFilter, filter: Filter, plan: Plan) -> Bool {
  every row: Row {
    if plan.from.describes(row) and translated.is_settled_by(row) {
      filter.is_sure(translated.picks(row), row, plan)
    }
  }
}
