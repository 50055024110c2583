// Translates a filter on one layout's fields into one that runs on the stored rows of another.

part filter_meanings

import ./conditions { Condition }
import ./fields { FieldId }
import ./layouts { Layout }
import ./lookups { Lookup }
import ./plans { Plan }
import ./rows { Row, RowError, Values }
import ./sources { Source, follow }
import ./steps { Step, along }
import ./values { FieldType, Value }

// A filter in terms of the layout that rows are read under.
pub type Filter =
  | field(path: Text, condition: Condition)
  | all_of(List<Filter>)
  | any_of(List<Filter>)
  | negated(Filter)
  // The inner filter tests one item at a time. It names the list's fields by their full paths, or
  // the list itself if that's plain.
  | some_item(list: Text, filter: Filter)
  | every_item(list: Text, filter: Filter)
  | item_count(list: Text, condition: Condition)

// A filter in terms of the layout that rows were stored under.
pub type StoredFilter =
  // The stored value is taken along the route before it's tested.
  | field(path: Text, route: List<Step>, condition: Condition)
  | all_of(List<StoredFilter>)
  | any_of(List<StoredFilter>)
  | negated(StoredFilter)
  // The answer for every row of the layout.
  | constant(Bool)
  | some_item(list: Text, filter: StoredFilter)
  | every_item(list: Text, filter: StoredFilter)
  | item_count(list: Text, condition: Condition)

// A path means another field in another layout, so a translated filter is kept with its own.
pub type Query {
  pub readonly layout: Frozen<Layout>,
  pub readonly filter: StoredFilter,
  lookup: Lookup,
}
  claim @lookup.is_for(@filter)

pub type FilterError =
  | no_such_field(Text)
  | unsuited(path: Text, field_type: FieldType)
  | no_such_list(Text)
  | needs_item(Text)
  | not_in_item(Text)

pub FilterError is Shown {
  fn text(self) -> Text {
    match self {
      :no_such_field(path) => "the filter tests {path}, which isn't a field"
      :unsuited(path, field_type) =>
        "the filter's test of {path} doesn't suit its type, {field_type}"
      :no_such_list(path) => "the filter tests the items of {path}, which isn't a list"
      :needs_item(path) => "the filter can test {path} only for some item or every item of its list"
      :not_in_item(path) => "the filter tests {path} in an item that doesn't have it"
    }
  }
}

const count_type = FieldType.required(:int64)

internal fn Query.new(plan: Plan, filter: Filter) -> Query fails FilterError {
  claim succeeds == filter.suits(plan.to.value)
  claim if succeeds { result.translates(filter, plan) }

  translated = translate(filter, plan, none)
  Query { layout: plan.from, lookup: Lookup(translated), filter: translated }
}

// Converts only the fields and items that the filter has to test.
pub fn Query.matches(self, row: Row) -> Bool fails RowError {
  claim if succeeds {
    @layout.describes(row) and result == @filter.picks(row, row.values)
  }

  claim if succeeds { @filter.is_settled_by(row, row.values) }
  claim if @layout.describes(row) and @filter.can_test(row, row.values) { succeeds }

  @layout.validate(row)
  @filter.matches(row, row.values, @lookup)
}

// Here and below, `values` are those of the item that's being tested, or else the row's own.
fn StoredFilter.matches(self, row: Row, values: Values, lookup: Lookup) -> Bool fails RowError {
  proved require lookup.is_for(self)

  claim if succeeds {
    result == @picks(row, values) and @is_settled_by(row, values)
  }

  claim if @can_test(row, values) { succeeds }

  match self {
    :field(path, route, condition) => lookup.accepts(condition, follow(route, path, values))
    :all_of(parts) => {
      for at, part in parts {
        if not part.matches(row, values, lookup.parts[at]) { return false }
      }

      true
    }
    :any_of(parts) => {
      for at, part in parts {
        if part.matches(row, values, lookup.parts[at]) { return true }
      }

      false
    }
    :negated(part) => not part.matches(row, values, lookup)
    :constant(answer) => answer
    :some_item(list, inner) => inner.gives_for_some_item(true, row, list, lookup)
    :every_item(list, inner) => not inner.gives_for_some_item(false, row, list, lookup)
    :item_count(list, condition) => lookup.accepts(condition, :int(tested_items(row, list).size))
  }
}

// Tries the items in order, and stops at the first that gets this answer or can't be tested.
fn StoredFilter.gives_for_some_item(self, answer: Bool, row: Row, list: Str, lookup: Lookup) -> Bool
    fails RowError {
  spec items = items_at(row, list)

  proved require lookup.is_for(self)

  claim if succeeds and result {
    any item in items { @is_settled_by(row, item) and @picks(row, item) == answer }
  }

  claim if succeeds and not result {
    every item in items { @is_settled_by(row, item) and @picks(row, item) != answer }
  }

  claim if row.lists.has(list) and every item in items { @can_test(row, item) } { succeeds }

  for at, item in tested_items(row, list) {
    found = @matches(row, item, lookup) catch error { fail :in_item(at, error) }
    if found == answer { return true }
  }

  false
}

fn tested_items(row: Row, list: Str) -> [Values] fails RowError {
  row.items(list) else fail :missing_field(list)
}

// Here and below, `list` is the one whose items the filter is about, or none if it's about the row.
fn translate(filter: Filter, plan: Plan, list: FieldId?) -> StoredFilter fails FilterError {
  claim succeeds == filter.suits_in(plan.to.value, list)
  claim if succeeds { is_translation(result, filter, plan, list) }
  claim if succeeds { never_guesses(result, filter, plan, list) }

  match filter {
    :field(path, condition) => translate_field(path, condition, plan, list)
    :all_of(parts) => all_of(translate_each(parts, plan, list))
    :any_of(parts) => any_of(translate_each(parts, plan, list))
    :negated(part) => negated(translate(part, plan, list))
    :some_item(path, inner) => translate_some(path, inner, plan, list)
    :every_item(path, inner) => translate_every(path, inner, plan, list)
    :item_count(path, condition) => translate_count(path, condition, plan, list)
  }
}

fn translate_each(parts: [Filter], plan: Plan, list: FieldId?) -> List<StoredFilter>
    fails FilterError {
  claim succeeds == every part in parts { part.suits_in(plan.to.value, list) }
  claim if succeeds { is_translation(:all_of(result), :all_of(parts), plan, list) }
  claim if succeeds { is_translation(:any_of(result), :any_of(parts), plan, list) }
  claim if succeeds { never_guesses(:all_of(result), :all_of(parts), plan, list) }
  claim if succeeds { never_guesses(:any_of(result), :any_of(parts), plan, list) }

  parts.map(part => translate(part, plan, list))
}

fn translate_some(path: Str, inner: Filter, plan: Plan, list: FieldId?) -> StoredFilter
    fails FilterError {
  claim succeeds == Filter.some_item(path, inner).suits_in(plan.to.value, list)
  claim if succeeds { is_translation(result, :some_item(path, inner), plan, list) }
  claim if succeeds { never_guesses(result, :some_item(path, inner), plan, list) }

  id = tested_list(path, plan, list)
  translated = translate(inner, plan, id)
  stored = plan.from.lists.get(id) else return :constant(false)
  if translated is :constant(false) { translated } else { :some_item(stored.path, translated) }
}

fn translate_every(path: Str, inner: Filter, plan: Plan, list: FieldId?) -> StoredFilter
    fails FilterError {
  claim succeeds == Filter.every_item(path, inner).suits_in(plan.to.value, list)
  claim if succeeds { is_translation(result, :every_item(path, inner), plan, list) }
  claim if succeeds { never_guesses(result, :every_item(path, inner), plan, list) }

  id = tested_list(path, plan, list)
  translated = translate(inner, plan, id)
  stored = plan.from.lists.get(id) else return :constant(true)
  if translated is :constant(true) { translated } else { :every_item(stored.path, translated) }
}

fn translate_count(path: Str, condition: Condition, plan: Plan, list: FieldId?) -> StoredFilter
    fails FilterError {
  claim succeeds == Filter.item_count(path, condition).suits_in(plan.to.value, list)
  claim if succeeds {
    is_translation(result, :item_count(path, condition), plan, list)
  }

  claim if succeeds {
    never_guesses(result, :item_count(path, condition), plan, list)
  }

  id = tested_list(path, plan, list)
  if not condition.suits(count_type) { fail :unsuited(path, count_type) }
  stored = plan.from.lists.get(id) else return :constant(condition.accepts(:int(0)))
  :item_count(stored.path, condition)
}

// An item has no lists, so only a filter about the row can test one.
fn tested_list(path: Str, plan: Plan, list: FieldId?) -> FieldId fails FilterError {
  id = plan.to.list_id_of(path) else fail :no_such_list(path)
  if list is not none { fail :not_in_item(path) }
  id
}

fn translate_field(path: Str, condition: Condition, plan: Plan, list: FieldId?) -> StoredFilter
    fails FilterError {
  claim succeeds == Filter.field(path, condition).suits_in(plan.to.value, list)
  claim if succeeds { is_translation(result, :field(path, condition), plan, list) }
  claim if succeeds { never_guesses(result, :field(path, condition), plan, list) }

  field = plan.wanted_field(path) else fail :no_such_field(path)
  if field.list != list {
    if list is none { fail :needs_item(path) } else { fail :not_in_item(path) }
  }

  if not condition.suits(field.field_type) { fail :unsuited(path, field.field_type) }
  source = plan.sources[path]
  if field.field_type.kind() is :float32 {
    test_of(source, condition.for_float32())
  } else {
    test_of(source, condition)
  }
}

// This is a function of its own so that it takes less stack at each level of a deep filter.
fn test_of(source: Source, condition: Condition) -> StoredFilter {
  match source {
    :stored(path, route) => :field(path, route, condition)
    :constant(value, _) => :constant(condition.accepts(value))
    :no_items => :constant(false)  // There's no value to meet it.
  }
}

// These three fold constants away, so that a caller can see when to skip a whole layout's rows.

fn all_of(take parts: List<StoredFilter>) -> StoredFilter {
  claim every row: Row {
    every values: Values {
      result.picks(row, values) == every part in old parts { part.picks(row, values) }
    }
  }

  claim every row: Row {
    every values: Values {
      if every part in old parts { part.can_test(row, values) } { result.can_test(row, values) }
    }
  }

  claim every row: Row {
    every values: Values {
      if result.is_settled_by(row, values) {
        StoredFilter.all_of(old parts).is_settled_by(row, values)
      }
    }
  }

  if parts.any(part => part is :constant(false)) { return :constant(false) }
  parts.retain(part => part is not :constant(_))
  if parts.is_empty() { :constant(true) } else { :all_of(parts) }
}

fn any_of(take parts: List<StoredFilter>) -> StoredFilter {
  claim every row: Row {
    every values: Values {
      result.picks(row, values) == any part in old parts { part.picks(row, values) }
    }
  }

  claim every row: Row {
    every values: Values {
      if every part in old parts { part.can_test(row, values) } { result.can_test(row, values) }
    }
  }

  claim every row: Row {
    every values: Values {
      if result.is_settled_by(row, values) {
        StoredFilter.any_of(old parts).is_settled_by(row, values)
      }
    }
  }

  if parts.any(part => part is :constant(true)) { return :constant(true) }
  parts.retain(part => part is not :constant(_))
  if parts.is_empty() { :constant(false) } else { :any_of(parts) }
}

fn negated(take part: StoredFilter) -> StoredFilter {
  if part is :constant(answer) { :constant(not answer) } else { :negated(part) }
}
