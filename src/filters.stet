// The filter that a user writes, the one that it's translated to, and why it may be refused.

part filter_folding, filter_meanings, filter_queries, filter_translation

import ./conditions { Condition }
import ./fields { FieldId }
import ./layouts { Layout }
import ./lookups { Lookup }
import ./plans { Plan }
import ./rows { Row, RowError, Values }
import ./sources { Source, follow }
import ./steps { Step, along }
import ./values { FieldType, Value }

// A filter in terms of the layout that rows are read under.
pub type Filter =
  | field(path: Text, condition: Condition)
  | all_of(List<Filter>)
  | any_of(List<Filter>)
  | negated(Filter)
  // The inner filter tests one item at a time. It names the list's fields by their full paths, or
  // the list itself if that's plain.
  | some_item(list: Text, filter: Filter)
  | every_item(list: Text, filter: Filter)
  | item_count(list: Text, condition: Condition)

// A filter in terms of the layout that rows were stored under.
pub type StoredFilter =
  // The stored value is taken along the route before it's tested.
  | field(path: Text, route: List<Step>, condition: Condition)
  | all_of(List<StoredFilter>)
  | any_of(List<StoredFilter>)
  | negated(StoredFilter)
  // The answer for every row of the layout.
  | constant(Bool)
  | some_item(list: Text, filter: StoredFilter)
  | every_item(list: Text, filter: StoredFilter)
  | item_count(list: Text, condition: Condition)

pub type FilterError =
  | no_such_field(Text)
  | unsuited(path: Text, field_type: FieldType)
  | no_such_list(Text)
  | needs_item(Text)
  | not_in_item(Text)

pub FilterError is Shown {
  fn text(self) -> Text {
    match self {
      :no_such_field(path) => "the filter tests {path}, which isn't a field"
      :unsuited(path, field_type) =>
        "the filter's test of {path} doesn't suit its type, {field_type}"
      :no_such_list(path) => "the filter tests the items of {path}, which isn't a list"
      :needs_item(path) => "the filter can test {path} only for some item or every item of its list"
      :not_in_item(path) => "the filter tests {path} in an item that doesn't have it"
    }
  }
}
