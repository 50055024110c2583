// What a query keeps beside its filter, so that a row costs no more if a :one_of is long.

import ./conditions { Condition }
import ./filters { StoredFilter }
import ./value_sets { ValueSet }
import ./values { Value }

// This has the filter's shape, and a query walks the two together. The sets can't go in the filter,
// which users take apart as plain data. One private tree with both would need its own copy of each
// path, route and condition, and make translating slower.
//
// A filter with just one other inside it, such as :negated, has the lookup of that one.
internal type Lookup =
  // For a test or a constant. Only a :one_of has a set.
  | single(set: Box<ValueSet>?)
  // For an :all_of or an :any_of, with one for each of its parts.
  | parts(List<Lookup>)

internal fn Lookup.new(filter: StoredFilter) -> Lookup {
  claim result.is_for(filter)

  match filter {
    :field(_, _, condition) | :item_count(_, condition) => :single(set_for(condition))
    :all_of(parts) | :any_of(parts) => :parts(parts.map(part => Lookup(part)))
    :negated(inner) | :some_item(_, inner) | :every_item(_, inner) => Lookup(inner)
    :constant(_) => :single(none)
  }
}

fn set_for(condition: Condition) -> Box<ValueSet>? {
  if condition is :one_of(values) and values.size <= value_sets.max_size {
    Box.of(ValueSet(values))
  } else {
    none
  }
}

internal fn Lookup.of_parts(self) -> [Lookup] {
  if self is :parts(parts) { parts } else { [] }
}

internal fn Lookup.accepts(self, condition: Condition, value: Value) -> Bool {
  proved require @is_for_test(condition)

  claim result == condition.accepts(value)

  if self is :single(some(set)) { set.has(value) } else { condition.accepts(value) }
}

internal spec fn Lookup.is_for(self, filter: StoredFilter) -> Bool {
  match filter {
    :field(_, _, condition) | :item_count(_, condition) => @is_for_test(condition)
    :all_of(parts) | :any_of(parts) => self is :parts(lookups)
      and lookups.size == parts.size
      and every at, part in parts { lookups[at].is_for(part) }
    :negated(inner) | :some_item(_, inner) | :every_item(_, inner) => @is_for(inner)
    :constant(_) => true
  }
}

internal spec fn Lookup.is_for_test(self, condition: Condition) -> Bool {
  if self is :single(some(set)) { condition is :one_of(values) and set.is_of(values) }
}
