// What a query keeps beside its filter, so that a row costs no more if a :one_of is long.

import ./conditions { Condition }
import ./filters { StoredFilter }
import ./value_sets { ValueSet }
import ./values { Value }

// A test's lookup has a set if it's a :one_of. That of an :all_of or an :any_of has one part for
// each of the filter's. Any other filter has the lookup of the one that's inside it.
internal type Lookup { set: Box<ValueSet>? = none, internal readonly parts: List<Lookup> = [] }

internal fn Lookup.new(filter: StoredFilter) -> Lookup {
  claim result.is_for(filter)

  match filter {
    :field(_, _, condition) | :item_count(_, condition) => Lookup { set: set_for(condition) }
    :all_of(parts) | :any_of(parts) => Lookup { parts: parts.map(part => Lookup(part)) }
    :negated(inner) | :some_item(_, inner) | :every_item(_, inner) => Lookup(inner)
    :constant(_) => Lookup {}
  }
}

fn set_for(condition: Condition) -> Box<ValueSet>? {
  if condition is :one_of(values) and values.size <= value_sets.max_size {
    Box.of(ValueSet(values))
  } else {
    none
  }
}

internal fn Lookup.accepts(self, condition: Condition, value: Value) -> Bool {
  proved require @is_for_test(condition)

  claim result == condition.accepts(value)

  if @set is some(set) { set.has(value) } else { condition.accepts(value) }
}

internal spec fn Lookup.is_for(self, filter: StoredFilter) -> Bool {
  match filter {
    :field(_, _, condition) | :item_count(_, condition) => @is_for_test(condition)
    :all_of(parts) | :any_of(parts) => @parts.size == parts.size
      and every at, part in parts { @parts[at].is_for(part) }
    :negated(inner) | :some_item(_, inner) | :every_item(_, inner) => @is_for(inner)
    :constant(_) => true
  }
}

internal spec fn Lookup.is_for_test(self, condition: Condition) -> Bool {
  if @set is some(set) { condition is :one_of(values) and set.is_of(values) }
}
