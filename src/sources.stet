// Where one field's value comes from, when a row is read under another layout.

import ./fields { Converted, Field }
import ./plans { PlanError }
import ./readings { applied, carried, is_lossless, is_one_way, reading, undone }
import ./rows { RowError, Values }
import ./steps { Step, along, is_direct, is_exact, is_exact_through, leads, route_through, through }
import ./values { Value }

pub type Source =
  // A field of the stored row, taken through each of the steps.
  | stored(path: Text, route: List<Step>)
  // The same value for every row, since the stored layout lacks the field.
  | constant(value: Value, is_exact: Bool)
  // The stored layout lacks the field's list, so no row needs a value.
  | no_items

// `stored` is what the stored row's layout has for the wanted field's id.
internal fn Source.new(stored: read Field?, wanted: Field) -> Source fails PlanError {
  claim fails == is_one_way(stored, wanted)
  claim if succeeds { result.joins(stored, wanted) }
  claim if succeeds { result.is_exact() == is_lossless(stored, wanted) }

  if stored is some(field) { return :stored(field.path, route_between(field, wanted)) }
  backfill = wanted.backfill else panic("a layout that has a plain list has its values too")
  :constant(backfill, wanted.is_backfill_exact())
}

fn route_between(from: Field, to: Field) -> List<Step> fails PlanError {
  claim fails == is_one_way(from, to)
  claim if succeeds {
    carries(result, from, to) and is_exact(result) == is_lossless(from, to)
  }

  route_through(conversions_between(from, to), from.field_type, to.field_type)
}

// These are one field at two times, so the conversions of one begin with all those of the other.
fn conversions_between(from: Field, to: Field) -> List<Step> fails PlanError {
  claim fails == is_one_way(from, to)
  claim if succeeds {
    is_exact_through(result, from.field_type, to.field_type) == is_lossless(from, to)
  }

  claim if from.conversions.size <= to.conversions.size {
    succeeds and result.size == to.conversions.size - from.conversions.size
  }

  claim if succeeds {
    every value: Value {
      identical(
        through(result, value),
        if from.conversions.size <= to.conversions.size {
          applied(value, to.conversions[from.conversions.size..])
        } else {
          undone(value, from.conversions[to.conversions.size..])
        },
      )
    }
  }

  if from.conversions.size <= to.conversions.size {
    return to.conversions[from.conversions.size..].map(converted => converted.forward())
  }

  from.conversions[to.conversions.size..].reversed().map(converted => {
    converted.backward() else fail PlanError.one_way(to.path, converted.name)
  })
}

internal spec fn Source.joins(self, stored: Field?, wanted: Field) -> Bool {
  match self {
    :stored(path, route) =>
      stored is some(field) and path == field.path and is_route(route, field, wanted)
    :constant(value, is_exact) => stored is none
      and identical(some(value), wanted.backfill)
      and is_exact == wanted.is_backfill_exact()
    :no_items => false
  }
}

spec fn is_route(route: [Step], from: Field, to: Field) -> Bool {
  route_between(from, to) returns expected
    and identical(route, expected[..])
    and leads(route, from.field_type, to.field_type)
    and (from.is_converted_to(to) or is_direct(route, from.field_type, to.field_type))
    and carries(route, from, to)
}

spec fn carries(route: [Step], from: Field, to: Field) -> Bool {
  every value: Value {
    if from.field_type.holds(value) { identical(along(route, value), carried(value, from, to)) }
  }
}

// Whether this loses no precision, whatever the row holds.
pub fn Source.is_exact(self) -> Bool {
  match self {
    :stored(_, route) => route.all(step => step.is_exact())
    :constant(_, is_exact) => is_exact
    :no_items => true
  }
}

internal fn Source.value_in(self, values: Values) -> Value fails RowError {
  claim if succeeds { @gives(values, result) }

  match self {
    :stored(path, route) => follow(route, path, values)
    :constant(value, _) => value
    :no_items => panic("a list with no items has no values to read")
  }
}

internal spec fn Source.gives(self, values: Values, value: Value) -> Bool {
  match self {
    :stored(path, route) =>
      values.get(path) is some(stored) and identical(along(route, stored), some(value))
    :constant(fixed, _) => identical(fixed, value)
    :no_items => false
  }
}

// Takes the value at this path through each step.
internal fn follow(route: [Step], path: Str, values: Values) -> Value fails RowError {
  claim if succeeds and route.last() is some(step) { step.to.holds(result) }
  claim if route.is_empty() and values.get(path) is some(stored) {
    succeeds and identical(result, stored)
  }

  claim if route is [step]
      and step.method is :cast
      and values.get(path) is some(stored)
      and step.to.holds(stored) {
    succeeds and identical(result, stored)
  }

  claim if values.get(path) is some(stored) {
    if succeeds {
      identical(along(route, stored), some(result))
    } else {
      along(route, stored) is none
    }
  } else {
    fails
  }

  var value = copy (values.get(path) else fail :missing_field(path))
  spec start = value
  for done, step in route {
    // The value has been through the steps so far.
    invariant identical(along(route[..done], start), some(value))

    prove if along(route, start) is not none { along(route[..done + 1], start) is not none }
    value = step.apply(value) else match step.method {
      :cast => fail :does_not_fit(path, step.to)
      :conversion(name, _) => fail :not_converted(path, name, step.to)
    }
  }

  value
}
