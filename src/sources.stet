// Where one field's value comes from, when a row is read under another layout.

import ./fields { Field }
import ./rows { Row, RowError }
import ./steps { Step, cast_between }
import ./values { Value }

pub type Source =
  // A field of the stored row, taken through each of the steps.
  | stored(path: Text, route: List<Step>)
  // The same value for every row, since the stored layout lacks the field.
  | constant(value: Value, is_exact: Bool)

// `stored` is what the stored row's layout has for the wanted field's id.
internal fn Source.new(stored: read Field?, wanted: Field) -> Source {
  claim result.joins(stored, wanted)

  field = stored else return :constant(wanted.backfill, wanted.is_backfill_exact())
  :stored(field.path, cast_between(field.field_type, wanted.field_type))
}

internal spec fn Source.joins(self, stored: Field?, wanted: Field) -> Bool {
  match self {
    :stored(path, route) =>
      stored is some(field) and path == field.path and is_route(route, field, wanted)
    :constant(value, _) => stored is none and identical(value, wanted.backfill)
  }
}

spec fn is_route(route: [Step], from: Field, to: Field) -> Bool {
  if from.field_type == to.field_type {
    route.is_empty()
  } else {
    route.size == 1 and route[0].from == from.field_type and route[0].to == to.field_type
  }
}

// Whether this loses no precision, whatever the row holds.
pub fn Source.is_exact(self) -> Bool {
  match self {
    :stored(_, route) => route.all(step => step.is_exact())
    :constant(_, is_exact) => is_exact
  }
}

internal fn Source.value_in(self, row: Row) -> Value fails RowError {
  match self {
    :stored(path, route) => follow(route, path, row)
    :constant(value, _) => value
  }
}

internal fn follow(route: [Step], path: Str, row: Row) -> Value fails RowError {
  claim if succeeds and route.last() is some(step) { step.to.holds(result) }
  claim if route.is_empty() and row.get(path) is some(stored) {
    succeeds and identical(result, stored)
  }

  claim if route is [step] and row.get(path) is some(stored) and step.to.holds(stored) {
    succeeds and identical(result, stored)
  }

  var value = copy (row.get(path) else fail :missing_field(path))
  for step in route {
    value = step.apply(value) else fail :does_not_fit(path, step.to)
  }

  value
}
