// How to read the rows of one layout under another, earlier or later. Fields are matched by their
// ids, and never by their names.

import ./fields { Field }
import ./layouts { Layout }
import ./rows { Row, RowError }
import ./values { Value }

// Where a field's value comes from: a field of the stored row, or the same value for every row.
pub type Source = stored(path: Text) | constant(Value)

pub type Plan {
  pub readonly from: Frozen<Layout>,
  pub readonly to: Frozen<Layout>,
  // The keys are the paths in `to`.
  pub readonly sources: Map<Text, Source>,
}
  claim @sources.size == @to.fields.size
  claim every id, field in @to.fields {
    @sources.get(field.path) is some(source) and source.joins(@from.fields.get(id), field)
  }

// Whether this is the right source for a field, given what the stored row's layout has for its id.
spec fn Source.joins(self, stored: Field?, wanted: Field) -> Bool {
  match self {
    :stored(path) => stored is some(field) and path == field.path
    :constant(value) => stored is none and identical(value, wanted.backfill)
  }
}

internal fn Plan.new(take from: Frozen<Layout>, take to: Frozen<Layout>) -> Plan {
  claim identical(result.from, old from) and identical(result.to, old to)

  var sources = Map<Text, Source>()
  for id, wanted in to.fields {
    invariant sources.size + _rest.size() == to.fields.size
    invariant every left, field in to.fields { not _rest.has(left) or not sources.has(field.path) }

    sources[wanted.path] = if from.fields.get(id) is some(stored) {
      :stored(stored.path)
    } else {
      :constant(wanted.backfill)
    }
  }

  Plan { from, to, sources }
}

// Returns the row as it reads under `to`.
pub fn Plan.read(self, row: Row) -> Row fails RowError {
  claim if succeeds { @from.describes(row) and result.version == @to.version }
  claim if succeeds {
    every id, wanted in @to.fields {
      if @from.fields.get(id) is some(stored) {
        identical(result.get(wanted.path), row.get(stored.path))
      } else {
        identical(result.get(wanted.path), some(wanted.backfill))
      }
    }
  }

  @from.validate(row)
  var values = Map<Text, Value>()
  values.reserve(@sources.size)
  for path, source in @sources {
    invariant every done, each in @sources {
      _rest.has(done)
        or (values.get(done) is some(value)
          and each.value_in(row) returns found
          and identical(value, found))
    }

    values[path] = source.value_in(row)
  }

  Row { version: @to.version, values }
}

internal fn Source.value_in(self, row: Row) -> Value fails RowError {
  match self {
    :stored(path) => row.get(path) else fail :missing_field(path)
    :constant(value) => value
  }
}
