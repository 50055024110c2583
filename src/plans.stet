// How to read the rows of one layout under another, earlier or later. Fields and lists are matched
// by their ids, and never by their names.

import ./fields { Field, FieldId }
import ./filters { Filter, FilterError, Query }
import ./layouts { Layout }
import ./readings { is_lossless, is_one_way }
import ./rows { Row, RowError, Values, map_items }
import ./sources { Source }
import ./values { Value }

pub type Plan {
  pub readonly from: Frozen<Layout>,
  pub readonly to: Frozen<Layout>,
  // The keys are the paths in `to`, in the order of its fields.
  pub readonly sources: Map<Text, Source>,
}
  claim @from.places_fields_as(@to.value)
  claim @sources.size == @to.fields.size
  claim every at in 0..@sources.size { @sources.key_at(at) == @to.fields.value_at(at).path }
  claim every path, _ in @sources { @to.id_of(path) is not none }
  claim every id, field in @to.fields {
    @sources.get(field.path) is some(source)
      and if @from.can_hold(field.list) {
        source.joins(@from.fields.get(id), field)
      } else {
        source is :no_items
      }
  }

// The paths are those of the layout that rows would be read under.
pub type PlanError =
  | loses_precision(paths: List<Text>)
  | one_way(path: Text, conversion: Text)
  | unknown_allowance(Text)

pub PlanError is Shown {
  fn text(self) -> Text {
    match self {
      :loses_precision(paths) => "{paths.join(", ")} may lose precision, and must be in allow_loss"
      :one_way(path, name) => "{path} needs the conversion {name} undone, and that has no way back"
      :unknown_allowance(path) =>
        "allow_loss has {path}, which isn't a field of the layout to read under"
    }
  }
}

internal fn Plan.new(take from: Frozen<Layout>, take to: Frozen<Layout>, allow_loss: [Text]) -> Plan
    fails PlanError {
  proved require from.places_fields_as(to.value)

  claim if succeeds {
    identical(result.from, old from) and identical(result.to, old to)
  }

  claim if succeeds { result.loses_only(allow_loss) }
  claim succeeds == is_permitted((old from).value, (old to).value, allow_loss)

  var found = Map<Text, Source>()
  for id, wanted in to.fields {
    invariant found.size + _rest.size() == to.fields.size
    invariant every at in 0..found.size { found.key_at(at) == to.fields.value_at(at).path }
    invariant every left, field in to.fields { not _rest.has(left) or not found.has(field.path) }
    invariant every path, _ in found {
      any _, field in to.fields { field.path == path }
    }

    invariant every done, field in to.fields {
      _rest.has(done)
        or (found.get(field.path) is some(source)
          and if from.can_hold(field.list) {
            not is_one_way(from.fields.get(done), field)
              and source.is_exact() == is_lossless(from.fields.get(done), field)
          } else {
            source is :no_items
          })
    }

    // Stating this here spares the type's claim a long search.
    invariant every done, field in to.fields {
      _rest.has(done)
        or not from.can_hold(field.list)
        or (found.get(field.path) is some(source) and source.joins(from.fields.get(done), field))
    }

    found[wanted.path] = if from.can_hold(wanted.list) {
      Source(from.fields.get(id), wanted)
    } else {
      :no_items
    }
  }

  for done, path in allow_loss {
    invariant every known in allow_loss[..done] { to.id_of(known) is not none }

    if not found.has(path) { fail :unknown_allowance(path) }
  }

  allowed = Set.of(allow_loss)
  refused = found.filter((path, source) => not source.is_exact() and not allowed.has(path))
  if not refused.is_empty() { fail :loses_precision(refused.keys()) }
  Plan { from, to, sources: found }
}

// Whether a plan should be made.
pub spec fn is_permitted(from: Layout, to: Layout, allow_loss: [Text]) -> Bool {
  (every path in allow_loss { to.id_of(path) is not none }) and every id, wanted in to.fields {
    if from.can_hold(wanted.list) {
      not is_one_way(from.fields.get(id), wanted)
        and (is_lossless(from.fields.get(id), wanted) or allow_loss.has(wanted.path))
    }
  }
}

pub spec fn Plan.loses_only(self, allowed: [Text]) -> Bool {
  every path, source in @sources { source.is_exact() or allowed.has(path) }
}

// Finds a field of `to` without the search that `id_of` makes.
internal fn Plan.wanted_field(self, path: Str) -> read Field? {
  claim if @to.id_of(path) is some(id) {
    result is some(field) and identical(field, @to.fields[id])
  } else {
    result is none
  }

  @to.fields.value_at(try @sources.position(path))
}

// Returns the row as it reads under `to`.
pub fn Plan.read(self, row: Row) -> Row fails RowError {
  claim succeeds == @can_read(row)
  claim if succeeds {
    @from.describes(row) and @to.describes(result) and @reads_as(row, result)
  }

  @from.validate(row)
  values = @read_values(row.values, none)
  var lists = Map<Text, List<Values>>()
  for id, list in @to.lists {
    invariant every made, _ in lists { @to.list_id_of(made) is not none }
    invariant every done, each in @to.lists {
      _rest.has(done)
        or (lists.get(each.path) is some(items)
          and @gives_items(@from.items_in(row, done), items, done))
    }

    lists[list.path] = @read_items(row, id)
  }

  Row { version: @to.version, values, lists }
}

fn Plan.read_items(self, row: Row, list: FieldId) -> List<Values> fails RowError {
  proved require @from.describes(row)

  claim succeeds == every item in @from.items_in(row, list) { @can_read_values(item, list) }
  claim if succeeds { @gives_items(@from.items_in(row, list), result, list) }

  map_items(@from.items_in(row, list), item => @read_values(item, list))
}

// Reads one item of this list, or with none, the row's own values.
fn Plan.read_values(self, stored: Values, list: FieldId?) -> Values fails RowError {
  proved require @from.can_hold(list) and @from.fits(stored, list)

  claim succeeds == @can_read_values(stored, list)
  claim if succeeds { @to.fits(result, list) and @gives(stored, result, list) }

  // A field keeps its data, whatever it's called now, unless it was converted or no longer fits.
  claim if succeeds {
    every id, wanted in @to.fields {
      if wanted.list == list
          and @from.fields.get(id) is some(field)
          and not field.is_converted_to(wanted)
          and stored.get(field.path) is some(value)
          and wanted.field_type.holds(value) {
        identical(result.get(wanted.path), some(value))
      }
    }
  }

  // A field that the row's layout lacks gets nothing from the row.
  claim if succeeds {
    every id, wanted in @to.fields {
      wanted.list != list
        or @from.fields.has(id)
        or identical(result.get(wanted.path), wanted.backfill)
    }
  }

  positions = @to.positions_in(list)
  var values = Values()
  values.reserve(positions.size)
  for done, at in positions {
    invariant every made, _ in values {
      @to.id_of(made) is some(id) and @to.fields[id].list == list
    }

    invariant every earlier in positions[..done] {
      @gives_field(stored, values, @to.fields.key_at(earlier), @to.fields.value_at(earlier))
    }

    spec id = @to.fields.key_at(at)
    spec wanted = @to.fields.value_at(at)
    prove identical(@to.fields.get(id), some(wanted)) and wanted.list == list
    prove @sources.key_at(at) == wanted.path
    prove identical(@sources.get(wanted.path), some(@sources.value_at(at)))
    prove @sources.value_at(at).joins(@from.fields.get(id), wanted)
    values[@sources.key_at(at)] = @sources.value_at(at).value_in(stored)
  }

  values
}

// Whether the row fits `from`, and each value that's needed has a counterpart under `to`.
pub spec fn Plan.can_read(self, row: Row) -> Bool {
  @from.describes(row) and @can_read_values(row.values, none) and every id, _ in @to.lists {
    every item in @from.items_in(row, id) { @can_read_values(item, id) }
  }
}

pub spec fn Plan.can_read_values(self, stored: Values, list: FieldId?) -> Bool {
  every id, wanted in @to.fields {
    wanted.list != list or readings.reading(stored, @from.fields.get(id), wanted) is not none
  }
}

// What one field of `to` reads as, even if the rest of the row can't be read.
pub spec fn Plan.value_at(self, path: Str, stored: Values) -> Value? {
  id = try @to.id_of(path)
  readings.reading(stored, @from.fields.get(id), try @to.fields.get(id))
}

// The stored items of one of the lists of `to`.
pub spec fn Plan.items_at(self, path: Str, row: Row) -> [Values] {
  if @to.list_id_of(path) is some(id) { @from.items_in(row, id) } else { [] }
}

pub spec fn Plan.reads_as(self, stored: Row, reading: Row) -> Bool {
  @from.describes(stored)
    and @gives(stored.values, reading.values, none)
    and every id, list in @to.lists {
      reading.lists.get(list.path) is some(items)
        and @gives_items(@from.items_in(stored, id), items, id)
    }
}

// There are as many items as were stored, and each comes from the one at its own position.
pub spec fn Plan.gives_items(self, stored: [Values], reading: [Values], list: FieldId) -> Bool {
  reading.size == stored.size and every at in 0..stored.size {
    @to.fits(reading[at], list) and @gives(stored[at], reading[at], list)
  }
}

pub spec fn Plan.gives(self, stored: Values, reading: Values, list: FieldId?) -> Bool {
  @from.fits(stored, list) and every id, wanted in @to.fields {
    wanted.list != list or @gives_field(stored, reading, id, wanted)
  }
}

spec fn Plan.gives_field(
  self,
  stored: Values,
  reading: Values,
  id: FieldId,
  wanted: Field,
) -> Bool {
  reading.get(wanted.path) is some(value)
    and wanted.field_type.holds(value)
    and identical(some(value), readings.reading(stored, @from.fields.get(id), wanted))
}

// Takes a filter on the fields of `to`, and returns one that runs on the rows of `from`.
pub fn Plan.translate(self, filter: Filter) -> Query fails FilterError { Query(self, filter) }
