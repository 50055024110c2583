// The package's promises, stated over the calls that a user makes. This file is only here for its
// proofs, and users can't import it. Each law returns whether its promise was kept.

import ./oldrows {
  Change, Condition, Conversion, FieldId, FieldType, Filter, History, Mapping, Plan, Row, Value,
}
import ./src/casts
import ./src/history { lineage_in }
import ./src/readings

// A layout to read under, and the losses that are allowed there.
pub data Target { version: Int, allow_loss: List<Text> }

pub fn renaming_keeps_data(take history: History, from: Str, to: Str, row: Row) -> ProofOnly<Bool> {
  claim if succeeds { result }

  before = copy history.latest()
  after = history.record([:rename(from, to)])
  reading = history.plan(before.version, after).read(row)
  proof_only(before.id_of(from) is none or identical(reading.get(to), row.get(from)))
}

// The same for any lists of changes, between any two layouts, in either direction.
pub fn a_field_keeps_its_data(
  history: History,
  row: Row,
  to: Target,
  serial: Int,
) -> ProofOnly<Bool> {
  claim if succeeds { result }

  plan = history.plan(row.version, to.version, to.allow_loss)
  reading = plan.read(row)
  spec stored = lineage_in(history, row.version, serial)
  spec wanted = lineage_in(history, to.version, serial)
  prove plan.from.fields.has(FieldId(serial)) == (stored is not none)
  prove plan.to.fields.has(FieldId(serial)) == (wanted is not none)
  proof_only(
    if stored is some(then)
        and wanted is some(now)
        and then.conversions.size == now.conversions.size {
      then.value_in(row) is some(value)
        and (not now.field_type.holds(value) or identical(now.value_in(reading), some(value)))
    }
  )
}

// The row is of any earlier layout, which may have had another field at this path.
pub fn a_new_field_inherits_nothing(
  take history: History,
  path: Str,
  field_type: FieldType,
  default: Value,
  row: Row,
  allow_loss: [Text],
) -> ProofOnly<Bool> {
  claim if succeeds { result }

  after = history.record([:add(path, field_type, default)])
  reading = history.plan(row.version, after, allow_loss).read(row)
  proof_only(row.version == after or identical(reading.get(path), some(default)))
}

// The same whatever else was recorded, under any layout that has the field. The row may be from
// before the field was added, or from after it was dropped.
pub fn a_missing_field_reads_as_its_first_default(
  history: History,
  row: Row,
  to: Target,
  serial: Int,
) -> ProofOnly<Bool> {
  claim if succeeds { result }

  plan = history.plan(row.version, to.version, to.allow_loss)
  reading = plan.read(row)
  spec stored = lineage_in(history, row.version, serial)
  spec wanted = lineage_in(history, to.version, serial)
  prove plan.from.fields.has(FieldId(serial)) == (stored is not none)
  prove plan.to.fields.has(FieldId(serial)) == (wanted is not none)
  proof_only(
    if stored is none and wanted is some(now) {
      identical(now.value_in(reading), now.backfill())
        and (now.is_backfill_exact() or any path in to.allow_loss { path.bytes == now.path })
    }
  )
}

pub fn later_changes_alter_no_plan(
  take history: History,
  changes: [Change],
  from: Int,
  to: Int,
  allow_loss: [Text],
) -> ProofOnly<Bool> {
  claim if succeeds { result }

  before = history.plan(from, to, allow_loss)
  history.record(changes)
  after = history.plan(from, to, allow_loss)
  proof_only(identical(before, after))
}

pub fn a_new_default_alters_no_old_row(
  take history: History,
  path: Str,
  default: Value,
  row: Row,
  allow_loss: [Text],
) -> ProofOnly<Bool> {
  claim if succeeds { result }

  layout = copy history.latest()
  old_plan = history.plan(row.version, layout.version, allow_loss)
  version = history.record([:set_default(path, default)])
  new_plan = history.plan(row.version, version, allow_loss)
  prove identical(old_plan.from, new_plan.from)
  prove every id, field in layout.fields {
    new_plan.to.fields.has(id) and new_plan.to.fields[id].path == field.path
  }

  prove every _, field in layout.fields {
    identical(old_plan.sources.get(field.path), new_plan.sources.get(field.path))
  }

  before = old_plan.read(row)
  after = new_plan.read(row)
  proof_only(
    every _, field in layout.fields { identical(before.get(field.path), after.get(field.path)) },
  )
}

// Whatever was recorded between any two layouts, a row reads the same under both in each field that
// has the same type in them, and wasn't converted.
pub fn only_a_new_type_alters_a_reading(
  history: History,
  row: Row,
  first: Target,
  second: Target,
) -> ProofOnly<Bool> {
  claim if succeeds { result }

  first_plan = history.plan(row.version, first.version, first.allow_loss)
  second_plan = history.plan(row.version, second.version, second.allow_loss)
  first_reading = first_plan.read(row)
  second_reading = second_plan.read(row)
  proof_only(
    every id,
    field in first_plan.to.fields {
      if second_plan.to.fields.get(id) is some(same)
          and same.field_type == field.field_type
          and not field.is_converted_to(same) {
        identical(first_reading.get(field.path), second_reading.get(same.path))
      }
    },
  )
}

// Whatever other fields may lose, one that isn't in allow_loss is changed only by a conversion, or
// by an integer's becoming a float.
pub fn no_loss_without_permission(
  history: History,
  row: Row,
  to: Target,
  id: FieldId,
) -> ProofOnly<Bool> {
  claim if succeeds { result }

  plan = history.plan(row.version, to.version, to.allow_loss)
  reading = plan.read(row)
  proof_only(
    if plan.from.fields.get(id) is some(stored)
        and plan.to.fields.get(id) is some(wanted)
        and not stored.is_converted_to(wanted)
        and not to.allow_loss.has(wanted.path) {
      identical(reading.get(wanted.path), row.get(stored.path))
        or (row.get(stored.path) is some(:int(number))
          and has_digits_for(wanted.field_type, number))
    }
  )
}

// Nor can that field be the one that fails a row, whatever happened to the others.
pub fn a_widening_fails_no_row(
  history: History,
  row: Row,
  to: Target,
  id: FieldId,
) -> ProofOnly<Bool> {
  claim if succeeds { result }

  plan = history.plan(row.version, to.version, to.allow_loss)
  plan.from.validate(row)
  stored = plan.from.fields.get(id) else return proof_only(true)
  wanted = plan.to.fields.get(id) else return proof_only(true)
  prove if not stored.is_converted_to(wanted) and not to.allow_loss.has(wanted.path) {
    readings.reading(row.values, stored, wanted) is not none
  } by {
    casts.widening_loses_nothing(row.values[stored.path], stored.field_type, wanted.field_type)
  }

  proof_only(
    if not stored.is_converted_to(wanted) and not to.allow_loss.has(wanted.path) {
      readings.reading(row.values, stored, wanted) is not none
    }
  )
}

spec fn has_digits_for(float: FieldType, number: Int) -> Bool {
  (float.kind() is :float32 and -(1 << 24) <= number <= 1 << 24)
    or (float.kind() is :float64 and -(1 << 53) <= number <= 1 << 53)
}

pub fn a_translated_filter_picks_the_same_rows(
  plan: Plan,
  filter: Filter,
  row: Row,
) -> ProofOnly<Bool> {
  claim if succeeds { result }
  claim if filter.suits(plan.to.value) and plan.can_read(row) { succeeds }

  reading = plan.read(row)
  is_picked = plan.translate(filter).matches(row)
  proof_only(is_picked == filter.picks(reading, plan.to.value))
}

// Whatever a float was stored as, each number that stands for it finds its row, and no other is
// equal to it.
pub fn a_float_is_found_by_the_numbers_for_it(
  plan: Plan,
  row: Row,
  id: FieldId,
  condition: Condition,
) -> ProofOnly<Bool> {
  claim if succeeds { result }

  field = plan.to.fields.get(id) else return proof_only(true)
  some(:float(held)) = plan.read(row).get(field.path) else return proof_only(true)
  is_picked = plan.translate(:field(field.path, condition)).matches(row)
  field_type = field.field_type
  proof equal_floats_round_alike(held)
  proof_only(
    match condition {
      :equals(:float(number)) => is_picked == stands_for(number, held, field_type)
      :at_most(:float(number)) | :at_least(:float(number)) =>
        is_picked or not stands_for(number, held, field_type)
      :below(:float(number)) | :above(:float(number)) =>
        not (is_picked and stands_for(number, held, field_type))
      else => true
    }
  )
}

// A row's JSON shows a float32 as some number that rounds to it, such as 59.9. It shows a zero, an
// infinity or a float64 as itself.
spec fn stands_for(number: F64, held: F64, field_type: FieldType) -> Bool {
  number == held
    or (field_type.kind() is :float32
      and F64(F32(number)) == held
      and held != 0.0
      and held.is_finite())
}

proof fn equal_floats_round_alike(held: F64) {
  claim every number: F64 {
    if number == held { F64(F32(number)) == F64(F32(held)) }
  }
}

// A row that can't be read is passed over only if the values that can be read rule it out.
pub fn a_translated_filter_never_guesses(plan: Plan, filter: Filter, row: Row) -> ProofOnly<Bool> {
  claim if succeeds { result }

  is_picked = plan.translate(filter).matches(row)
  proof_only(filter.is_sure(is_picked, row, row.values, plan))
}

// So the laws about a plan hold for a reader too.
pub fn a_reader_reads_by_the_rows_plan(history: History, to: Target, row: Row) -> ProofOnly<Bool> {
  claim result

  by_plan = some(history.plan(row.version, to.version, to.allow_loss).read(row)) catch _ { none }
  by_reader = some(history.reader(to.version, to.allow_loss).read(row)) catch _ { none }
  proof_only(identical(by_reader, by_plan))
}

// So every stored tag names the layout that it did before.
pub fn loading_undoes_saving(
  history: History,
  conversions: Map<Text, Conversion>,
) -> ProofOnly<Bool> {
  claim if history.was_given(conversions) { succeeds and result }

  loaded = History.decode(history.encode(), conversions)
  proof_only(identical(loaded, history))
}

// A proof covers only the functions that the program stores. This one may give any answer for any
// value, so that the laws don't depend on what a user's conversion does.
pub fn any_mapping(take answers: List<(Value, Value)>, is_exact: Bool) -> Mapping {
  if is_exact { :exact(look_up(_, answers)) } else { :lossy(look_up(_, answers)) }
}

fn look_up(value: Value, answers: [(Value, Value)]) -> Value? {
  (try answers.first_where(answer => answer.0 == value)).1
}
