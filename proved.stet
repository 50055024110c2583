// The package's promises, stated over the calls that a user makes. This file is only here for its
// proofs, and users can't import it. Each law returns whether its promise was kept.

import ./oldrows {
  Change, Condition, Conversion, Field, FieldId, FieldType, Filter, History, ItemType, Layout,
  Mapping, Plan, Row, Value, Values,
}
import ./src/casts
import ./src/history { lineage_in, list_path_in }
import ./src/readings

// A layout to read under, and the losses that are allowed there.
pub data Target { version: Int, allow_loss: List<Text> }

// A field's holder is the row's own values, or those of one item if the field is in a list. So each
// law about a field takes the position of an item, which makes no difference outside a list.
spec fn holder_of(field: Field, layout: Layout, row: Row, position: Int) -> Values? {
  if field.list is some(list) { layout.items_in(row, list).get(position) } else { row.values }
}

spec fn value_of(id: FieldId, layout: Layout, row: Row, position: Int) -> Value? {
  field = try layout.fields.get(id)
  (try holder_of(field, layout, row, position)).get(field.path)
}

proof fn each_holder_is_read(plan: Plan, row: Row, reading: Row, id: FieldId, position: Int) {
  require plan.reads_as(row, reading)

  claim if plan.to.fields.get(id) is some(wanted) {
    if holder_of(wanted, plan.from.value, row, position) is some(stored) {
      plan.from.can_hold(wanted.list)
        and plan.from.fits(stored, wanted.list)
        and value_of(id, plan.to.value, reading, position) is some(value)
        and identical(some(value), readings.reading(stored, plan.from.fields.get(id), wanted))
    } else {
      holder_of(wanted, plan.to.value, reading, position) is none
    }
  }
}

pub fn renaming_keeps_data(
  take history: History,
  from: Str,
  to: Str,
  row: Row,
  position: Int,
) -> ProofOnly<Bool> {
  claim if succeeds { result }

  before = copy history.latest()
  after = history.record([:rename(from, to)])
  plan = history.plan(before.version, after)
  reading = plan.read(row)
  id = before.id_of(from) else return proof_only(true)
  proof each_holder_is_read(plan, row, reading, id, position)
  prove plan.to.fields.has(id) and plan.to.fields[id].path == to
  proof_only(
    plan.to.id_of(to) == id
      and identical(
        value_of(id, plan.to.value, reading, position),
        value_of(id, before.value, row, position),
      )
  )
}

// The same for any lists of changes, between any two layouts, in either direction.
pub fn a_field_keeps_its_data(
  history: History,
  row: Row,
  to: Target,
  serial: Int,
  position: Int,
) -> ProofOnly<Bool> {
  claim if succeeds { result }

  plan = history.plan(row.version, to.version, to.allow_loss)
  reading = plan.read(row)
  id = FieldId(serial)
  spec stored = lineage_in(history, row.version, serial)
  spec wanted = lineage_in(history, to.version, serial)
  prove plan.from.fields.has(id) == (stored is not none)
  prove plan.to.fields.has(id) == (wanted is not none)

  // Stating this here spares the claim a long search.
  prove if stored is some(then) and wanted is some(now) {
    plan.from.fields[id].path.bytes == then.path
      and plan.to.fields[id].path.bytes == now.path
      and plan.to.fields[id].field_type == now.field_type
      and plan.from.fields[id].is_converted_to(plan.to.fields[id])
        == (then.conversions.size != now.conversions.size)
  }

  proof each_holder_is_read(plan, row, reading, id, position)
  proof_only(
    if stored is some(then)
        and wanted is some(now)
        and then.conversions.size == now.conversions.size
        and holder_of(plan.from.fields[id], plan.from.value, row, position) is some(before) {
      holder_of(plan.to.fields[id], plan.to.value, reading, position) is some(after)
        and then.value_in(before) is some(value)
        and (not now.field_type.holds(value) or identical(now.value_in(after), some(value)))
    }
  )
}

// The row is of any earlier layout, which may have had another field at this path.
pub fn a_new_field_inherits_nothing(
  take history: History,
  path: Str,
  field_type: FieldType,
  default: Value,
  row: Row,
  allow_loss: [Text],
  position: Int,
) -> ProofOnly<Bool> {
  claim if succeeds { result }

  after = history.record([:add(path, field_type, default)])
  plan = history.plan(row.version, after, allow_loss)
  reading = plan.read(row)
  id = plan.to.id_of(path) else return proof_only(false)
  proof each_holder_is_read(plan, row, reading, id, position)
  proof_only(
    if row.version != after
        and holder_of(plan.to.fields[id], plan.to.value, reading, position) is some(holder) {
      identical(holder.get(path), some(default))
    }
  )
}

// The same whatever else was recorded, under any layout that has the field. The row may be from
// before the field was added, or from after it was dropped.
pub fn a_missing_field_reads_as_its_first_default(
  history: History,
  row: Row,
  to: Target,
  serial: Int,
  position: Int,
) -> ProofOnly<Bool> {
  claim if succeeds { result }

  plan = history.plan(row.version, to.version, to.allow_loss)
  reading = plan.read(row)
  id = FieldId(serial)
  spec stored = lineage_in(history, row.version, serial)
  spec wanted = lineage_in(history, to.version, serial)
  prove plan.from.fields.has(id) == (stored is not none)
  prove plan.to.fields.has(id) == (wanted is not none)
  proof each_holder_is_read(plan, row, reading, id, position)
  proof_only(
    if stored is none
        and wanted is some(now)
        and holder_of(plan.to.fields[id], plan.to.value, reading, position) is some(holder) {
      identical(now.value_in(holder), now.backfill())
        and (now.is_backfill_exact() or any path in to.allow_loss { path.bytes == now.path })
    }
  )
}

// The list is followed by its name. The laws above say what the item at each position holds.
pub fn a_list_keeps_its_items(
  history: History,
  row: Row,
  to: Target,
  serial: Int,
) -> ProofOnly<Bool> {
  claim if succeeds { result }

  plan = history.plan(row.version, to.version, to.allow_loss)
  reading = plan.read(row)
  spec stored = list_path_in(history, row.version, serial)
  spec wanted = list_path_in(history, to.version, serial)
  prove plan.from.lists.has(FieldId(serial)) == (stored is not none)
  prove plan.to.lists.has(FieldId(serial)) == (wanted is not none)
  proof_only(
    if wanted is some(now) {
      reading.lists.get(now) is some(items)
        and if stored is some(then) {
          row.lists.get(then) is some(before) and items.size == before.size
        } else {
          items.is_empty()
        }
    }
  )
}

// The row is of any earlier layout, which may have had another list at this path.
pub fn a_new_list_inherits_nothing(
  take history: History,
  path: Str,
  item_type: ItemType,
  row: Row,
  allow_loss: [Text],
) -> ProofOnly<Bool> {
  claim if succeeds { result }

  after = history.record([:add_list(path, item_type)])
  plan = history.plan(row.version, after, allow_loss)
  prove plan.to.list_id_of(path) is some(id)
    and (row.version == after or not plan.from.lists.has(id))
  reading = plan.read(row)
  proof_only(row.version == after or reading.items(path) is some([]))
}

// The row is of any layout. If it couldn't be read before the drop, it can't after the restore.
pub fn restoring_undoes_dropping(
  take history: History,
  path: Str,
  is_one_list: Bool,
  row: Row,
  allow_loss: [Text],
) -> ProofOnly<Bool> {
  claim if succeeds { result }

  before = history.changes.size
  after = drop_and_restore(edit history, path, is_one_list)
  reads_alike(history, row, before, after, allow_loss)
}

fn drop_and_restore(edit history: History, path: Str, is_one_list: Bool) -> Int {
  spec before = (old history).changes.size

  claim if succeeds {
    result == history.changes.size
      and result > before
      and identical(history.layouts[..before + 1], (old history).layouts[..])
  }

  claim if succeeds {
    history.layouts[result].has_the_same_as(history.layouts[before].value)
  }

  if is_one_list {
    history.record([:drop(path), :restore(path)])
  } else {
    history.record([:drop(path)])
    history.record([:restore(path)])
  }

  proof history.restore_undoes_drop(before, history.changes.size, path)
  history.changes.size
}

fn reads_alike(
  history: History,
  row: Row,
  first: Int,
  second: Int,
  allow_loss: [Text],
) -> ProofOnly<Bool> {
  proved require 0 <= first < second < history.layouts.size
  proved require history.layouts[second].has_the_same_as(history.layouts[first].value)

  claim succeeds and result

  first_plan = some(history.plan(row.version, first, allow_loss)) catch _ { none }
  second_plan = some(history.plan(row.version, second, allow_loss)) catch _ { none }
  old_plan = first_plan else return proof_only(second_plan is none)
  new_plan = second_plan else return proof_only(false)
  proof same_rows_can_be_read(old_plan, new_plan, row)
  proof same_rows_can_be_read(new_plan, old_plan, row)
  first_reading = some(old_plan.read(row)) catch _ { none }
  second_reading = some(new_plan.read(row)) catch _ { none }
  then = first_reading else return proof_only(second_reading is none)
  now = second_reading else return proof_only(false)
  proof rows_read_the_same(old_plan, new_plan, row, then, now)
  proof_only(holds_the_same(then, now))
}

proof fn same_rows_can_be_read(a: Plan, b: Plan, row: Row) {
  require identical(a.from, b.from), a.to.has_the_same_as(b.to.value)

  claim if a.can_read(row) { b.can_read(row) }
}

proof fn rows_read_the_same(a: Plan, b: Plan, row: Row, first: Row, second: Row) {
  require identical(a.from, b.from), a.to.has_the_same_as(b.to.value)
  require a.reads_as(row, first), a.to.describes(first)
  require b.reads_as(row, second), b.to.describes(second)

  claim holds_the_same(first, second)

  values_read_the_same(a, b, row.values, first.values, second.values, none)
  prove every id, list in a.to.lists {
    every at, item in a.from.items_in(row, id) {
      first.lists.get(list.path) is some(items)
        and second.lists.get(list.path) is some(others)
        and at < items.size
        and at < others.size
        and are_same_values(items[at], others[at])
    }
  } by {
    values_read_the_same(a, b, item, first.lists[list.path][at], second.lists[list.path][at], id)
  }
}

proof fn values_read_the_same(
  a: Plan,
  b: Plan,
  stored: Values,
  first: Values,
  second: Values,
  list: FieldId?,
) {
  require identical(a.from, b.from), a.to.has_the_same_as(b.to.value)
  require a.gives(stored, first, list), a.to.fits(first, list)
  require b.gives(stored, second, list), b.to.fits(second, list)

  claim are_same_values(first, second)
}

// Whether two rows differ only in their tags, and perhaps in the order of their paths.
spec fn holds_the_same(a: Row, b: Row) -> Bool {
  are_same_values(a.values, b.values) and every path: Text {
    if a.lists.get(path) is some(items) {
      b.lists.get(path) is some(others)
        and items.size == others.size
        and every at in 0..items.size { are_same_values(items[at], others[at]) }
    } else {
      not b.lists.has(path)
    }
  }
}

spec fn are_same_values(a: Values, b: Values) -> Bool {
  every path: Text { identical(a.get(path), b.get(path)) }
}

pub fn later_changes_alter_no_plan(
  take history: History,
  changes: [Change],
  from: Int,
  to: Int,
  allow_loss: [Text],
) -> ProofOnly<Bool> {
  claim if succeeds { result }

  before = history.plan(from, to, allow_loss)
  history.record(changes)
  after = history.plan(from, to, allow_loss)
  proof_only(identical(before, after))
}

pub fn a_new_default_alters_no_old_row(
  take history: History,
  path: Str,
  default: Value,
  row: Row,
  allow_loss: [Text],
  id: FieldId,
  position: Int,
) -> ProofOnly<Bool> {
  claim if succeeds { result }

  layout = copy history.latest()
  field = layout.fields.get(id) else return proof_only(true)
  old_plan = history.plan(row.version, layout.version, allow_loss)
  version = history.record([:set_default(path, default)])
  new_plan = history.plan(row.version, version, allow_loss)
  prove new_plan.to.fields.has(id) and new_plan.to.fields[id].path == field.path

  before = old_plan.read(row)
  after = new_plan.read(row)
  proof each_holder_is_read(old_plan, row, before, id, position)
  proof each_holder_is_read(new_plan, row, after, id, position)
  proof_only(
    new_plan.to.id_of(field.path) == id
      and identical(
        value_of(id, layout.value, before, position),
        value_of(id, new_plan.to.value, after, position),
      ),
  )
}

// Whatever was recorded between any two layouts, a row reads the same under both in each field that
// has the same type in them, and wasn't converted.
pub fn only_a_new_type_alters_a_reading(
  history: History,
  row: Row,
  first: Target,
  second: Target,
  id: FieldId,
  position: Int,
) -> ProofOnly<Bool> {
  claim if succeeds { result }

  first_plan = history.plan(row.version, first.version, first.allow_loss)
  second_plan = history.plan(row.version, second.version, second.allow_loss)
  first_reading = first_plan.read(row)
  second_reading = second_plan.read(row)
  proof each_holder_is_read(first_plan, row, first_reading, id, position)
  proof each_holder_is_read(second_plan, row, second_reading, id, position)
  proof_only(
    if first_plan.to.fields.get(id) is some(field)
        and second_plan.to.fields.get(id) is some(same)
        and same.field_type == field.field_type
        and not field.is_converted_to(same) {
      identical(
        value_of(id, first_plan.to.value, first_reading, position),
        value_of(id, second_plan.to.value, second_reading, position),
      )
    },
  )
}

// Whatever other fields may lose, one that isn't in allow_loss is changed only by a conversion, or
// by an integer's becoming a float.
pub fn no_loss_without_permission(
  history: History,
  row: Row,
  to: Target,
  id: FieldId,
  position: Int,
) -> ProofOnly<Bool> {
  claim if succeeds { result }

  plan = history.plan(row.version, to.version, to.allow_loss)
  reading = plan.read(row)
  spec before = value_of(id, plan.from.value, row, position)
  proof each_holder_is_read(plan, row, reading, id, position)
  proof_only(
    if plan.from.fields.get(id) is some(stored)
        and plan.to.fields.get(id) is some(wanted)
        and not stored.is_converted_to(wanted)
        and not to.allow_loss.has(wanted.path) {
      identical(value_of(id, plan.to.value, reading, position), before)
        or (before is some(:int(number)) and has_digits_for(wanted.field_type, number))
    }
  )
}

// Nor can that field be the one that fails a row, whatever happened to the others.
pub fn a_widening_fails_no_row(
  history: History,
  row: Row,
  to: Target,
  id: FieldId,
  position: Int,
) -> ProofOnly<Bool> {
  claim if succeeds { result }

  plan = history.plan(row.version, to.version, to.allow_loss)
  plan.from.validate(row)
  stored = plan.from.fields.get(id) else return proof_only(true)
  wanted = plan.to.fields.get(id) else return proof_only(true)
  spec is_exact = not stored.is_converted_to(wanted) and not to.allow_loss.has(wanted.path)
  spec holder = holder_of(stored, plan.from.value, row, position)
  prove if is_exact and holder is some(values) {
    readings.reading(values, stored, wanted) is not none
  } by {
    if holder is some(values) {
      prove plan.from.fits(values, stored.list)
      casts.widening_loses_nothing(values[stored.path], stored.field_type, wanted.field_type)
    }
  }

  proof_only(
    if is_exact and holder is some(values) { readings.reading(values, stored, wanted) is not none }
  )
}

spec fn has_digits_for(float: FieldType, number: Int) -> Bool {
  (float.kind() is :float32 and -(1 << 24) <= number <= 1 << 24)
    or (float.kind() is :float64 and -(1 << 53) <= number <= 1 << 53)
}

pub fn a_translated_filter_picks_the_same_rows(
  plan: Plan,
  filter: Filter,
  row: Row,
) -> ProofOnly<Bool> {
  claim if succeeds { result }
  claim if filter.suits(plan.to.value) and plan.can_read(row) { succeeds }

  reading = plan.read(row)
  is_picked = plan.translate(filter).matches(row)
  proof_only(is_picked == filter.picks(reading, plan.to.value))
}

// Whatever a float was stored as, each number that stands for it finds its row, and no other is
// equal to it.
pub fn a_float_is_found_by_the_numbers_for_it(
  plan: Plan,
  row: Row,
  id: FieldId,
  condition: Condition,
) -> ProofOnly<Bool> {
  claim if succeeds { result }

  field = plan.to.fields.get(id) else return proof_only(true)
  some(:float(held)) = plan.read(row).get(field.path) else return proof_only(true)
  is_picked = plan.translate(:field(field.path, condition)).matches(row)
  field_type = field.field_type
  proof equal_floats_round_alike(held)
  proof_only(
    match condition {
      :equals(:float(number)) => is_picked == stands_for(number, held, field_type)
      :at_most(:float(number)) | :at_least(:float(number)) =>
        is_picked or not stands_for(number, held, field_type)
      :below(:float(number)) | :above(:float(number)) =>
        not (is_picked and stands_for(number, held, field_type))
      else => true
    }
  )
}

// A row's JSON shows a float32 as some number that rounds to it, such as 59.9. It shows a zero, an
// infinity or a float64 as itself.
spec fn stands_for(number: F64, held: F64, field_type: FieldType) -> Bool {
  number == held
    or (field_type.kind() is :float32
      and F64(F32(number)) == held
      and held != 0.0
      and held.is_finite())
}

proof fn equal_floats_round_alike(held: F64) {
  claim every number: F64 {
    if number == held { F64(F32(number)) == F64(F32(held)) }
  }
}

// A row that can't be read is passed over only if the values that can be read rule it out.
pub fn a_translated_filter_never_guesses(plan: Plan, filter: Filter, row: Row) -> ProofOnly<Bool> {
  claim if succeeds { result }

  is_picked = plan.translate(filter).matches(row)
  proof_only(filter.is_sure(is_picked, row, row.values, plan))
}

// So the laws about a plan hold for a reader too.
pub fn a_reader_reads_by_the_rows_plan(history: History, to: Target, row: Row) -> ProofOnly<Bool> {
  claim result

  by_plan = some(history.plan(row.version, to.version, to.allow_loss).read(row)) catch _ { none }
  by_reader = some(history.reader(to.version, to.allow_loss).read(row)) catch _ { none }
  proof_only(identical(by_reader, by_plan))
}

// So every stored tag names the layout that it did before.
pub fn loading_undoes_saving(
  history: History,
  conversions: Map<Text, Conversion>,
) -> ProofOnly<Bool> {
  claim if history.was_given(conversions) { succeeds and result }

  loaded = History.decode(history.encode(), conversions)
  proof_only(identical(loaded, history))
}

// A proof covers only the functions that the program stores. This one may give any answer for any
// value, so that the laws don't depend on what a user's conversion does.
pub fn any_mapping(take answers: List<(Value, Value)>, is_exact: Bool) -> Mapping {
  if is_exact { :exact(look_up(_, answers)) } else { :lossy(look_up(_, answers)) }
}

fn look_up(value: Value, answers: [(Value, Value)]) -> Value? {
  (try answers.first_where(answer => answer.0 == value)).1
}
