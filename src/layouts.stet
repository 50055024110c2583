// One version of the record: its fields and lists, and how a change alters them.

part layout_renames, layout_restores, layout_rows

import json
import ./changes { Change, ChangeError, ItemType }
import ./drops { Drops, Member, Taken }
import ./fields { Field, FieldId }
import ./holders
import ./lineages { Absence, Lineage, ListLineage, Past, is_add, lineage_of, list_lineage_of }
import ./paths
import ./row_json
import ./rows { NewItems, Row, RowError, Values, map_items }
import ./steps { SharedConversion }
import ./values { FieldType, Value }

pub type Layout {
  pub readonly version: Int,
  // These are in the order that they were added, and include the fields of each list's items.
  pub readonly fields: Map<FieldId, Field> = Map(),
  pub readonly lists: Map<FieldId, ListLayout> = Map(),
  list_ids: Map<Text, FieldId> = Map(),
  // Where each list's fields are in `fields`, so that an item costs no more in a wide layout.
  positions: Map<FieldId?, List<Int>> = Map(),
  // This counts lists and what was dropped too, so that no id is used again.
  internal readonly fields_ever_added: Int = 0,
  drops: Drops = Drops.empty(),
}
  claim every id, _ in @fields { Int(id) < @fields_ever_added }
  claim every id, _ in @lists { Int(id) < @fields_ever_added }
  claim are_gone(@drops, @fields, @lists, @fields_ever_added)
  claim have_distinct_paths(@fields)
  claim are_placed(@fields, @lists)
  claim are_ids_of(@list_ids, @lists)
  claim are_positions_of(@positions, @fields, @fields.size)

// A list as it is in one layout.
pub data ListLayout { path: Text }

internal spec fn have_distinct_paths(fields: Map<FieldId, Field>) -> Bool {
  every id, field in fields {
    every other_id, other in fields { id == other_id or field.path != other.path }
  }
}

// Whatever a drop still holds was added once, and isn't in the layout.
spec fn are_gone(
  drops: Drops,
  fields: Map<FieldId, Field>,
  lists: Map<FieldId, ListLayout>,
  ever_added: Int,
) -> Bool {
  (every id: FieldId {
    drops.holding(:field(id)) is none or (Int(id) < ever_added and not fields.has(id))
  })
    and every id: FieldId {
      drops.holding(:list(id)) is none or (Int(id) < ever_added and not lists.has(id))
    }
}

// A field is in just the list that its path says.
spec fn are_placed(fields: Map<FieldId, Field>, lists: Map<FieldId, ListLayout>) -> Bool {
  opaque

  every _, field in fields {
    (if field.list is some(id) { lists.has(id) })
      and every id, list in lists { (field.list == id) == paths.is_within(field.path, list.path) }
  }
}

spec fn are_ids_of(ids: Map<Text, FieldId>, lists: Map<FieldId, ListLayout>) -> Bool {
  (every id, list in lists { ids.get(list.path) == id })
    and every path, id in ids { lists.get(id) is some(list) and list.path == path }
}

// Whether each of the first `count` fields is listed just once, under its own list.
spec fn are_positions_of(
  positions: Map<FieldId?, List<Int>>,
  fields: Map<FieldId, Field>,
  count: Int,
) -> Bool {
  opaque

  count <= fields.size
    and (every at in 0..count {
      positions.get(fields.value_at(at).list) is some(found) and found.has(at)
    })
    and every list, found in positions {
      found.all_distinct(at => at)
        and every at in found { 0 <= at < count and fields.value_at(at).list == list }
    }
}

internal fn Layout.empty() -> Layout { Layout { version: 0 } }

// Returns the permanent identity of the field that has this path here.
pub fn Layout.id_of(self, path: Str) -> FieldId? {
  claim if result is some(id) { @fields.has(id) and @fields[id].path == path }
  claim every id, field in @fields { field.path != path or result == id }

  for id, field in @fields {
    if field.path == path { return id }
  }

  none
}

// The same for a list, of either kind.
pub fn Layout.list_id_of(self, path: Str) -> FieldId? {
  claim if result is some(id) { @lists.has(id) and @lists[id].path == path }
  claim every id, list in @lists { list.path != path or result == id }

  @list_ids.get(path)
}

// Whether this list holds plain values, and not records.
pub fn Layout.is_plain(self, list: FieldId) -> Bool { @lists.has(list) and @fields.has(list) }

// Where `fields` has the fields of a list's items, or with none, those of the row itself.
internal fn Layout.positions_in(self, list: FieldId?) -> [Int] {
  claim result.all_distinct(at => at)
  claim every at in result { 0 <= at < @fields.size and @fields.value_at(at).list == list }
  claim every id, field in @fields {
    field.list != list or (@fields.position(id) is some(at) and result.has(at))
  }

  if @positions.get(list) is some(found) { found } else { [] }
}

// Whether a row has a place for the fields of this list. None stands for the row itself.
pub fn Layout.can_hold(self, list: FieldId?) -> Bool { @lists.has(list else return true) }

// Returns the list whose items a field at this path would be in.
fn Layout.list_around(self, path: Str) -> FieldId? {
  claim if result is some(id) {
    @lists.has(id) and paths.is_nested_in(path, @lists[id].path)
  } else {
    every _, list in @lists { not paths.is_nested_in(path, list.path) }
  }

  for id, list in @lists {
    if paths.is_nested_in(path, list.path) { return id }
  }

  none
}

// A saved history may have a restore that would be refused as a new change, and still has to load.
internal type Origin = new | saved

// Returns the layout that follows this one. Each change sees the paths that the one before it left.
internal fn Layout.next(
  self,
  changes: [Change],
  conversions: Map<Text, SharedConversion>,
  origin: Origin,
) -> Layout fails ChangeError {
  claim if succeeds {
    result.version == @version + 1 and result.descends_from(self)
  }

  claim if succeeds and changes is [change] { result.results_from(change, self) }
  claim if succeeds { result.continues(self, changes, conversions) }

  // Whatever is recorded gives the same layout when it's loaded.
  claim if succeeds { identical(@after(changes, conversions), some(result)) }
  claim if origin is :saved and @after(changes, conversions) is not none { succeeds }

  var next = Layout { ..self, version: @version + 1 }
  for at, change in changes {
    // The first change is applied to this layout's own fields.
    invariant at != 0 or identical(next, Layout { ..self, version: next.version })

    // The layout so far is what the changes so far say that it is.
    invariant next.continues(self, changes[..at], conversions)

    invariant identical(@after(changes[..at], conversions), some(next))

    if origin is :new and change is :restore(path) { next.check_holders(path) }
    spec before = next
    next.apply(change, conversions)
    prove every past: Past {
      if @agrees_with(past.changes, conversions) {
        next.agrees_with(past.changes + changes[..at + 1], conversions)
      }
    } by {
      one_change_keeps_agreement(before, next, past.changes + changes[..at], change, conversions)
    }
  }

  next
}

// The layout that these changes lead to when they're loaded, or none if one of them is refused.
internal spec fn Layout.after(
  self,
  changes: [Change],
  conversions: Map<Text, SharedConversion>,
) -> Layout? {
  claim if result is not none {
    every count in 0..changes.size { @after(changes[..count], conversions) is not none }
  }

  last = changes.last() else return Layout { ..self, version: try Int.of(@version + 1) }
  before = try @after(changes[..changes.size - 1], conversions)
  if before.with_change(last, conversions) returns next { next } else { none }
}

fn Layout.with_change(take self, change: Change, conversions: Map<Text, SharedConversion>) -> Layout
    fails ChangeError {
  var next = self
  next.apply(change, conversions)
  next
}

// The field with this id as it is here, or else as it was when it was dropped.
spec fn Layout.known_field(self, id: FieldId) -> Field? {
  @fields.get(id) else (try @drops.holding(:field(id))).taken.fields.get(id)
}

spec fn Layout.known_list(self, id: FieldId) -> ListLayout? {
  @lists.get(id) else (try @drops.holding(:list(id))).taken.lists.get(id)
}

// Every field or list that's known here was known to the earlier layout, or has an id that was
// unused then.
internal spec fn Layout.descends_from(self, earlier: Layout) -> Bool {
  @fields_ever_added >= earlier.fields_ever_added
    and (every id: FieldId {
      @known_list(id) is none
        or earlier.known_list(id) is not none
        or Int(id) >= earlier.fields_ever_added
    })
    and every id: FieldId {
      if @known_field(id) is some(field) {
        if earlier.known_field(id) is some(before) {
          field.descends_from(before)
        } else {
          Int(id) >= earlier.fields_ever_added
        }
      }
    }
}

// No change moves a field into a list or out of one, so this holds for any two of a history.
internal spec fn Layout.places_fields_as(self, other: Layout) -> Bool {
  every id, field in other.fields {
    if @fields.get(id) is some(same) { same.list == field.list }
  }
}

fn Layout.apply(edit self, change: Change, conversions: Map<Text, SharedConversion>)
    fails ChangeError {
  claim if succeeds { @version == old @version and @descends_from(old self) }
  claim if succeeds { @results_from(change, old self) }
  claim if succeeds { @carries_lineages(old self, change, conversions) }
  claim if succeeds { @adds_only(change, old self) }

  match change {
    :add(path, field_type, default) => @add(path, field_type, default)
    :add_list(path, item_type) => @add_list(path, item_type)
    :rename(from, to) => @rename(from, to)
    :drop(path) => @drop(path)
    :restore(path) => @restore(path)
    :set_default(path, default) => @set_default(path, default)
    :clear_default(path) => @set_default(path, none)
    :retype(path, to) => @alter(path, field => field.retyped(to))
    :convert(path, to, name) => {
      conversion = conversions.get(name) else fail :unknown_conversion(name)
      @alter(path, field => field.converted(to, name, conversion))
    }
  }
}

// What a change promises, given the layout before it.
internal spec fn Layout.results_from(self, change: Change, before: Layout) -> Bool {
  match change {
    :add(path, _, default) => @fields.get(FieldId(before.fields_ever_added)) is some(added)
      and added.path == path
      and identical(added.backfill, some(default))
    :rename(from, to) => every id, field in before.fields {
      @fields.has(id) and is_renamed(field, @fields[id], from, to)
    }
    :set_default(_, _) | :clear_default(_) => every id, field in before.fields {
      @fields.has(id) and @fields[id].differs_only_in_default(field)
    }
    :add_list(path, _) =>
      @lists.get(FieldId(before.fields_ever_added)) is some(added) and added.path == path
    :drop(_) | :restore(_) | :retype(_, _) | :convert(_, _, _) => true
  }
}

// Whether this has just the fields and lists that those changes leave, each as they leave it.
internal spec fn Layout.agrees_with(
  self,
  past: [Change],
  conversions: Map<Text, SharedConversion>,
) -> Bool {
  @fields_ever_added == past.count(is_add) and every id: FieldId {
    @has(id, lineage_of(Int(id), past, conversions))
      and @has_list(id, list_lineage_of(Int(id), past))
  }
}

spec fn Layout.has_list(self, id: FieldId, lineage: ListLineage?) -> Bool {
  if @known_list(id) is some(list) {
    lineage is some(told)
      and list.path.bytes == told.path
      and identical(@drops.absence_of(:list(id)), told.absence)
  } else {
    lineage is none
  }
}

spec fn Layout.has(self, id: FieldId, lineage: Lineage?) -> Bool {
  if @known_field(id) is some(field) {
    lineage is some(told)
      and field.has(told)
      and identical(@drops.absence_of(:field(id)), told.absence)
  } else {
    lineage is none
  }
}

internal spec fn Layout.continues(
  self,
  before: Layout,
  changes: [Change],
  conversions: Map<Text, SharedConversion>,
) -> Bool {
  every past: Past {
    if before.agrees_with(past.changes, conversions) {
      @agrees_with(past.changes + changes, conversions)
    }
  }
}

spec fn Layout.carries_lineages(
  self,
  before: Layout,
  change: Change,
  conversions: Map<Text, SharedConversion>,
) -> Bool {
  (every id: FieldId {
    every lineage: ListLineage {
      if before.has_list(id, lineage) { @has_list(id, lineage.after(change)) }
    }
  })
    and every id: FieldId {
      every lineage: Lineage {
        if before.has(id, lineage) { @has(id, lineage.after(change, conversions)) }
      }
    }
}

spec fn Layout.adds_only(self, change: Change, before: Layout) -> Bool {
  unused = FieldId(before.fields_ever_added)
  if is_add(change) {
    @fields_ever_added == before.fields_ever_added + 1
      and @has(unused, Lineage.added_by(change))
      and @has_list(
        unused,
        if change is :add_list(path, _) { ListLineage { path: path.bytes } } else { none },
      )
  } else {
    @fields_ever_added == before.fields_ever_added
  }
}

proof fn one_change_keeps_agreement(
  before: Layout,
  after: Layout,
  past: [Change],
  change: Change,
  conversions: Map<Text, SharedConversion>,
) {
  require before.agrees_with(past, conversions), after.descends_from(before)
  require after.carries_lineages(before, change, conversions), after.adds_only(change, before)

  claim after.agrees_with(past + [change], conversions)
}

fn Layout.add(edit self, path: Str, field_type: FieldType, default: Value) fails ChangeError {
  // The path goes to an id that has never been used, and the other fields are left alone.
  spec unused = FieldId(old @fields_ever_added)

  claim if succeeds { @fields.has(unused) and @fields[unused].path == path }
  claim every id: FieldId {
    id == unused or identical(@fields.get(id), (old @fields).get(id))
  }

  list = @list_around(path)
  @check_free(path, list)
  @fields[FieldId(@fields_ever_added)] = Field(path, list, field_type, default)
  @positions.get_or_insert(list, []).push(@fields.size - 1)
  @fields_ever_added += 1
}

fn Layout.add_list(edit self, path: Str, item_type: ItemType) fails ChangeError {
  if @list_around(path) is some(outer) { fail :list_in_list(path, @lists[outer].path) }
  @check_free(path, none)
  id = FieldId(@fields_ever_added)
  if item_type is :values(field_type) {
    @fields[id] = Field(path, id, field_type, none)
    @positions.get_or_insert(id, []).push(@fields.size - 1)
  }

  @lists[id] = ListLayout { path }
  @list_ids[path] = id
  @fields_ever_added += 1
}

spec fn Layout.is_without(self, path: Str, before: Layout) -> Bool {
  (every id, field in before.fields {
    identical(@fields.get(id), if paths.is_within(field.path, path) { none } else { some(field) })
  })
    and (every id, _ in @lists { before.lists.has(id) })
    and every id, list in before.lists {
      identical(@lists.get(id), if paths.is_within(list.path, path) { none } else { some(list) })
    }
}

// What a drop or a restore does. It alters no field or list, but just which of them are gone.
spec fn Layout.knows_the_same_as(self, before: Layout) -> Bool {
  @version == before.version
    and @fields_ever_added == before.fields_ever_added
    and (every id: FieldId { identical(@known_field(id), before.known_field(id)) })
    and every id: FieldId { identical(@known_list(id), before.known_list(id)) }
}

fn Layout.drop(edit self, path: Str) fails ChangeError {
  claim if succeeds { @knows_the_same_as(old self) }
  claim if succeeds {
    every id, field in old @fields {
      identical(
        @drops.absence_of(:field(id)),
        if paths.is_within(field.path, path) { some(Absence { path: path.bytes }) } else { none },
      )
    }
  }

  claim if succeeds {
    every id, list in old @lists {
      identical(
        @drops.absence_of(:list(id)),
        if paths.is_within(list.path, path) { some(Absence { path: path.bytes }) } else { none },
      )
    }
  }

  claim if succeeds { @drops.carries_absences(old @drops, :drop(path)) }

  taken = Taken {
    fields: @fields.filter((_, field) => paths.is_within(field.path, path)),
    lists: @lists.filter((_, list) => paths.is_within(list.path, path)),
  }

  @remove(path)
  @drops = @drops.after_drop(path, taken)
}

fn Layout.remove(edit self, path: Str) fails ChangeError {
  claim @is_without(path, old self)

  @check_has(path)
  prove every _, field in @fields {
    every id, list in @lists {
      if field.list == id and paths.is_within(list.path, path) { paths.is_within(field.path, path) }
    }
  } by {
    paths.nesting_is_a_tree(field.path, list.path, path)
  }

  @fields.retain((_, field) => not paths.is_within(field.path, path))
  @lists.retain((_, list) => not paths.is_within(list.path, path))
  @list_ids = ids_by_path(@lists)
  @positions = positions_by_list(@fields)
}

fn ids_by_path(lists: Map<FieldId, ListLayout>) -> Map<Text, FieldId> {
  proved require every a, first in lists {
    every b, second in lists { a == b or first.path != second.path }
  }

  claim are_ids_of(result, lists)

  var ids = Map<Text, FieldId>()
  for id, list in lists { ids[list.path] = id }
  ids
}

fn positions_by_list(fields: Map<FieldId, Field>) -> Map<FieldId?, List<Int>> {
  claim are_positions_of(result, fields, fields.size)

  var positions = Map<FieldId?, List<Int>>()
  for at in 0..fields.size {
    invariant are_positions_of(positions, fields, at)

    positions.get_or_insert(fields.value_at(at).list, []).push(at)
  }

  positions
}

fn Layout.set_default(edit self, path: Str, default: Value?) fails ChangeError {
  if @list_id_of(path) is not none { fail :list_has_no_default(path) }
  @alter(path, field => field.with_default(default))
}

fn Layout.alter(edit self, path: Str, altered: fn(Field) -> Field fails ChangeError)
    fails ChangeError {
  if @list_id_of(path) is some(list) and not @is_plain(list) { fail :list_of_records(path) }
  id = @id_of(path) else fail :no_such_field(path)
  @fields[id] = altered(@fields[id])
}

// Fails unless the path is that of a field, a list or a group.
fn Layout.check_has(self, path: Str) fails ChangeError {
  if not @fields.any((_, field) => paths.is_within(field.path, path))
      and not @lists.any((_, list) => paths.is_within(list.path, path)) {
    fail :no_such_field(path)
  }
}

// Fails if the path clashes with anything here but the list that it's meant to be in.
fn Layout.check_free(self, path: Str, outer: FieldId?) fails ChangeError {
  claim if succeeds { @is_free(path, outer) }

  if not paths.is_valid(path) { fail :invalid_path(path) }
  for id, list in @lists {
    if id != outer and paths.clash(path, list.path) { fail :clashes_with_list(path, list.path) }
  }

  for id, field in @fields {
    if not paths.clash(path, field.path) { continue }
    if @is_plain(id) { fail :clashes_with_list(path, field.path) }
    fail :path_taken(path, field.path)
  }
}

spec fn Layout.is_free(self, path: Str, outer: FieldId?) -> Bool {
  (every _, field in @fields { field.path != path and not paths.clash(path, field.path) })
    and every id, list in @lists {
      id == outer or (list.path != path and not paths.clash(path, list.path))
    }
}
