// One version of the record: its fields and lists, and how to look them up. Each of the parts has
// one other job, and layout_changes.stet is the place to start for what a change does.

part layout_adds, layout_alterations, layout_changes, layout_checks, layout_drops, layout_meanings
part layout_renames, layout_restores, layout_rows

import json
import ./changes { Change, ChangeError, ItemType }
import ./journal { DropToUndo, Journal, Member, Taken }
import ./enclosures
import ./fields { Field, FieldId }
import ./lineages { Absence, Lineage, ListLineage, Past, is_add, lineage_of, list_lineage_of }
import ./paths
import ./row_json
import ./rows { NewItems, Row, RowError, Values, map_items }
import ./steps { SharedConversion }
import ./values { FieldType, Value }

pub type Layout {
  pub readonly version: Int,
  // These are in the order that they were added, and include the fields of each list's items.
  pub readonly fields: Map<FieldId, Field> = Map(),
  pub readonly lists: Map<FieldId, ListLayout> = Map(),
  list_ids: Map<Text, FieldId> = Map(),
  // Where each list's fields are in `fields`, so that an item costs no more in a wide layout.
  positions: Map<FieldId?, List<Int>> = Map(),
  // This counts lists and what was dropped too, so that no id is used again.
  internal readonly fields_ever_added: Int = 0,
  journal: Journal = Journal.empty(),
}
  claim every id, _ in @fields { Int(id) < @fields_ever_added }
  claim every id, _ in @lists { Int(id) < @fields_ever_added }
  claim are_gone(@journal, @fields, @lists, @fields_ever_added)
  claim have_distinct_paths(@fields)
  claim are_placed(@fields, @lists)
  claim are_ids_of(@list_ids, @lists)
  claim are_positions_of(@positions, @fields, @fields.size)

// A list as it is in one layout.
pub data ListLayout { path: Text }

internal fn Layout.empty() -> Layout { Layout { version: 0 } }

// Returns the permanent identity of the field that has this path here.
pub fn Layout.id_of(self, path: Str) -> FieldId? {
  claim if result is some(id) { @fields.has(id) and @fields[id].path == path }
  claim every id, field in @fields { field.path != path or result == id }

  for id, field in @fields {
    if field.path == path { return id }
  }

  none
}

// The same for a list, of either kind.
pub fn Layout.list_id_of(self, path: Str) -> FieldId? {
  claim if result is some(id) { @lists.has(id) and @lists[id].path == path }
  claim every id, list in @lists { list.path != path or result == id }

  @list_ids.get(path)
}

// Whether this list holds plain values, and not records.
pub fn Layout.is_plain(self, list: FieldId) -> Bool { @lists.has(list) and @fields.has(list) }

// Where `fields` has the fields of a list's items, or with none, those of the row itself.
internal fn Layout.positions_in(self, list: FieldId?) -> [Int] {
  claim result.all_distinct(at => at)
  claim every at in result { 0 <= at < @fields.size and @fields.value_at(at).list == list }
  claim every id, field in @fields {
    field.list != list or (@fields.position(id) is some(at) and result.has(at))
  }

  if @positions.get(list) is some(found) { found } else { [] }
}

// Whether a row has a place for the fields of this list. None stands for the row itself.
pub fn Layout.can_hold(self, list: FieldId?) -> Bool { @lists.has(list else return true) }

// Returns the list whose items a field at this path would be in.
fn Layout.list_around(self, path: Str) -> FieldId? {
  claim if result is some(id) {
    @lists.has(id) and paths.is_nested_in(path, @lists[id].path)
  } else {
    every _, list in @lists { not paths.is_nested_in(path, list.path) }
  }

  for id, list in @lists {
    if paths.is_nested_in(path, list.path) { return id }
  }

  none
}

// Puts a field after the others, and notes its position. This isn't a method, since a layout can't
// be passed on while it's only partly changed.
fn enter_field(
  edit fields: Map<FieldId, Field>,
  edit positions: Map<FieldId?, List<Int>>,
  id: FieldId,
  take field: Field,
) {
  positions.get_or_insert(field.list, []).push(fields.size)
  fields[id] = field
}

fn ids_by_path(lists: Map<FieldId, ListLayout>) -> Map<Text, FieldId> {
  proved require every a, first in lists {
    every b, second in lists { a == b or first.path != second.path }
  }

  claim are_ids_of(result, lists)

  var ids = Map<Text, FieldId>()
  for id, list in lists { ids[list.path] = id }
  ids
}

fn positions_by_list(fields: Map<FieldId, Field>) -> Map<FieldId?, List<Int>> {
  claim are_positions_of(result, fields, fields.size)

  var positions = Map<FieldId?, List<Int>>()
  for at in 0..fields.size {
    invariant are_positions_of(positions, fields, at)

    positions.get_or_insert(fields.value_at(at).list, []).push(at)
  }

  positions
}

// What the type's claims mean.

internal spec fn have_distinct_paths(fields: Map<FieldId, Field>) -> Bool {
  every id, field in fields {
    every other_id, other in fields { id == other_id or field.path != other.path }
  }
}

// Whatever is still dropped was added once, and isn't in the layout.
spec fn are_gone(
  journal: Journal,
  fields: Map<FieldId, Field>,
  lists: Map<FieldId, ListLayout>,
  ever_added: Int,
) -> Bool {
  (every id: FieldId {
    journal.drop_of(:field(id)) is none or (Int(id) < ever_added and not fields.has(id))
  })
    and every id: FieldId {
      journal.drop_of(:list(id)) is none or (Int(id) < ever_added and not lists.has(id))
    }
}

// A field is in just the list that its path says.
spec fn are_placed(fields: Map<FieldId, Field>, lists: Map<FieldId, ListLayout>) -> Bool {
  opaque

  every _, field in fields {
    (if field.list is some(id) { lists.has(id) })
      and every id, list in lists { (field.list == id) == paths.is_within(field.path, list.path) }
  }
}

spec fn are_ids_of(ids: Map<Text, FieldId>, lists: Map<FieldId, ListLayout>) -> Bool {
  (every id, list in lists { ids.get(list.path) == id })
    and every path, id in ids { lists.get(id) is some(list) and list.path == path }
}

// Whether each of the first `count` fields is listed just once, under its own list.
spec fn are_positions_of(
  positions: Map<FieldId?, List<Int>>,
  fields: Map<FieldId, Field>,
  count: Int,
) -> Bool {
  opaque

  count <= fields.size
    and (every at in 0..count {
      positions.get(fields.value_at(at).list) is some(found) and found.has(at)
    })
    and every list, found in positions {
      found.all_distinct(at => at)
        and every at in found { 0 <= at < count and fields.value_at(at).list == list }
    }
}
