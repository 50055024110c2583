// Rows as JSON objects, in which each group is an object of its own, and each list an array.

import json
import ./fields { FieldId }
import ./history { History, UnknownLayout }
import ./layouts { Layout }
import ./paths
import ./rows { NewItems, Row, RowError, Values, map_items }
import ./values { FieldType, Kind, Value }

// Each object takes a stack frame to write or read, and this is as deep as Stet's `max_depth` goes.
const max_levels = 4096

// A field or a list, with the part of its path that hasn't been written yet.
data Leaf { path: Str, content: Content }
type Content = value(read Value, Kind) | items([Values], list: FieldId)

// The fields and lists of a row or an item by path, and the paths that are in some group, sorted.
data FieldIndex { types: Map<Str, FieldType>, lists: Map<Str, FieldId>, nested: List<Str> }

// What a row's or an item's object has. The lists in it are still to be read.
data Members { values: List<(Text, Value)> = [], lists: List<(FieldId, json.Node)> = [] }

internal fn encode_tagged(history: History, row: Row) -> Text fails UnknownLayout | RowError {
  values = encode(history.layout(row.version).value, row)
  readable(json.object().int("layout", row.version).raw("row", values).finish())
}

internal fn decode_tagged(history: History, source: [u8]) -> Row
    fails json.Error | UnknownLayout | RowError | TooDeep {
  document = parse(source)
  read_row(history.layout(document.at("layout").int()).value, document.at("row"))
}

internal fn encode(layout: Layout, row: Row) -> Text fails RowError {
  layout.validate(row)
  var leaves = leaves_of(row.values, none, layout)
  for id, list in layout.lists {
    leaves.push(Leaf { path: list.path, content: :items(row.lists[list.path], id) })
  }

  var out = json.Encoder()
  write_group(leaves, layout, max_levels, edit out)
  readable(out.finish())
}

fn readable(take written: Text) -> Text fails RowError {
  if written.size > json.max_size { fail :too_large }
  written
}

internal fn decode(layout: Layout, source: [u8]) -> Row fails json.Error | RowError | TooDeep {
  document = parse(source)
  read_row(layout, document.root())
}

fn parse(source: [u8]) -> json.Doc fails json.Error {
  json.parse_with(source, json.Options { max_depth: max_levels + 1 })  // One is for the tag.
}

fn leaves_of(values: Values, list: FieldId?, layout: Layout) -> List<Leaf> {
  written = if list is some(id) { layout.lists[id].path.size + 1 } else { 0 }
  layout.positions_in(list).map(at => {
    field = layout.fields.value_at(at)
    Leaf {
      path: field.path[written..],
      content: :value(values[field.path], field.field_type.kind()),
    }
  })
}

// The last level has the rest of each path as one dotted name, so that any row can be read back.
fn write_group(leaves: [Leaf], layout: Layout, levels_left: Size, edit out: json.Encoder) {
  decreases levels_left

  out.open_object()
  groups = leaves.group_by(leaf => if levels_left > leaf.levels_needed() {
    leaf.path.cut('.').0
  } else {
    leaf.path
  })

  for name, members in groups {
    out.add_name(name)
    if members is [leaf] and leaf.path == name {
      match leaf.content {
        :value(value, kind) => write_value(value, kind, edit out)
        // allow(deep-input): levels_left starts at max_levels, and counts down.
        :items(items, list) => write_items(items, list, layout, levels_left - 1, edit out)
      }
    } else {
      inner = members.map(leaf => Leaf { ..leaf, path: leaf.path[name.size + 1..] })
      write_group(inner, layout, levels_left - 1, edit out)
    }
  }

  out.close_object()
}

// This counts the object that the leaf is in, and a list's array and its items' objects.
fn Leaf.levels_needed(self) -> Size {
  if @content is :items(_, _) { 3 } else { 1 }
}

fn write_items(
  items: [Values],
  list: FieldId,
  layout: Layout,
  levels_left: Size,
  edit out: json.Encoder,
) {
  decreases levels_left

  out.open_list()
  for item in items {
    if layout.fields.get(list) is some(plain) {
      write_value(item[plain.path], plain.field_type.kind(), edit out)
    } else {
      write_group(leaves_of(item, list, layout), layout, levels_left - 1, edit out)
    }
  }

  out.close_list()
}

fn write_value(value: Value, kind: Kind, edit out: json.Encoder) {
  match value {
    :null => out.add_null()
    :bool(flag) => out.add_bool(flag)
    :int(number) => out.add_int(number)
    :float(number) =>
      out.add_float(if kind is :float32 { F32(number).shortest_f64() } else { number })
    :text(text) => out.add_text(text)
  }
}

fn FieldIndex.new(layout: Layout, list: FieldId?) -> FieldIndex {
  types = Map.of_pairs(layout.positions_in(list).map(at => {
    field = layout.fields.value_at(at)
    (field.path[..], field.field_type)
  }))

  var lists = Map<Str, FieldId>()
  if list is none {
    for id, inner in layout.lists { lists[inner.path] = id }
  }

  nested = (types.keys() + lists.keys()).filter(path => path.has('.')).sorted()
  FieldIndex { types, lists, nested }
}

fn read_row(layout: Layout, object: json.Node) -> Row fails json.Error | RowError | TooDeep {
  var found = Members {}
  read_group(object, "", FieldIndex(layout, none), edit found)
  lists = found.lists.map(((id, node)) => (layout.lists[id].path, read_items(node, id, layout)))
  layout.row(take found.values, lists)
}

fn read_items(node: json.Node, list: FieldId, layout: Layout) -> NewItems
    fails json.Error | RowError | TooDeep {
  if node.value() is :null { return :values([]) }
  path = layout.lists[list].path
  items = (node.as_list() else fail RowError.not_a_list(path)).list()
  if layout.fields.get(list) is some(plain) {
    return :values(map_items(items, item => read_field(item, path, plain.field_type)))
  }

  (prefix, index) = (path + ".", FieldIndex(layout, list))
  :records(map_items(items, item => {
    if item.as_object() is none { fail RowError.not_a_record(path) }
    var found = Members {}
    read_group(item, prefix, index, edit found)
    take found.values
  }))
}

fn read_group(object: json.Node, prefix: Str, index: FieldIndex, edit found: Members)
    fails json.Error | RowError | TooDeep {
  from object

  max_depth max_levels

  for member in object.entries() {
    path = prefix + member.name
    if index.types.get(path) is some(field_type) {
      value = read_field(member.value, path, field_type)
      found.values.push((path, value))
      continue
    }

    if index.lists.get(path) is some(list) {
      found.lists.push((list, member.value))
      continue
    }

    group = paths.in_group(index.nested, path)
    if group.is_empty() { fail RowError.unknown_field(path) }
    if member.value.value() is :null {
      // A group that's null has a null for each of its fields and lists.
      for inner in group {
        if index.lists.get(inner) is some(list) {
          found.lists.push((list, member.value))
        } else {
          found.values.push((inner, :null))
        }
      }
    } else {
      if member.value.as_object() is none { fail RowError.not_a_group(path) }
      read_group(member.value, path + ".", index, edit found)
    }
  }
}

fn read_field(node: json.Node, path: Str, field_type: FieldType) -> Value fails RowError {
  read_value(node, field_type.kind()) else fail :wrong_type(path, field_type)
}

fn read_value(node: json.Node, kind: Kind) -> Value? {
  if node.value() is :null { return :null }
  match kind {
    :bool => :bool(try node.as_bool())
    :int8 | :int16 | :int32 | :int64 => :int(node.decode<Int>() catch _ { return none })
    :float32 => :float(node.decode<F32>() catch _ { return none })
    :float64 => :float(node.decode<F64>() catch _ { return none })
    :text => :text(try node.as_text())
  }
}
