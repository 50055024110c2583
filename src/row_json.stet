// Rows as JSON objects, in which each group is an object of its own.

import json
import ./history { History, UnknownLayout }
import ./layouts { Layout }
import ./paths
import ./rows { Row, RowError }
import ./values { FieldType, Kind, Value }

// Each object takes a stack frame to write or read, and this is as deep as Stet's `max_depth` goes.
const max_levels = 4096

// A field's value, with the part of its path that hasn't been written yet.
data Leaf { path: Str, kind: Kind, value: read Value }

// A layout's types by path, and the paths that are in some group, sorted.
data FieldIndex { types: Map<Str, FieldType>, nested: List<Str> }

internal fn encode_tagged(history: History, row: Row) -> Text fails UnknownLayout | RowError {
  values = encode(history.layout(row.version).value, row)
  json.object().int("layout", row.version).raw("row", values).finish()
}

internal fn decode_tagged(history: History, source: [u8]) -> Row
    fails json.Error | UnknownLayout | RowError | TooDeep {
  document = parse(source)
  read_row(history.layout(document.at("layout").int()).value, document.at("row"))
}

internal fn encode(layout: Layout, row: Row) -> Text fails RowError {
  layout.validate(row)
  leaves = layout.fields.map((_, field) => Leaf {
    path: field.path,
    kind: field.field_type.kind(),
    value: row.values[field.path],
  })

  var out = json.Encoder()
  write_group(leaves, max_levels, edit out)
  out.finish()
}

internal fn decode(layout: Layout, source: [u8]) -> Row fails json.Error | RowError | TooDeep {
  document = parse(source)
  read_row(layout, document.root())
}

fn parse(source: [u8]) -> json.Doc fails json.Error {
  json.parse_with(source, json.Options { max_depth: max_levels + 1 })  // One is for the tag.
}

// The last level has the rest of each path as one dotted name, so that any row can be read back.
fn write_group(leaves: [Leaf], levels_left: Size, edit out: json.Encoder) {
  decreases levels_left

  out.open_object()
  groups = leaves.group_by(leaf => if levels_left > 1 { leaf.path.cut('.').0 } else { leaf.path })
  for name, members in groups {
    out.add_name(name)
    if members is [leaf] and leaf.path == name {
      write_value(leaf.value, leaf.kind, edit out)
    } else {
      inner = members.map(leaf => Leaf { ..leaf, path: leaf.path[name.size + 1..] })

      // allow(deep-input): levels_left starts at max_levels, and counts down.
      write_group(inner, levels_left - 1, edit out)
    }
  }

  out.close_object()
}

fn write_value(value: Value, kind: Kind, edit out: json.Encoder) {
  match value {
    :null => out.add_null()
    :bool(flag) => out.add_bool(flag)
    :int(number) => out.add_int(number)
    :float(number) =>
      out.add_float(if kind is :float32 { F32(number).shortest_f64() } else { number })
    :text(text) => out.add_text(text)
  }
}

fn read_row(layout: Layout, object: json.Node) -> Row fails json.Error | RowError | TooDeep {
  types = Map.of_pairs(layout.fields.map((_, field) => (field.path[..], field.field_type)))
  nested = types.keys().filter(path => path.has('.')).sorted()
  var given = List<(Text, Value)>()
  read_group(object, "", FieldIndex { types, nested }, edit given)
  layout.row(given)
}

fn read_group(object: json.Node, prefix: Str, index: FieldIndex, edit given: List<(Text, Value)>)
    fails json.Error | RowError | TooDeep {
  max_depth max_levels

  for member in object.entries() {
    path = prefix + member.name
    if index.types.get(path) is some(field_type) {
      value =
        read_value(member.value, field_type.kind()) else fail RowError.wrong_type(path, field_type)
      given.push((path, value))
      continue
    }

    group = paths.in_group(index.nested, path)
    if group.is_empty() { fail RowError.unknown_field(path) }
    if member.value.value() is :null {
      // A group that's null has a null in each of its fields.
      for field in group { given.push((field, :null)) }
    } else {
      read_group(member.value, path + ".", index, edit given)
    }
  }
}

fn read_value(node: json.Node, kind: Kind) -> Value? {
  if node.value() is :null { return :null }
  match kind {
    :bool => :bool(try node.as_bool())
    :int8 | :int16 | :int32 | :int64 => :int(node.decode<Int>() catch _ { return none })
    :float32 => :float(node.decode<F32>() catch _ { return none })
    :float64 => :float(node.decode<F64>() catch _ { return none })
    :text => :text(try node.as_text())
  }
}
