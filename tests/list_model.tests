// Compares lists with a model that has no plans, and knows which list a field is in only by its
// name. There a row is a count for each list, and a fact for each field and position.

import oldrows { Change, Filter, History, NewItems, Row, Value, Values }
import ./helpers/markers { Markers }
import ./helpers/prices { conversions }

// With so few places, random edits often reuse a name, clash with one or cross a list.
table Place | path: Str {
  a         | "a"
  b         | "b"
  ab        | "ab"
  a_a       | "a.a"
  a_b       | "a.b"
  b_a       | "b.a"
  a_a_a     | "a.a.a"
  b_a_a     | "b.a.a"
}

type Shape = field | plain | records

// A u8 picks one of the columns, or for a restore, the path of one of the drops.
type Edit =
  | add(Place, Shape)
  | rename(Place, Place)
  | drop(Place)
  | restore(u8)
  | set_default(u8)
  | to_cents(u8)

// The tests try every pair of layouts, so their time grows with the cube of this size.
type Edits = List<Edit> where it.size <= 40

// A column's first default is its serial, and it shows a fact multiplied by its scale.
data Column { serial: Int, path: Text, shape: Shape, default: Int, scale: Int = 1 }

// A drop that hasn't been undone, with all the columns that there were before it.
data Drop { path: Text, before: List<Column> }
data Written { row: Row, counts: Map<Int, Int>, facts: Map<(Int, Int), Int> }
data World { history: History, layouts: List<List<Column>>, written: List<Written> = [] }

fn Column.is_under(self, path: Str) -> Bool { "{@path}.".starts_with("{path}.") }

fn Column.list_in(self, columns: [Column]) -> Int? {
  columns.first_where(other => other.shape is not :field and @is_under(other.path))?.serial
}

fn fields_in(columns: [Column], list: Int?) -> List<Column> {
  columns.filter(column => column.shape is not :records and column.list_in(columns) == list)
}

fn lists_in(columns: [Column]) -> List<Column> { columns.filter(each => each.shape is not :field) }

// Makes the edit in the model, and returns the change that stands for it, if there's one to try.
fn apply(edit columns: List<Column>, edit drops: List<Drop>, step: Edit, serial: Int) -> Change? {
  match step {
    :add(place, shape) => {
      columns.push(Column { serial, path: place.path, shape, default: serial })
      match shape {
        :field => :add(place.path, :required(:int64), :int(serial))
        :plain => :add_list(place.path, :values(:required(:int64)))
        :records => :add_list(place.path, :records)
      }
    }
    :rename(from, to) => {
      for edit column in columns {
        if column.is_under(from.path) { column.path = to.path + column.path[from.path.size..] }
      }

      :rename(from.path, to.path)
    }
    :drop(place) => {
      drops.push(Drop { path: place.path, before: columns })
      columns.retain(column => not column.is_under(place.path))
      :drop(place.path)
    }
    :restore(_) if drops.is_empty() => none
    :restore(pick) => {
      path = copy drops[Int(pick) % drops.size].path
      undone = drops.remove(try drops.find_last_where(drop => drop.path == path))
      columns += undone.before.filter(column => column.is_under(path))
      :restore(path)
    }
    :set_default(_) | :to_cents(_) if columns.is_empty() => none
    :set_default(pick) => {
      edit column = columns[Int(pick) % columns.size]
      column.default = -serial
      :set_default(column.path, :int(column.default * column.scale))
    }
    :to_cents(pick) => {
      edit column = columns[Int(pick) % columns.size]
      if column.scale > 1_000_000 { return none }  // The conversion would soon overflow.
      column.scale *= 100
      :convert(column.path, :required(:int64), "cents")
    }
  }
}

// Whether a rename merges a group with this list, or takes one out of it. The fields' new paths may
// not show that, since they can still be in the list.
fn Column.meets_a_group(self, from: Str, to: Str) -> Bool {
  (@path == to and not @is_under(from))
    or (from.starts_with("{@path}.") and not to.starts_with("{@path}."))
}

// `homes` has the list that each column was added to, by serial.
fn is_allowed(change: Change, before: [Column], after: [Column], homes: Map<Int, Int?>) -> Bool {
  has_target = match change {
    :rename(from, to) => before.any(column => column.is_under(from))
      and not lists_in(before).any(list => list.meets_a_group(from, to))
    :drop(path) => before.any(column => column.is_under(path))
    :set_default(path, _) => before.any(column => column.path == path and column.shape is :field)
    :convert(path, _, _) => before.any(column => column.path == path and column.shape != :records)
    else => true
  }

  has_target and after.all(column => {
    outers = after.filter(other => other != column and column.is_under(other.path))
    outers.all(
      outer => outer.shape is :records and column.shape is :field and outer.path != column.path
    ) and not (homes.get(column.serial) is some(home) and home != column.list_in(after))
  })
}

fn follow(edit markers: Markers, change: Change, before: [Column]) {
  :rename(path, _) | :drop(path) | :restore(path) = change else return
  is_of_a_field = before.any(column => column.path == path and column.shape is not :records)
  markers.follow(change, is_of_a_field, list_at(path, before))
}

// The list that a path is, or is in.
fn list_at(path: Str, columns: [Column]) -> Int? {
  lists_in(columns).first_where(list => "{path}.".starts_with("{list.path}."))?.serial
}

// Whether what a refusal says about fields and lists is so.
fn is_true(reason: Str, change: Change, before: [Column]) -> Bool {
  if reason.cut_text("clashes with the field ").1 is some(other) {
    before.any(column => column.path == other and column.shape is :field)
  } else if reason.cut_text("clashes with the list ").1 is some(other) {
    lists_in(before).any(list => list.path == other)
  } else if reason.ends_with("into or out of a list") {
    change is :rename(from, to) and list_at(from, before) != list_at(to, before)
  } else {
    true
  }
}

// Gives each field a fact that no other has, but leaves some out.
fn write_values(
  edit facts: Map<(Int, Int), Int>,
  fields: [Column],
  position: Int,
  seed: Int,
) -> List<(Text, Value)> {
  var given = List<(Text, Value)>()
  for field in fields {
    is_left_out = field.shape is :field and (seed + facts.size) % 3 == 0
    fact = if is_left_out { field.default } else { seed * 100 + facts.size }
    facts[(field.serial, position)] = fact
    if not is_left_out { given.push((field.path, :int(fact * field.scale))) }
  }

  given
}

fn World.write_row(edit self, columns: [Column]) {
  seed = @layouts.size
  var counts = Map<Int, Int>(), facts = Map<(Int, Int), Int>(), lists = List<(Text, NewItems)>()
  for list in lists_in(columns) {
    count = (seed + list.serial) % 4
    counts[list.serial] = count
    fields = fields_in(columns, list.serial)
    items = List.filled_by(count, at => write_values(edit facts, fields, at, seed))
    lists.push(
      (
        list.path,
        if list.shape is :plain { :values(items.map(item => item[0].1)) } else { :records(items) },
      )
    )
  }

  given = write_values(edit facts, fields_in(columns, none), 0, seed)
  @written.push(Written { row: @history.latest().row(given, lists), counts, facts })
}

fn World.new(edits: Edits) -> World {
  var world = World { history: History(conversions()), layouts: [[]] }, columns = List<Column>()
  var drops = List<Drop>(), homes = Map<Int, Int?>(), markers = Markers()
  start: Edits = [:add(:a, :records), :add(:a_a_a, :field), :add(:b_a, :plain)]
  for serial, step in start + edits {
    var after = copy columns, drops_after = copy drops
    change = apply(edit after, edit drops_after, step, serial) else continue
    if is_allowed(change, columns, after, homes) and not markers.forbid(change) {
      expect world.history.record([change]) == world.layouts.size
      follow(edit markers, change, columns)
      columns = after
      drops = drops_after
      if step is :add(_, _) { homes[serial] = columns[columns.size - 1].list_in(columns) }
      world.write_row(columns)
      world.layouts.push(columns)
    } else {
      expect world.history.record([change]) fails _
      _ = world.history.record([change]) catch error { expect is_true("{error}", change, columns) }
    }
  }

  world
}

fn World.reader(self, version: Int) -> oldrows.Reader {
  fields = @layouts[version].filter(column => column.shape is not :records)
  @history.reader(version, allow_loss: fields.map(field => field.path))
}

fn Written.count(self, list: Column) -> Int { @counts.get(list.serial) else 0 }

fn Written.number(self, field: Column, position: Int) -> Int {
  (@facts.get((field.serial, position)) else field.serial) * field.scale
}

fn Written.values(self, fields: [Column], position: Int) -> Values {
  Map.of(fields, field => (field.path, Value.int(@number(field, position))))
}

test "every item reads under every layout as the model says" (edits: Edits) {
  world = World(edits)
  for version, columns in world.layouts {
    reader = world.reader(version)
    for written in world.written {
      lists = Map.of(lists_in(columns), list => {
        fields = fields_in(columns, list.serial)
        (list.path, List.filled_by(written.count(list), at => written.values(fields, at)))
      })

      values = written.values(fields_in(columns, none), 0)
      expect reader.read(written.row) == Row { version, values, lists }
    }
  }
}

test "a history with lists, and its rows, come back the same when they're saved" (edits: Edits) {
  world = World(edits)
  loaded = History.decode(world.history.encode(), conversions())
  expect loaded == world.history
  for written in world.written {
    expect loaded.decode_row(world.history.encode_row(written.row)) == written.row
  }
}

test "a drop can always be undone at once, and then each row's JSON is as it was" (
  edits: Edits,
  place: Place,
) {
  world = World(edits)
  before = world.history.latest()
  if not world.layouts[before.version].any(column => column.is_under(place.path)) { return }
  var history = copy world.history
  history.record([:drop(place.path)])
  after = history.record([:restore(place.path)])
  old_reader = world.reader(before.version)
  new_reader = history.reader(after, allow_loss: before.fields.map((_, field) => field.path))
  for written in world.written {
    expect history.layout(after).encode_untagged(new_reader.read(written.row))
      == before.encode_untagged(old_reader.read(written.row))
  }
}

// Facts run from -43 to some thousands.
type Limit = Int where -50 <= it <= 1500

test "a translated test of a list picks the rows that the model does" (edits: Edits, limit: Limit) {
  world = World(edits)
  for version, columns in world.layouts {
    reader = world.reader(version)
    for list in lists_in(columns) {
      fields = fields_in(columns, list.serial)
      inner = Filter.all_of(
        fields.map(field => Filter.field(field.path, :below(:int(limit * field.scale))))
      )
      for written in world.written {
        answers = List.filled_by(
          written.count(list),
          at => fields.all(field => written.number(field, at) < limit * field.scale),
        )
        (plan, row) = (reader.plan(written.row.version), written.row)
        expect plan.translate(:some_item(list.path, inner)).matches(row) == answers.has(true)
        expect plan.translate(:every_item(list.path, inner)).matches(row) != answers.has(false)
        expect plan.translate(:item_count(list.path, :equals(:int(answers.size)))).matches(row)
      }
    }
  }
}
