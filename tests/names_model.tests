// Compares the package with a model of names and groups that has no plans. There a row is a set of
// facts, one for each column that it was written with, and a column knows only how it shows a fact
// in its own layout.

import oldrows { Change, ChangeError, Conversion, Filter, History, Kind, Row, Value }
import ./helpers/markers { Markers }

// With so few places, random edits often reuse a name or clash with one.
table Place | path: Str {
  a         | "a"
  b         | "b"
  ab        | "ab"
  a_in_a    | "a.a"
  b_in_a    | "a.b"
  a_in_b    | "b.a"
}

table Number | kind: Kind {
  short      | :int16
  long       | :int64
  single     | :float32
  double     | :float64
}

// A u8 picks one of the columns, and an i8 is a fact.
type Edit =
  | add(Place, Number, i8)
  | rename(Place, Place)
  | drop(Place)
  | restore(Place)
  | alter(u8, Alteration)

// How many lists are recorded after an edit. With 0 its list goes on, and with 2 an empty one
// follows.
type ListCount = Int where 0 <= it <= 2

// The tests try every pair of layouts, so their time grows with the cube of this size.
type Edits = List<(Edit, ListCount)> where it.size <= 40

// Negating and shifting don't commute, so they show whether conversions run in the right order.
type Alteration = move(Place) | set_default(i8) | retype(Number) | negate | shift

data Column {
  serial: Int,
  names: List<Text>,
  kind: Kind,
  first_default: Int,
  default: Int,
  sign: Int = 1,
  offset: Int = 0,
}

// The columns that each drop took, oldest first, until it's undone.
type Bin = List<(Place, List<Column>)>

// A fact of none is a null.
data Written { row: Row, facts: Map<Int, Int?> }

data World { history: History, layouts: List<List<Column>>, written: List<Written> = [] }

fn names_of(place: Place) -> List<Text> { place.path.split('.').map(name => "{name}") }

fn Column.path(self) -> Text { @names.join(".") }

fn Column.is_under(self, names: [Text]) -> Bool { @names.first_items(names.size) == names }

fn Column.number(self, fact: Int) -> Int { fact * @sign + @offset }

fn Column.show(self, fact: Int?) -> Value {
  number = @number(fact else return :null)
  if @kind is :float32 | :float64 { :float(F64(number)) } else { :int(number) }
}

fn Column.fact_in(self, written: Written) -> Int? {
  if written.facts.has(@serial) { written.facts[@serial] } else { @first_default }
}

fn affine(value: Value, sign: Int, offset: Int) -> Value? {
  match value {
    :int(number) => :int(number * sign + offset)
    :float(number) => :float(number * F64(sign) + F64(offset))
    else => none
  }
}

fn conversions() -> Map<Text, Conversion> {
  Map.of_pairs([
    (
      "negate",
      Conversion { forward: :exact(affine(_, -1, 0)), backward: :exact(affine(_, -1, 0)) },
    ),
    ("shift", Conversion { forward: :exact(affine(_, 1, 1)), backward: :exact(affine(_, 1, -1)) }),
  ])
}

fn Column.alter(edit self, alteration: Alteration) -> Change {
  path = @path()
  match alteration {
    :move(place) => {
      @names = names_of(place)
      :rename(path, place.path)
    }
    :set_default(fact) => {
      @default = fact
      :set_default(path, @show(@default))
    }
    :retype(number) => {
      @kind = number.kind
      :retype(path, :optional(@kind))
    }
    :negate => {
      @sign = -@sign
      @offset = -@offset
      :convert(path, :optional(@kind), "negate")
    }
    :shift => {
      @offset += 1
      :convert(path, :optional(@kind), "shift")
    }
  }
}

// Makes the edit in the model, and returns the change that stands for it.
fn apply(edit columns: List<Column>, edit bin: Bin, step: Edit, serial: Int) -> Change {
  match step {
    :add(place, number, fact) => {
      column = Column {
        serial,
        names: names_of(place),
        kind: number.kind,
        first_default: fact,
        default: fact,
      }

      columns.push(column)
      :add(place.path, :optional(number.kind), column.show(column.default))
    }
    :rename(from, to) => {
      for edit column in columns {
        if column.is_under(names_of(from)) {
          column.names = names_of(to) + column.names[names_of(from).size..]
        }
      }

      :rename(from.path, to.path)
    }
    :drop(place) => {
      bin.push((place, columns.filter(column => column.is_under(names_of(place)))))
      columns.retain(column => not column.is_under(names_of(place)))
      :drop(place.path)
    }
    :restore(place) => {
      if bin.find_last_where(drop => drop.0 == place) is some(at) { columns += bin.remove(at).1 }
      :restore(place.path)
    }
    :alter(pick, alteration) => columns[Int(pick) % columns.size].alter(alteration)
  }
}

fn is_allowed(step: Edit, before: [Column], after: [Column]) -> Bool {
  if step is :rename(place, _) | :drop(place)
      and not before.any(column => column.is_under(names_of(place))) {
    return false
  }

  if step is :restore(_) and after == before { return false }
  after.all(column => after.count(other => other.is_under(column.names)) == 1)
}

// Writes a row under the latest layout, with a mix of values, nulls and fields that are left out.
fn World.write_row(edit self, columns: [Column]) {
  var given = List<(Text, Value)>(), facts = Map<Int, Int?>()
  for at, column in columns {
    choice = (@written.size + at) % 5
    fact: Int? = if choice == 3 { none } else { 200 + @written.size * 10 + at }
    facts[column.serial] = if choice == 4 { column.default } else { fact }
    if choice != 4 { given.push((column.path(), column.show(fact))) }
  }

  @written.push(Written { row: @history.latest().row(given), facts })
}

fn World.record(edit self, changes: [Change], columns: [Column]) {
  expect @history.record(changes) == @layouts.size
  @write_row(columns)
  @layouts.push(columns)
}

fn World.new(edits: Edits) -> World {
  var world = World { history: History(conversions()), layouts: [[]] }
  var columns = List<Column>(), bin = Bin(), pending = List<Change>(), markers = Markers()
  start: Edits = [(:add(:a_in_a, :short, 1), 1), (:add(:b, :double, 2), 1)]
  for serial, (step, list_count) in start + edits {
    if columns.is_empty() and step is :alter(_, _) { continue }
    var after = copy columns, bin_after = copy bin
    change = apply(edit after, edit bin_after, step, serial)
    if markers.forbid(change) {
      expect world.history.record(pending + [change]) fails ChangeError.needs_renaming_back(_, _, _)
    } else if is_allowed(step, columns, after) {
      is_of_a_field = change is :rename(from, _) and columns.any(column => column.path() == from)
      markers.follow(change, is_of_a_field)
      columns = after
      bin = bin_after
      pending.push(change)
      for _ in 0..list_count { world.record(replace(edit pending, []), columns) }
    } else {
      before = copy world.history
      expect world.history.record(pending + [change]) fails ChangeError.path_taken(_, _)
        | ChangeError.no_such_field(_)
        | ChangeError.no_such_drop(_)
      expect world.history == before
    }
  }

  if not pending.is_empty() { world.record(pending, columns) }
  world
}

test "every row reads under every layout as the model says" (edits: Edits) {
  world = World(edits)
  for version, columns in world.layouts {
    reader = world.history.reader(version, allow_loss: columns.map(column => column.path()))
    for written in world.written {
      values = Map.of(columns, column => (column.path(), column.show(column.fact_in(written))))
      expect reader.read(written.row) == Row { version, values }
    }
  }
}

test "a history that's saved comes back the same" (edits: Edits) {
  history = World(edits).history
  expect History.decode(history.encode(), conversions()) == history
}

// A u8 picks one of the columns.
type Question =
  | is_null(u8)
  | below(u8, Limit)
  | both(Question, Question)
  | either(Question, Question)
  | opposite(Question)

type Limit = Int where -400 <= it <= 400

fn Question.filter(self, columns: [Column]) -> Filter {
  match self {
    :is_null(pick) => :field(picked(columns, pick).path(), :is_null)
    :below(pick, limit) => :field(picked(columns, pick).path(), :below(:int(limit)))
    :both(a, b) => :all_of([a.filter(columns), b.filter(columns)])
    :either(a, b) => :any_of([a.filter(columns), b.filter(columns)])
    :opposite(a) => :negated(a.filter(columns))
  }
}

fn Question.answer(self, columns: [Column], written: Written) -> Bool {
  match self {
    :is_null(pick) => picked(columns, pick).fact_in(written) is none
    :below(pick, limit) => {
      column = picked(columns, pick)
      column.fact_in(written) is some(fact) and column.number(fact) < limit
    }
    :both(a, b) => a.answer(columns, written) and b.answer(columns, written)
    :either(a, b) => a.answer(columns, written) or b.answer(columns, written)
    :opposite(a) => not a.answer(columns, written)
  }
}

fn picked(columns: [Column], pick: u8) -> read Column { columns[Int(pick) % columns.size] }

test "a translated filter picks the rows that the model does" (edits: Edits, question: Question) {
  world = World(edits)
  for version, columns in world.layouts {
    if columns.is_empty() { continue }
    reader = world.history.reader(version, allow_loss: columns.map(column => column.path()))
    filter = question.filter(columns)
    for written in world.written {
      query = reader.plan(written.row.version).translate(filter)
      expect query.matches(written.row) == question.answer(columns, written)
    }
  }
}
