// Compares the package with a model of types, defaults and losses, in which a field just lists the
// types that it has had. names_model.tests covers names and groups, with values that always fit.

import oldrows {
  Change, ChangeError, Condition, Conversion, FieldType, Filter, History, Kind, Mapping, Row, Value,
}

// Values

// For each kind, these include a value that no narrower kind holds.
const samples: List<Value> = [
  :int(1),
  :int(-7),
  :int(100),
  :int(300),
  :int((1 << 24) + 1),
  :int((1 << 53) + 1),
  :float(3.0),
  :float(2.5),
  :float(-1.5),
  :float(0.1),
  :float(1e300),
  :bool(false),
  :bool(true),
  :text(""),
  :text("a"),
  :null,
]

type Family = bools | integers | floats | texts

table family(kind: Kind) -> Family {
  :bool                               => :bools
  :int8 or :int16 or :int32 or :int64 => :integers
  :float32 or :float64                => :floats
  :text                               => :texts
}

fn nearest(value: Value, to: FieldType) -> Value? {
  match (value, to.kind()) {
    (:null, _) if to is :optional(_) => value
    (:bool(_), :bool) | (:text(_), :text) | (:int(_), :int64) | (:float(_), :float64) => value
    (:int(-128..=127), :int8) | (:int(-32_768..=32_767), :int16) => value
    (:int(-2_147_483_648..=2_147_483_647), :int32) => value
    (:int(number), :float32) => :float(F32(number))
    (:int(number), :float64) => :float(F64(number))
    (:float(number), :float32) if number.abs() < 1e38 => :float(F32(number))
    (:float(number), kind) if family(kind) is :integers =>
      nearest(:int(try number.round_half_even().to_int()), to)
    else => none
  }
}

fn values_of(field_type: FieldType) -> List<Value> {
  samples.filter(value => nearest(value, field_type) == value)
}

fn value_of(field_type: FieldType, pick: Int) -> Value {
  values = values_of(field_type)
  values[pick % values.size]
}

fn survives(value: Value, from: FieldType, to: FieldType) -> Bool {
  nearest(value, to) is some(there) and nearest(there, from) == value
}

// What a number in a condition stands for. The bounds are just short of where it would round to
// zero or an infinity, and float_filters.tests has the exact edges.
fn meaning(limit: Value, field_type: FieldType) -> Value {
  match (limit, field_type.kind()) {
    (:float(number), :float32) if 7.1e-46 < number.abs() < 3.4e38 => :float(F32(number))
    else => limit
  }
}

// The numbers that are likeliest to be taken for this one, or not to be.
fn numbers_near(value: Value) -> List<Value> {
  number = match value {
    :int(integer) => F64(integer)
    :float(float) => float
    else => return []
  }

  floats = [number, number.nextafter(F64.infinity()), F32(number).shortest_f64()]
  floats.map(float => Value.float(float))
    + [Value.int(number.to_int_clamped(-1 << 60, 1 << 60) + 1)]
}

// Conversions

type Promise = exact | lossy

// There's a conversion between any two families, for each thing that a user can promise of it.
data Recoding { from: Family, to: Family, forward: Promise, backward: Promise? }

fn Recoding.name(self) -> Text {
  "{@from} to {@to}, {@forward} and {@backward?.name else "one way"}"
}

// The answer depends on just what it's given. It's sometimes too large for a narrow kind.
fn scramble(value: Value, to: Family, salt: Int) -> Value? {
  hash = "{value}".bytes.sum(byte => Int(byte)) + salt + if value is :float(_) { 5 } else { 0 }
  if hash % 23 == 0 { return none }
  match to {
    :bools => :bool(hash % 2 == 0)
    :integers => :int(hash % 140)
    :floats => :float(F64(hash % 200) / 2.0)
    :texts => :text("{hash}")
  }
}

fn mapping(promise: Promise, to: Family, salt: Int) -> Mapping {
  if promise is :exact { :exact(scramble(_, to, salt)) } else { :lossy(scramble(_, to, salt)) }
}

const forward_salt = 1
const backward_salt = 2

fn Recoding.conversion(self) -> Conversion {
  Conversion {
    forward: mapping(@forward, @to, forward_salt),
    backward: @backward.map(promise => mapping(promise, @from, backward_salt)),
  }
}

// One conversion, in one direction. With no promise, it can't be made.
data Crossing { name: Text, from: FieldType, to: FieldType, promise: Promise?, salt: Int }

fn Crossing.skips(self, value: Value) -> Bool { value is :null and @to is :optional(_) }

fn Crossing.carry(self, value: Value) -> Value? {
  given = try nearest(value, @from)
  if @skips(given) { return given }
  made = try scramble(given, family(@to.kind()), @salt)
  if nearest(made, @to) == made { made } else { none }
}

// Columns

data Stage { field_type: FieldType, recoding: Recoding? = none }

data Column { serial: Int, path: Text, stages: List<Stage>, first_default: Value, default: Value? }

fn Column.stage(self) -> Int { @stages.size - 1 }

fn Column.field_type(self) -> FieldType { @stages[@stage()].field_type }

// The way from one of a column's stages to another.
data Journey { from: FieldType, crossings: List<Crossing>, to: FieldType }

fn Column.journey(self, from: Int, to: Int) -> Journey {
  var crossings = List<Crossing>()
  for at in min(from, to)..max(from, to) {
    recoding = @stages[at + 1].recoding else continue
    name = recoding.name()
    (older, newer) = (@stages[at].field_type, @stages[at + 1].field_type)
    if from < to {
      crossings.push(Crossing {
        name,
        from: older,
        to: newer,
        promise: recoding.forward,
        salt: forward_salt,
      })
    } else {
      crossings.insert(0, Crossing {
        name,
        from: newer,
        to: older,
        promise: recoding.backward,
        salt: backward_salt,
      })
    }
  }

  Journey { from: @stages[from].field_type, crossings, to: @stages[to].field_type }
}

fn Column.journey_from(self, stored: Column) -> Journey {
  later = if stored.stage() > @stage() { stored } else { self }
  later.journey(stored.stage(), @stage())
}

fn Column.backfill(self) -> Value? { @journey(0, @stage()).carry(@first_default) }

fn Journey.carry(self, start: Value) -> Value? {
  var value = copy start
  for crossing in @crossings { value = try crossing.carry(value) }
  nearest(value, @to)
}

// Whether every value is sure to arrive unharmed.
fn Journey.is_safe(self) -> Bool {
  starts = [@from] + @crossings.map(crossing => crossing.to)
  ends = @crossings.map(crossing => crossing.from) + [@to]
  for at, start in starts {
    if values_of(start).any(value => not survives(value, start, ends[at])) { return false }
  }

  @crossings.all(crossing => crossing.promise == :exact)
}

fn Journey.is_safe_for(self, start: Value) -> Bool {
  var value = copy start, reached = @from
  for crossing in @crossings {
    if not survives(value, reached, crossing.from) { return false }
    if crossing.promise != :exact and not crossing.skips(value) { return false }
    value = crossing.carry(value) else return false
    reached = crossing.to
  }

  survives(value, reached, @to)
}

// Histories

// A u8 picks a value.
type Action =
  | retype(FieldType)
  | convert(FieldType, forward: Promise, backward: Promise?)
  | set_default(u8)
  | clear_default
  | swap_names
  | drop_and_add(FieldType, u8)
  | swap_with_dropped

type ColumnIndex = Int where 0 <= it <= 1

data Edit { column: ColumnIndex, action: Action, shares_its_list: Bool }

// The tests try every pair of layouts, so their time grows with the cube of this size.
type Edits = List<Edit> where it.size <= 24

data Story { first: FieldType, second: FieldType, pick: u8, edits: Edits }

data World { history: History, layouts: List<List<Column>> = [[]] }

fn add(
  edit columns: List<Column>,
  serial: Int,
  path: Str,
  field_type: FieldType,
  pick: Int,
) -> Change {
  default = value_of(field_type, pick)
  columns.push(Column {
    serial,
    path,
    stages: [Stage { field_type }],
    first_default: default,
    default,
  })

  :add(path, field_type, default)
}

// Returns false if either default has no counterpart in the new stage.
fn Column.enter(edit self, stage: Stage) -> Bool {
  @stages.push(stage)
  if @default is some(value) {
    @default = @journey(@stage() - 1, @stage()).carry(value)
    if @default is none { return false }
  }

  @backfill() is not none
}

fn needs_conversion(from: Kind, to: Kind) -> Bool {
  from != to and (from is :bool | :text or to is :bool | :text)
}

// Makes the edit in the model. Returns the changes that stand for it, and whether they're allowed.
// `dropped` has the columns that are gone, in the order that they went.
fn apply(
  edit columns: List<Column>,
  edit dropped: List<Column>,
  step: Edit,
  serial: Int,
) -> (List<Change>, Bool) {
  at = step.column
  path = copy columns[at].path
  from = columns[at].field_type()
  match step.action {
    :retype(to) => (
      [:retype(path, to)],
      not needs_conversion(from.kind(), to.kind()) and columns[at].enter(Stage { field_type: to }),
    )
    :convert(to, forward, backward) => {
      recoding = Recoding { from: family(from.kind()), to: family(to.kind()), forward, backward }
      ([:convert(path, to, recoding.name())], columns[at].enter(Stage { field_type: to, recoding }))
    }
    :set_default(pick) => {
      default = value_of(from, pick)
      columns[at].default = default
      ([:set_default(path, default)], true)
    }
    :clear_default => {
      columns[at].default = none
      ([:clear_default(path)], true)
    }
    :swap_names => {
      for edit column in columns {
        column.path = if column.path == "a" { "b" } else { "a" }
      }

      ([:rename("a", "spare"), :rename("b", "a"), :rename("spare", "b")], true)
    }
    :drop_and_add(field_type, pick) => {
      dropped.push(columns.remove(at))
      ([:drop(path), add(edit columns, serial, path, field_type, pick)], true)
    }
    :swap_with_dropped => {
      latest = dropped.find_last_where(column => column.path == path)
        else return ([:drop(path), :restore(path)], true)

      // The two change places, so that the next swap brings this one back.
      swap(edit columns[at], edit dropped[latest])
      columns.sort_by(column => column.serial)
      changes: List<Change> = [
        :rename(path, "leaving"),
        :restore(path),
        :rename(path, "spare"),
        :rename("leaving", path),
        :drop(path),
        :rename("spare", path),
      ]

      (changes, true)
    }
  }
}

const conversions: Map<Text, Conversion> = every_conversion()

fn every_conversion() -> Map<Text, Conversion> {
  var found = Map<Text, Conversion>()
  for from in Family.all {
    for to in Family.all {
      for forward in Promise.all {
        for backward in [some(Promise.exact), some(Promise.lossy), none] {
          recoding = Recoding { from, to, forward, backward }
          found[recoding.name()] = recoding.conversion()
        }
      }
    }
  }

  found
}

fn World.record(edit self, changes: [Change], columns: [Column]) {
  expect @history.record(changes) == @layouts.size
  @layouts.push(columns)
}

fn World.new(story: Story) -> World {
  var world = World { history: History(conversions) }, columns = List<Column>()
  first = add(edit columns, 0, "a", story.first, story.pick)
  second = add(edit columns, 1, "b", story.second, story.pick)
  world.record([first, second], columns)

  var pending = List<Change>(), dropped = List<Column>()
  for at, step in story.edits {
    var after = copy columns
    (changes, is_allowed) = apply(edit after, edit dropped, step, at + 2)
    if not is_allowed {
      // The first default is blamed whenever it's in the way, since a new default wouldn't help.
      if after[step.column].backfill() is none {
        expect world.history.record(pending + changes) fails ChangeError.unfit_first_default(
          _, _, _,
        ) | ChangeError.unconverted_first_default(_, _, _)
      } else {
        expect world.history.record(pending + changes) fails ChangeError.needs_conversion(_, _, _)
          | ChangeError.unfit_default(_, _, _)
          | ChangeError.unconverted_default(_, _, _)
      }

      continue
    }

    columns = after
    pending += changes
    if not step.shares_its_list { world.record(replace(edit pending, []), columns) }
  }

  world.record(pending, columns)
  world
}

fn World.stored(self, version: Int, wanted: Column) -> read Column? {
  @layouts[version].first_where(column => column.serial == wanted.serial)
}

// The first path that needs a conversion undone which has no way back, with that one's name.
fn World.dead_end(self, from: Int, to: Int) -> (Text, Text)? {
  for wanted in @layouts[to] {
    stored = @stored(from, wanted) else continue
    for crossing in wanted.journey_from(stored).crossings {
      if crossing.promise is none { return (wanted.path, crossing.name) }
    }
  }

  none
}

fn World.is_safe(self, from: Int, wanted: Column) -> Bool {
  if @stored(from, wanted) is some(stored) {
    wanted.journey_from(stored).is_safe()
  } else {
    wanted.journey(0, wanted.stage()).is_safe_for(wanted.first_default)
  }
}

fn World.row(self, version: Int, pick: Int) -> Row {
  @history.layout(version).row(
    @layouts[version].map(
      column => (column.path, value_of(column.field_type(), pick + column.serial))
    )
  )
}

fn World.value(self, row: Row, wanted: Column) -> Value? {
  stored = @stored(row.version, wanted) else return wanted.backfill()
  wanted.journey_from(stored).carry(row.values[stored.path])
}

fn World.reading(self, row: Row, to: Int) -> Row? {
  var values = Map<Text, Value>()
  for wanted in @layouts[to] { values[wanted.path] = try @value(row, wanted) }
  Row { version: to, values }
}

fn expect_same_refusals(world: World) {
  allowances: List<List<Text>> = [[], ["a"], ["b"], ["a", "b"]]
  for to in 1..world.layouts.size {
    for from in 0..world.layouts.size {
      dead_end = world.dead_end(from, to)
      lossy = world.layouts[to].filter(column => not world.is_safe(from, column))
      for allowed in allowances {
        refused = lossy.map(column => column.path).filter(path => not allowed.has(path))
        if dead_end is some((path, name)) {
          expect world.history.plan(from, to, allowed) fails :one_way(path, name)
        } else if refused.is_empty() {
          expect world.history.plan(from, to, allowed) succeeds
        } else {
          expect world.history.plan(from, to, allowed) fails :loses_precision(refused)
        }
      }
    }
  }
}

fn expect_same_readings(world: World, pick: Int) {
  rows = List.filled_by(world.layouts.size, version => world.row(version, pick + version))
  for to, columns in world.layouts {
    reader = world.history.reader(to, allow_loss: columns.map(column => column.path))
    for row in rows {
      if world.dead_end(row.version, to) is some((path, name)) {
        expect reader.read(row) fails :one_way(path, name)
      } else if world.reading(row, to) is some(reading) {
        expect reader.read(row) == reading
      } else {
        expect reader.read(row) fails :does_not_fit(_, _) | :not_converted(_, _, _)
      }
    }
  }
}

test "a plan is refused exactly when the model says" (story: Story) {
  expect_same_refusals(World(story))
}

test "a row is read, rounded or refused as the model says" (story: Story, pick: u8) {
  expect_same_readings(World(story), pick)
}

test "a filter fails a row exactly if the value that it tests can't be read" (
  story: Story,
  pick: u8,
) {
  world = World(story)
  rows = List.filled_by(world.layouts.size, version => world.row(version, Int(pick) + version))
  for to, columns in world.layouts {
    reader = world.history.reader(to, allow_loss: columns.map(column => column.path))
    for row in rows.filter(row => world.dead_end(row.version, to) is none) {
      for wanted in columns {
        query = reader.plan(row.version).translate(Filter.field(wanted.path, :is_null))
        if world.value(row, wanted) is some(value) {
          expect query.matches(row) == (value is :null)
        } else {
          expect query.matches(row) fails :does_not_fit(_, _) | :not_converted(_, _, _)
        }
      }
    }
  }
}

fn comparisons(limit: Value) -> List<Condition> {
  [
    :equals(limit),
    :one_of([limit]),
    :below(limit),
    :at_most(limit),
    :at_least(limit),
    :above(limit),
  ]
}

fn expect_same_comparisons(world: World, pick: Int) {
  for to, columns in world.layouts {
    reader = world.history.reader(to, allow_loss: columns.map(column => column.path))
    for from in 0..world.layouts.size {
      if world.dead_end(from, to) is not none { continue }
      row = world.row(from, pick + from)
      for wanted in columns {
        value = world.value(row, wanted) else continue
        at = (pick + from + to) % comparisons(value).size
        for limit in numbers_near(value) {
          query = reader.plan(from).translate(:field(wanted.path, comparisons(limit)[at]))
          meant = comparisons(meaning(limit, wanted.field_type()))[at]
          expect query.matches(row) == meant.accepts(value)
          expect query.filter is :constant(_)
            or query.filter is :field(_, _, given) and given == meant
        }
      }
    }
  }
}

test "a filter's number means what the model says, for the type that's read" (
  story: Story,
  pick: u8,
) {
  expect_same_comparisons(World(story), pick)
}

// A drawn story seldom has one particular default go through one particular pair of types.
test "the model agrees on each default, from each type to each other" {
  set_time_limit(120s)
  types = Kind.all.flat_map(kind => [FieldType.required(kind), FieldType.optional(kind)])
  from = each(types)
  for to in types {
    actions: List<Action> = [:retype(to), :convert(to, :exact, :exact), :retype(from)]
    edits = actions.map(action => Edit { column: 0, action, shares_its_list: false })
    for pick in 0..values_of(from).size {
      world = World(Story { first: from, second: to, pick: u8(pick), edits })
      expect_same_refusals(world)
      expect_same_readings(world, pick)
    }
  }
}

test "a new row gets the model's defaults, and has to give those that were cleared" (story: Story) {
  world = World(story)
  for version, columns in world.layouts {
    layout = world.history.layout(version)
    if columns.first_where(column => column.default is none) is some(cleared) {
      expect layout.row([]) fails :missing_field(cleared.path)
    } else {
      for column in columns { expect layout.row([]).get(column.path) == column.default }
    }
  }
}

test "rows of any type come back from JSON, under a history that did too" (story: Story, pick: u8) {
  world = World(story)
  loaded = History.decode(world.history.encode(), conversions)
  for version in 0..world.layouts.size {
    row = world.row(version, pick)
    expect loaded.decode_row(world.history.encode_row(row)) == row
  }
}
