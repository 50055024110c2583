// Runs large inputs under limits on time and memory. Each is well within them if its cost grows in
// step with its size, and far over if it grows with the square. A test can't do this, since its
// clock is simulated.

import oldrows { Change, Conversion, Condition, Filter, History, Kind, Value }
import tasks

const limits = tasks.Limits { cpu: :total(5s), memory: 256 << 20 }

// Each case returns whether it got the right answer.

fn filter_built_one_test_at_a_time() -> Bool {
  var history = History()
  history.record([:add("id", :required(:int64), :int(0))])
  var filter = Filter.any_of([])
  for id in 0..30_000 { filter = :any_of([filter, :field("id", :equals(:int(id)))]) }

  rows = [7, -1].map(id => history.latest().row([("id", :int(id))]))
  history.reader(1).select(rows, filter) == [rows[0]]
}

// The ways to put a filter inside another that leave its answer alone.
type Wrapping = first_of_all | last_of_all | first_of_any | last_of_any | negated_twice

fn Wrapping.around(self, take inner: Filter, never_true: Filter) -> Filter {
  match self {
    :first_of_all => :all_of([inner, :negated(never_true)])
    :last_of_all => :all_of([:negated(never_true), inner])
    :first_of_any => :any_of([inner, never_true])
    :last_of_any => :any_of([never_true, inner])
    :negated_twice => :negated(:negated(inner))
  }
}

// The tests of "n" are folded away for layout 1, and kept for layout 2.
fn deep_filter(wrapping: Wrapping) -> Bool {
  var history = History()
  history.record([:add("id", :required(:int64), :int(0))])
  history.record([:add("n", :required(:int64), :int(0))])
  var filter = Filter.field("id", :equals(:int(0)))
  for _ in 0..30_000 { filter = wrapping.around(filter, :field("n", :is_null)) }

  rows = [1, 2].map(version => history.layout(version).row([]))
  history.reader(2).select(rows, filter).size == 2
}

fn look_up(value: Value, codes: [Int]) -> Value? {
  :int(code) = value else return none
  :int(try codes.get(code))
}

// Each direction holds a table of 8 MB.
fn history_with_tables() -> History {
  codes = List.filled_by(1_000_000, code => 999_999 - code)
  recode = Conversion { forward: :exact(look_up(_, codes)), backward: :exact(look_up(_, codes)) }
  History(Map.of_pairs([("recode", recode)]))
}

fn layouts_after_a_table() -> Bool {
  var history = history_with_tables()
  history.record([:add("code", :required(:int32), :int(0))])
  history.record([:convert("code", :required(:int32), "recode")])
  for at in 0..100 { history.record([:add("field{at}", :optional(:text), :null)]) }

  history.latest().row([]).get("code") == :int(999_999)
}

// All that a program can keep which refers to a conversion.
type Keeper = fields | conversions | histories | plans | readers | queries

fn many_keepers_of_a_table(keeper: Keeper) -> Bool {
  var history = history_with_tables()
  history.record([:add("code", :required(:int32), :int(0))])
  history.record([:convert("code", :required(:int32), "recode")])

  // Half of these are read forward, and half backward.
  rows = List.filled_by(200, at => history.layout(1 + at % 2).row([("code", :int(0))]))
  recoded = Value.int(999_999)
  match keeper {
    :fields => {
      for at in 0..200 {
        history.record([
          :add("code{at}", :required(:int32), :int(0)),
          :convert("code{at}", :required(:int32), "recode"),
        ])
      }

      history.latest().row([]).values.all((_, value) => value == recoded)
    }
    :conversions => {
      history.record(List.filled(200, Change.convert("code", :required(:int32), "recode")))
      history.latest().row([]).get("code") == recoded
    }
    :histories => List.filled(200, history).all(kept => kept.latest().version == 2)
    :plans => {
      plans = rows.map(row => (history.plan(row.version, 3 - row.version), row))
      plans.all(((plan, row)) => plan.read(row).get("code") == recoded)
    }
    :readers => {
      readers = rows.map(row => (history.reader(3 - row.version), row))
      readers.all(((reader, row)) => reader.read(row).get("code") == recoded)
    }
    :queries => {
      filter = Filter.field("code", :equals(recoded))
      queries = rows.map(row => (history.plan(row.version, 3 - row.version).translate(filter), row))
      queries.all(((query, row)) => query.matches(row))
    }
  }
}

// Each field is in a group of its own.
fn wide_history(width: Size) -> History {
  var history = History()
  history.record(List.filled_by(width, at => Change.add("g{at}.n", :optional(:int64), :int(0))))
  history
}

fn row_of_many_groups(history: History) -> Bool {
  row = history.latest().row([])
  stored = history.encode_row(row)
  List.filled(40, stored).all(source => history.decode_row(source) == row)
}

// The other inputs that can name every field of a layout.
type Naming = values | null_groups | empty_groups | allow_loss | filter

fn naming_every_field(history: History, naming: Naming) -> Bool {
  layout = history.latest()
  paths = layout.fields.map((_, field) => field.path)
  zeros = layout.row([])
  nulls = layout.row(paths.map(path => (path, Value.null)))
  for _ in 0..60 {
    is_right = match naming {
      :values => layout.row(paths.map(path => (path, Value.int(0)))) == zeros
      :null_groups => layout.decode_untagged(with_each_group(paths, "null")) == nulls
      :empty_groups => layout.decode_untagged(with_each_group(paths, `{}`)) == zeros
      :allow_loss => history.plan(1, 1, allow_loss: paths).read(nulls) == nulls
      :filter => {
        filter = Filter.all_of(paths.map(path => Filter.field(path, :is_null)))
        history.plan(1, 1).translate(filter).matches(nulls)
      }
    }

    if not is_right { return false }
  }

  true
}

fn with_each_group(paths: [Text], value: Str) -> Text {
  `{` + paths.map(path => "\"{path.cut('.').0}\":{value}").join(",") + `}`
}

fn to_cents(value: Value) -> Value? {
  :int(dollars) = value else return none
  :int(dollars * 100)
}

fn order_history() -> History {
  cents = Conversion { forward: :exact(to_cents), backward: none }
  var history = History(Map.of_pairs([("cents", cents)]))
  history.record([
    :add("id", :required(:int32), :int(0)),
    :add_list("tags", :values(:required(:text))),
    :add_list("lines", :records),
    :add("lines.sku", :required(:text), :text("")),
    :add("lines.qty", :required(:int16), :int(1)),
    :add("lines.price", :required(:int32), :int(0)),
  ])

  history.record([
    :rename("lines", "order.items"),
    :rename("order.items.sku", "order.items.product.code"),
    :retype("order.items.qty", :required(:int64)),
    :convert("order.items.price", :required(:int64), "cents"),
    :add("order.items.tax", :required(:text), :text("legacy")),
    :set_default("order.items.tax", :text("standard")),
  ])

  history
}

// Only the last line of each order meets the filter.
fn orders_of_many_lines(order_count: Size, line_count: Size) -> Bool {
  history = order_history()
  lines = List.filled_by(line_count, at => `{"sku":"A","qty":2.0,"price":` + "{at}}")
  stored = `{"layout":1,"row":{"lines":[` + lines.join(",") + "]}}"
  rows = List.filled_by(order_count, _ => history.decode_row(stored))
  dearest = Value.int((line_count - 1) * 100)
  filter = Filter.some_item("order.items", :field("order.items.price", :equals(dearest)))
  found = history.reader(2).select(rows, filter)
  found.size == order_count and found.all(row => {
    row.lists["order.items"][line_count - 1]["order.items.price"] == dearest
      and history.decode_row(history.encode_row(row)) == row
  })
}

fn long_list_in_a_wide_row(take history: History) -> Bool {
  history.record([:add_list("tags", :values(:required(:int64)))])
  row = history.latest().row([], [("tags", :values(List.filled_by(100_000, at => Value.int(at))))])
  history.plan(2, 2).read(history.decode_row(history.encode_row(row))) == row
}

fn history_of_lists(count: Size) -> History {
  var history = History()
  history.record(List.filled_by(count, at => Change.add_list("g{at}.n", :values(:required(:int8)))))
  history
}

fn naming_every_list(history: History) -> Bool {
  layout = history.latest()
  paths = layout.lists.map((_, list) => list.path)
  stored = with_each_group(paths, `{"n":[1]}`)
  filter = Filter.all_of(paths.map(path => Filter.some_item(path, :field(path, :equals(:int(1))))))
  List.filled(10, stored).all(source => {
    found = history.reader(1).select([layout.decode_untagged(source)], filter)
    found is [row] and layout.encode_untagged(row) == stored
  })
}

// Only the oldest drop is undone, so the restore has to pass all the others.
fn restore_after_many_drops() -> Bool {
  var history = History()
  history.record([:add("phone", :required(:text), :text(""))])
  row = history.latest().row([("phone", :text("555"))])
  history.record([:drop("phone")])
  for _ in 0..100_000 {
    history.record([:add("spare", :optional(:text), :null), :drop("spare")])
  }

  last = history.record([:restore("phone")])
  history.plan(1, last).read(row).values == row.values
}

// Each round gives the group's name to a new one, which is renamed there and back and then dropped.
fn restore_after_many_renames() -> Bool {
  var history = History()
  history.record([:add("home.zip", :required(:text), :text(""))])
  row = history.latest().row([("home.zip", :text("0150"))])
  history.record([:drop("home.zip")])
  for _ in 0..50_000 {
    history.record([
      :add("home.spare", :optional(:text), :null),
      :rename("home", "former"),
      :rename("former", "home"),
      :drop("home"),
    ])
  }

  last = history.record([:restore("home.zip")])
  history.plan(1, last).read(row).values == row.values
}

fn restore_of_a_wide_group() -> Bool {
  var history = History()
  history.record(List.filled_by(5000, at => Change.add("g.n{at}", :optional(:int64), :null)))
  row = history.latest().row([("g.n7", :int(7))])
  history.record([:drop("g"), :restore("g")])
  history.plan(1, 2).read(row).values == row.values
}

fn picking_by_many_ids() -> Bool {
  var history = History()
  history.record([:add("id", :required(:int64), :int(0))])
  history.record([:rename("id", "key")])
  rows = List.filled_by(200_000, at => history.layout(1).row([("id", Value.int(at))]))
  ids = List.filled_by(50_000, at => Value.int(at * 4))
  history.reader(2).select(rows, :field("key", :one_of(ids))).map(row => row.values["key"]) == ids
}

// Each place where a filter can have a condition.
type Asking = field | negation | some_item | every_item | item_count

fn Asking.filter(self, condition: Condition) -> Filter {
  match self {
    :field => :field("n", condition)
    :negation => :negated(:any_of([:negated(:all_of([:field("n", condition)]))]))
    :some_item => :some_item("ns", :field("ns", condition))
    :every_item => :every_item("ns", :field("ns", condition))
    :item_count => :item_count("ns", condition)
  }
}

// Every row has the value at 0, and none has any other. Numbers mix integers and floats.
fn sample(kind: Kind, at: Int) -> Value {
  match kind {
    :bool => :bool(at == 0)
    :text => :text("user{at}")
    :float32 | :float64 if at % 2 == 0 => :float(F64(at) / 4.0 + 1.0)
    else => if at % 2 == 0 { :int(1 + (at << 32)) } else { :float(F64(at) + 1.5) }
  }
}

// The rows' value comes last, so a search from the start passes all the others.
fn long_one_of(kind: Kind, asking: Asking) -> Bool {
  var history = History()
  (field_type, value) = (oldrows.FieldType.required(kind), sample(kind, 0))
  history.record([:add("n", field_type, value), :add_list("ns", :values(field_type))])
  rows = List.filled(20_000, history.latest().row([], [("ns", :values([value]))]))
  filter = asking.filter(:one_of(List.filled_by(100_000, at => sample(kind, 99_999 - at))))
  query = history.plan(1, 1).translate(filter)
  rows.all(row => query.matches(row)) and history.reader(1).select(rows, filter) == rows
}

fn passes<E: Copy + Shown>(title: Str, case: concurrent fn() -> Bool fails E) -> Bool {
  start = Clock.monotonic()
  is_right = tasks.isolated(limits, () => case()) catch problem {
    Console.print("FAILED {title}: {problem}")
    return false
  }

  verdict = if is_right { "ok" } else { "WRONG" }
  Console.print("{verdict} {title}: {(Clock.monotonic() - start).ms()} ms")
  is_right
}

fn main() -> u8 {
  var results = List<Bool>()
  results.push(passes("a filter built one test at a time", filter_built_one_test_at_a_time))
  for wrapping in Wrapping.all {
    results.push(passes("a deep filter, {wrapping}", () => deep_filter(wrapping)))
  }

  results.push(passes("layouts after a conversion with a table", layouts_after_a_table))
  for keeper in Keeper.all {
    results.push(passes("many {keeper} with a table", () => many_keepers_of_a_table(keeper)))
  }

  wide = wide_history(15_000)
  results.push(passes("a row of many groups", () => row_of_many_groups(wide)))
  for naming in Naming.all {
    results.push(passes("every field in {naming}", () => naming_every_field(wide, naming)))
  }

  results.push(passes("an order of 100,000 lines", () => orders_of_many_lines(1, 100_000)))
  results.push(passes("10,000 orders of 10 lines", () => orders_of_many_lines(10_000, 10)))
  results.push(passes("a long list in a wide row", () => long_list_in_a_wide_row(wide)))
  many_lists = history_of_lists(10_000)
  results.push(passes("a row of many lists", () => naming_every_list(many_lists)))
  results.push(passes("a restore after 100,000 drops", restore_after_many_drops))
  results.push(passes("a restore after 100,000 renames", restore_after_many_renames))
  results.push(passes("a restore of a wide group", restore_of_a_wide_group))
  results.push(passes("picking rows by 50,000 ids", picking_by_many_ids))
  for asking in Asking.all {
    for kind in Kind.all {
      if asking is :item_count and kind is :bool | :text { continue }
      results.push(passes("a long :one_of, {kind} in {asking}", () => long_one_of(kind, asking)))
    }
  }

  if results.has(false) { 1 } else { 0 }
}
