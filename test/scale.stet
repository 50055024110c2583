// Runs large inputs under limits on time and memory. Each is well within them if its cost grows in
// step with its size, and far over if it grows with the square. A test can't do this, since its
// clock is simulated.

import oldrows { Change, Conversion, Filter, History, Value }
import tasks

const limits = tasks.Limits { cpu: :total(5s), memory: 256 << 20 }

// Each case returns whether it got the right answer.

fn filter_built_one_test_at_a_time() -> Bool {
  var history = History()
  history.record([:add("id", :required(:int64), :int(0))])
  var filter = Filter.any_of([])
  for id in 0..30_000 { filter = :any_of([filter, :field("id", :equals(:int(id)))]) }

  rows = [7, -1].map(id => history.latest().row([("id", :int(id))]))
  history.reader(1).select(rows, filter) == [rows[0]]
}

// The ways to put a filter inside another that leave its answer alone.
type Wrapping = first_of_all | last_of_all | first_of_any | last_of_any | negated_twice

fn Wrapping.around(self, take inner: Filter, never_true: Filter) -> Filter {
  match self {
    :first_of_all => :all_of([inner, :negated(never_true)])
    :last_of_all => :all_of([:negated(never_true), inner])
    :first_of_any => :any_of([inner, never_true])
    :last_of_any => :any_of([never_true, inner])
    :negated_twice => :negated(:negated(inner))
  }
}

// The tests of "n" are folded away for layout 1, and kept for layout 2.
fn deep_filter(wrapping: Wrapping) -> Bool {
  var history = History()
  history.record([:add("id", :required(:int64), :int(0))])
  history.record([:add("n", :required(:int64), :int(0))])
  var filter = Filter.field("id", :equals(:int(0)))
  for _ in 0..30_000 { filter = wrapping.around(filter, :field("n", :is_null)) }

  rows = [1, 2].map(version => history.layout(version).row([]))
  history.reader(2).select(rows, filter).size == 2
}

fn look_up(value: Value, codes: [Int]) -> Value? {
  :int(code) = value else return none
  :int(try codes.get(code))
}

// Each direction holds a table of 8 MB.
fn history_with_tables() -> History {
  codes = List.filled_by(1_000_000, code => 999_999 - code)
  recode = Conversion { forward: :exact(look_up(_, codes)), backward: :exact(look_up(_, codes)) }
  History(Map.of_pairs([("recode", recode)]))
}

fn layouts_after_a_table() -> Bool {
  var history = history_with_tables()
  history.record([:add("code", :required(:int32), :int(0))])
  history.record([:convert("code", :required(:int32), "recode")])
  for at in 0..100 { history.record([:add("field{at}", :optional(:text), :null)]) }

  history.latest().row([]).get("code") == :int(999_999)
}

// All that a program can keep which refers to a conversion.
type Holder = fields | conversions | histories | plans | readers | queries

fn many_holders_of_a_table(holder: Holder) -> Bool {
  var history = history_with_tables()
  history.record([:add("code", :required(:int32), :int(0))])
  history.record([:convert("code", :required(:int32), "recode")])

  // Half of these are read forward, and half backward.
  rows = List.filled_by(200, at => history.layout(1 + at % 2).row([("code", :int(0))]))
  recoded = Value.int(999_999)
  match holder {
    :fields => {
      for at in 0..200 {
        history.record([
          :add("code{at}", :required(:int32), :int(0)),
          :convert("code{at}", :required(:int32), "recode"),
        ])
      }

      history.latest().row([]).values.all((_, value) => value == recoded)
    }
    :conversions => {
      history.record(List.filled(200, Change.convert("code", :required(:int32), "recode")))
      history.latest().row([]).get("code") == recoded
    }
    :histories => List.filled(200, history).all(kept => kept.latest().version == 2)
    :plans => {
      plans = rows.map(row => (history.plan(row.version, 3 - row.version), row))
      plans.all(((plan, row)) => plan.read(row).get("code") == recoded)
    }
    :readers => {
      readers = rows.map(row => (history.reader(3 - row.version), row))
      readers.all(((reader, row)) => reader.read(row).get("code") == recoded)
    }
    :queries => {
      filter = Filter.field("code", :equals(recoded))
      queries = rows.map(row => (history.plan(row.version, 3 - row.version).translate(filter), row))
      queries.all(((query, row)) => query.matches(row))
    }
  }
}

// Each field is in a group of its own.
fn wide_history(width: Size) -> History {
  var history = History()
  history.record(List.filled_by(width, at => Change.add("g{at}.n", :optional(:int64), :int(0))))
  history
}

fn row_of_many_groups(history: History) -> Bool {
  row = history.latest().row([])
  stored = history.encode_row(row)
  List.filled(40, stored).all(source => history.decode_row(source) == row)
}

// The other inputs that can name every field of a layout.
type Naming = values | null_groups | empty_groups | allow_loss | filter

fn naming_every_field(history: History, naming: Naming) -> Bool {
  layout = history.latest()
  paths = layout.fields.map((_, field) => field.path)
  zeros = layout.row([])
  nulls = layout.row(paths.map(path => (path, Value.null)))
  for _ in 0..60 {
    is_right = match naming {
      :values => layout.row(paths.map(path => (path, Value.int(0)))) == zeros
      :null_groups => layout.decode_untagged(with_each_group(paths, "null")) == nulls
      :empty_groups => layout.decode_untagged(with_each_group(paths, `{}`)) == zeros
      :allow_loss => history.plan(1, 1, allow_loss: paths).read(nulls) == nulls
      :filter => {
        filter = Filter.all_of(paths.map(path => Filter.field(path, :is_null)))
        history.plan(1, 1).translate(filter).matches(nulls)
      }
    }

    if not is_right { return false }
  }

  true
}

fn with_each_group(paths: [Text], value: Str) -> Text {
  `{` + paths.map(path => "\"{path.cut('.').0}\":{value}").join(",") + `}`
}

fn passes<E: Copy + Shown>(title: Str, case: concurrent fn() -> Bool fails E) -> Bool {
  start = Clock.monotonic()
  is_right = tasks.isolated(limits, () => case()) catch problem {
    Console.print("FAILED {title}: {problem}")
    return false
  }

  verdict = if is_right { "ok" } else { "WRONG" }
  Console.print("{verdict} {title}: {(Clock.monotonic() - start).ms()} ms")
  is_right
}

fn main() -> u8 {
  var results = List<Bool>()
  results.push(passes("a filter built one test at a time", filter_built_one_test_at_a_time))
  for wrapping in Wrapping.all {
    results.push(passes("a deep filter, {wrapping}", () => deep_filter(wrapping)))
  }

  results.push(passes("layouts after a conversion with a table", layouts_after_a_table))
  for holder in Holder.all {
    results.push(passes("many {holder} with a table", () => many_holders_of_a_table(holder)))
  }

  wide = wide_history(15_000)
  results.push(passes("a row of many groups", () => row_of_many_groups(wide)))
  for naming in Naming.all {
    results.push(passes("every field in {naming}", () => naming_every_field(wide, naming)))
  }

  if results.has(false) { 1 } else { 0 }
}
