// Times a large store of rows, and a long history of a wide record.

import oldrows { Change, Filter, History, Value }

const row_count = 1_000_000

// Layout 1 has all the fields, and each later one nests and widens one of them.
fn history_of(field_count: Int) -> History {
  var history = History()
  history.record(
    List.filled_by(field_count, at => Change.add("field{at}", :required(:int32), :int(0)))
  )
  for at in 0..field_count {
    history.record([
      :retype("field{at}", :required(:int64)),
      :rename("field{at}", "group{at % 3}.field{at}"),
    ])
  }

  history
}

fn timed<T: Owned, E>(title: Str, work: fn() -> T fails E) -> T fails E {
  start = Clock.monotonic()
  answer = work()
  Console.print("{title}: {(Clock.monotonic() - start).ms()} ms")
  answer
}

fn time_rows() {
  history = history_of(10)
  reader = history.reader(history.latest().version)
  rows = timed(
    "make a million rows of 10 fields",
    () => List.filled_by(row_count, at => history.layout(1).row([("field0", Value.int(at))])),
  )
  read = timed(
    "read them",
    () => rows.count(row => reader.read(row).get("group0.field0") == row.get("field0")),
  )
  filter = Filter.field("group0.field0", :below(:int(1000)))
  picked = timed("select a thousand", () => reader.select(rows, filter))
  decoded = timed(
    "encode and decode them",
    () => rows.count(row => history.decode_row(history.encode_row(row)) == row),
  )
  if read != row_count or picked.size != 1000 or decoded != row_count { panic("a row was misread") }
}

fn main() {
  time_rows()
  history = timed("record 1,000 layouts of 1,000 fields", () => history_of(1000))
  _ = timed("plan from each of them", () => history.reader(history.latest().version))
}
