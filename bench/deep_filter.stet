// Runs a filter of as many levels as NOTES.md says that the stack holds.

import oldrows { Filter, History }

fn main() {
  var history = History()
  history.record([:add("price", :required(:float32), :float(F32(59.9)))])
  var filter = Filter.field("price", :equals(:float(59.9)))
  for _ in 0..400_000 { filter = :negated(filter) }

  rows = [history.latest().row([])]
  if history.reader(1).select(rows, filter) != rows { panic("the row was missed") }
}
