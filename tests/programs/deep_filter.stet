// Runs filters of as many levels as NOTES.md says that the stack holds.

import oldrows { Filter, History }

type Wrapping = negated | all_of | any_of

fn Wrapping.deepened(self, take filter: Filter) -> Filter {
  for _ in 0..100_000 {
    filter = match self {
      :negated => :negated(filter)
      :all_of => :all_of([filter])
      :any_of => :any_of([filter])
    }
  }

  filter
}

fn main() {
  var history = History()
  history.record([
    :add("price", :required(:float32), :float(F32(59.9))),
    :add_list("rates", :values(:required(:float32))),
  ])

  rows = [history.latest().decode_untagged(`{"rates":[59.9]}`)]
  for wrapping in Wrapping.all {
    rate = Filter.field("rates", :equals(:float(59.9)))
    filters = [
      wrapping.deepened(:field("price", :equals(:float(59.9)))),
      wrapping.deepened(:every_item("rates", rate)),
      :some_item("rates", wrapping.deepened(rate)),
    ]

    for filter in filters {
      if history.reader(1).select(rows, filter) != rows { panic("the row was missed") }
    }
  }
}
