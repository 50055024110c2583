import oldrows { Filter, History, Row, RowError, UnknownLayout }
import ./helpers/checks { shown }
import ./helpers/prices { price_history }

fn mixed_rows(history: History) -> List<Row> {
  [
    history.layout(1).row([("price", :text("12"))]),
    history.layout(4).row([("cost.cents", :int(650))]),
    history.layout(0).row([]),
    history.layout(2).row([("price", :int(7))]),
    history.layout(1).row([("price", :text("3"))]),
  ]
}

test "a reader takes each row by its own tag" {
  history = price_history()
  reader = history.reader(4)
  cents = mixed_rows(history).map(row => reader.read(row).values["cost.cents"])
  expect cents == [:int(1200), :int(650), :int(500), :int(700), :int(300)]
}

test "one filter picks from rows of several layouts, and keeps their order" {
  history = price_history()
  picked = history.reader(4).select(mixed_rows(history), :field("cost.cents", :above(:int(600))))
  expect picked.map(row => row.values["cost.cents"]) == [:int(1200), :int(650), :int(700)]
}

test "a reader refuses just the rows whose plan would lose precision" {
  history = price_history()
  rows = mixed_rows(history)
  expect history.reader(3).read(rows[0]).get("price") == :int(12)
  expect history.reader(3).read(rows[1]) fails :loses_precision(["price"])
  expect history.reader(3).select(rows, :field("price", :is_null)) fails :loses_precision(["price"])
  expect history.reader(3, allow_loss: ["price"]).read(rows[1]).get("price") == :int(6)
}

test "a row that's stored under an older layout loses its newer fields, with no permission" {
  var history = History()
  history.record([:add("name", :required(:text), :text(""))])
  history.record([:add("email", :required(:text), :text("none"))])
  expect shown(history, `{"layout":2,"row":{"name":"Ann","email":"a@b"}}`, 1) == `{"name":"Ann"}`
  expect shown(history, `{"layout":1,"row":{"name":"Ann"}}`, 2) == `{"name":"Ann","email":"none"}`
}

test "a misspelled path is refused before any row comes" {
  history = price_history()
  expect history.reader(3, allow_loss: ["prize"]) fails :unknown_allowance("prize")
  expect history.reader(3).select([], :field("prize", :is_null)) fails :no_such_field("prize")
}

test "a row from a layout that hasn't been recorded is refused" {
  version = each(-1, 5)
  expect price_history().reader(4).read(Row { version, values: Map() }) fails UnknownLayout {
    version,
  }
}

test "a reader knows only the layouts that were recorded before it was made" {
  var history = price_history()
  reader = history.reader(4)
  history.record([])
  expect reader.read(history.latest().row([])) fails UnknownLayout { version: 5 }
}

test "a selection fails at the first row that can't be tested" {
  history = price_history()
  reader = history.reader(4)
  filter = Filter.field("cost.cents", each(:is_null, :above(:int(600))))
  good = history.layout(1).row([("price", :text("12"))])
  unparsed = history.layout(1).row([("price", :text("free"))])
  damaged = Row { version: 2, values: Map() }
  unknown = Row { version: 5, values: Map() }
  expect reader.select([good, unparsed, damaged], filter) fails :not_converted("price", "parse", _)
  expect reader.select([good, damaged, unknown], filter) fails :missing_field("price")
  expect reader.select([good, unknown, unparsed], filter) fails UnknownLayout { version: 5 }
}

test "a row that can't be read fails a selection only if it's picked" {
  var history = History()
  history.record([:add("id", :required(:int8), :int(0)), :add("n", :required(:int64), :int(0))])
  history.record([:retype("n", :required(:int8))])
  reader = history.reader(2, allow_loss: ["n"])
  small = history.layout(1).row([("id", :int(1))])
  large = history.layout(1).row([("id", :int(2)), ("n", :int(300))])
  expect reader.select([small, large], :field("id", :equals(:int(1)))) == [reader.read(small)]
  expect reader.select([small, large], :field("id", :equals(:int(2)))) fails :does_not_fit("n", _)
}
