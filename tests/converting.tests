import oldrows { Change, History, RowError, Value }
import ./helpers/prices { conversions, price_history }

fn cents_of(price: Value, history: History = price_history()) -> Value {
  row = history.layout(1).row([("price", price)])
  history.plan(1, history.latest().version).read(row).values["cost.cents"]
}

test "conversions and casts are applied in the order that they were recorded" {
  expect cents_of(:text("12")) == :int(1200)
}

test "a row goes through only the conversions that came after it" {
  history = price_history()
  from = each(2, 3)
  row = history.layout(from).row([("price", :int(12))])
  expect history.plan(from, 4).read(row).get("cost.cents") == :int(1200)
}

test "conversions are undone in reverse, and a lossy one needs permission" {
  history = price_history()
  row = history.layout(4).row([("cost.cents", :int(1234))])
  expect history.plan(4, 3) fails :loses_precision(["price"])
  expect history.plan(4, 1, allow_loss: ["price"]).read(row).get("price") == :text("12")
}

test "both defaults are converted with their field" {
  history = price_history()
  expect history.plan(0, 4).read(history.layout(0).row([])).get("cost.cents") == :int(500)
  expect history.layout(4).row([]).get("cost.cents") == :int(900)
}

test "a default that was cleared stays cleared, until one is set" {
  var history = History(conversions())
  history.record([
    :add("n", :optional(:int16), each(Value.int(5), Value.null)),
    :clear_default("n"),
  ])
  history.record([
    each(Change.retype("n", :optional(:int32)), Change.convert("n", :optional(:int32), "cents")),
  ])

  expect history.latest().row([]) fails :missing_field("n")
  expect history.latest().decode_untagged(`{}`) fails RowError.missing_field("n")
  history.record([:set_default("n", :int(7))])
  expect history.latest().row([]).get("n") == :int(7)
}

test "a default that went through a lossy conversion needs permission, unless it's null" {
  default = each(Value.int(250), Value.null)
  var history = History(conversions())
  history.record([:add("n", :optional(:int64), default)])
  history.record([
    :convert("n", :optional(:int64), "dollars"),
    :convert("n", :optional(:int64), "cents"),
  ])
  if default is :null {
    expect history.plan(0, 2).sources["n"] == :constant(:null, true)
  } else {
    expect history.plan(0, 2) fails :loses_precision(["n"])
  }
}

test "a lossy conversion rounds the default for new rows without permission" {
  var history = History(conversions())
  history.record([:add("price", :required(:int64), :int(250))])
  history.record([:convert("price", :required(:int64), "dollars")])
  expect history.layout(2).row([]).get("price") == :int(2)
  expect history.plan(0, 2) fails :loses_precision(["price"])
  expect history.plan(0, 2, ["price"]).read(history.layout(0).row([])).get("price") == :int(2)
}

test "a conversion is given a null only when it has to replace it" {
  var history = price_history()
  expect cents_of(:null, history) == :null
  history.record([:convert("cost.cents", :required(:int64), "fill")])
  expect cents_of(:null, history) == :int(0) and cents_of(:text("3"), history) == :int(300)
}

test "the way back is given a null if the field used to be required" {
  var history = History(conversions())
  history.record([:add("n", :required(:text), :text("1"))])
  history.record([:convert("n", :optional(:int8), "parse")])
  expect history.plan(2, 1).read(history.latest().row([("n", :null)])).get("n") == :text("null")
}

test "a conversion with no way back blocks only the plans that have to undo it" {
  var history = price_history()
  history.record([:convert("cost.cents", :required(:int64), "fill")])
  history.record([:drop("cost")])
  expect history.plan(5, 1, allow_loss: ["price"]) fails :one_way("price", "fill")
  expect history.plan(6, 1).read(history.layout(6).row([])).get("price") == :text("5")
}

test "a row fails if a conversion gives nothing, or a value that doesn't fit" {
  expect cents_of(:text(each("free", "40000"))) fails :not_converted(
    "price",
    "parse",
    :optional(:int16),
  )
}

test "a conversion has to be known, and to convert the default" {
  var history = History(conversions())
  history.record([:add("n", :required(:text), :text(""))])
  expect history.record([:convert("n", :required(:int8), "pares")]) fails :unknown_conversion(
    "pares"
  )
  expect history.record([
    :convert("n", :required(:int8), "parse"),
  ]) fails :unconverted_first_default("n", :text(""), "parse")

  history.record([:add("m", :required(:text), :text("5")), :set_default("m", :text(""))])
  expect history.record([:convert("m", :required(:int8), "parse")]) fails :unconverted_default(
    "m",
    :text(""),
    "parse",
  )
}

test "a plan is refused if any one of its steps may lose precision" {
  narrow = Change.retype("n", :required(:int8))
  widen = Change.retype("n", :required(:float64))
  exact = Change.convert("n", :required(:int16), "cents")
  lossy = Change.convert("n", :required(:int16), "dollars")
  var history = History(conversions())
  history.record([:add("n", :required(:int16), :int(0))])
  history.record(each([narrow, exact, widen], [exact, exact, narrow], [exact, lossy, exact]))
  expect history.plan(1, 2) fails :loses_precision(["n"])
}

test "a default that was rounded stays inexact after an exact conversion" {
  var history = History(conversions())
  history.record([:add("n", :required(:float64), :float(2.5))])
  history.record([:retype("n", :required(:int8)), :convert("n", :required(:int16), "cents")])
  expect history.plan(0, 2) fails :loses_precision(["n"])
  expect history.plan(0, 2, allow_loss: ["n"]).sources["n"] == :constant(:int(200), false)
}
