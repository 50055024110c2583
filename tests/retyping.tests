import oldrows { Change, FieldType, History, Value }
import ./helpers/checks { refusal_text }
import ./helpers/prices { conversions }

// Layout 1 adds "n" with the first type, and each later layout gives it the next.
fn retyped(types: [FieldType], default: Value = :int(0)) -> History {
  var history = History()
  history.record([:add("n", types[0], default)])
  for field_type in types[1..] { history.record([:retype("n", field_type)]) }
  history
}

fn read(history: History, value: Value, from: Int, to: Int, allow_loss: [Text] = []) -> Value {
  history.plan(from, to, allow_loss).read(history.layout(from).row([("n", value)])).values["n"]
}

test "widening needs no permission, and the way back does" {
  history = retyped([:required(:int8), :required(:int32), :required(:float64)])
  expect read(history, :int(-7), 1, 2) == :int(-7)
  expect read(history, :int(-7), 1, 3) == :float(-7.0)
  expect history.plan(each(2, 3), 1) fails :loses_precision(["n"])
  expect read(history, :float(6.7), 3, 1, allow_loss: ["n"]) == :int(7)
}

test "an int64 may lose precision as a float64" {
  history = retyped([:required(:int64), :required(:float64)])
  expect history.plan(1, 2) fails :loses_precision(["n"])
}

test "permission to round isn't permission to make a value up" {
  history = retyped([:optional(:int64), :required(:int8)])
  value = each(Value.int(300), Value.null)
  expect read(history, value, 1, 2, allow_loss: ["n"]) fails :does_not_fit("n", :required(:int8))
}

test "the types in between don't matter, since no row was rewritten" {
  widened = retyped([:required(:int32), :optional(:int64), :required(:int32)])
  expect read(widened, :int(70_000), 1, 3) == :int(70_000)

  narrowed = retyped([:required(:float64), :required(:int8), :required(:float64)], :float(0.5))
  expect read(narrowed, :float(1000.25), 1, 3) == :float(1000.25)
  expect narrowed.plan(0, 3).read(narrowed.layout(0).row([])).get("n") == :float(0.5)
}

test "rows from before a field was added lose precision only if its default does" {
  types = [FieldType.required(:float64), FieldType.required(:int8)]
  expect retyped(types, :float(2.0)).plan(0, 2).sources["n"] == :constant(:int(2), true)
  expect retyped(types, :float(2.5)).plan(0, 2) fails :loses_precision(["n"])
}

test "permission is for one field, by its path in the layout to read under" {
  var history = History()
  history.record([:add("a", :required(:int64), :int(0)), :add("b", :required(:int64), :int(0))])
  history.record([
    :retype("a", :required(:int8)),
    :retype("b", :required(:int8)),
    :rename("b", "c"),
  ])
  expect history.plan(1, 2) fails :loses_precision(["a", "c"])
  expect history.plan(1, 2, allow_loss: ["a"]) fails :loses_precision(["c"])
  expect history.plan(1, 2, allow_loss: ["a", "b"]) fails :unknown_allowance("b")
  expect history.plan(1, 2, allow_loss: ["a", "c"]).sources.size == 2
}

test "a new type has to suit the field and both of its defaults" {
  var history = retyped([:required(:int64)], :int(300))
  expect history.record([:retype("n", :required(:text))]) fails :needs_conversion("n", _, _)
  history.record([:set_default("n", :int(70_000))])
  expect history.record([:retype("n", :required(:int16))]) fails :unfit_default(_, :int(70_000), _)
  history.record([:set_default("n", :int(1))])
  expect history.record([:retype("n", :required(:int8))]) fails :unfit_first_default(
    _,
    :int(300),
    _,
  )
  history.record([:retype("n", :required(:float32))])
  expect history.latest().row([]).get("n") == :float(1.0)
}

// The first default of "qty" is 1000, and its present one is 1.
fn with_two_defaults() -> History {
  var history = History(conversions())
  history.record([:add("qty", :required(:int32), :int(1000))])
  history.record([:set_default("qty", :int(1))])
  history
}

test "a change of type says when it's the first default that's in the way" {
  history = with_two_defaults()
  earlier: List<Change> = each([], [:clear_default("qty")])
  first = "the default that qty was added with, which older rows still read as"
  expect refusal_text(history, earlier + [:retype("qty", :required(:int8))])
    == "{first} 1000, doesn't fit int8"
  expect refusal_text(history, earlier + [:convert("qty", :required(:int16), "cents")])
    == "{first} 1000, has to be converted by the conversion cents"

  // After a conversion, it's in the new unit.
  in_cents = Change.convert("qty", :required(:int32), "cents")
  expect refusal_text(history, earlier + [in_cents, :retype("qty", :required(:int16))])
    == "{first} 100000, doesn't fit int16"
}

test "a change of type blames the present default only if the first one is fine" {
  history = with_two_defaults()
  expect refusal_text(history, [
    :set_default("qty", :int(70_000)),
    :retype("qty", :required(:int16)),
  ]) == "qty has the default 70000, which doesn't fit int16"
}

test "a default of NaN isn't mistaken for a loss" {
  history = retyped([:required(:float64), :required(:float32)], :float(F64.nan()))
  expect history.plan(0, 2).sources["n"].is_exact()
}

test "a filter tests a narrowed value as it would be read" {
  history = retyped([:required(:float64), :required(:int8)], :float(0.0))
  query = history.plan(1, 2, allow_loss: ["n"]).translate(:field("n", :above(:float(2.75))))
  expect query.matches(history.layout(1).row([("n", :float(2.6))]))
  expect not query.matches(history.layout(1).row([("n", :float(2.5))]))
}

test "a search for nulls doesn't pass over one in a field that's now required" {
  history = retyped([:optional(:int8), :required(:int8)])
  rows = [history.layout(1).row([("n", :null)])]
  reader = history.reader(2, allow_loss: ["n"])
  expect reader.select(rows, :field("n", :is_null)) fails :does_not_fit("n", :required(:int8))
}

test "a filter doesn't pass over an integer that no longer fits" {
  history = retyped([:required(each(:int16, :int32, :int64)), :required(:int8)])
  query = history.plan(1, 2, allow_loss: ["n"]).translate(:field("n", :below(:int(0))))
  expect query.matches(history.layout(1).row([("n", :int(300))])) fails :does_not_fit("n", _)
}
