// Filters on a float32 field, whose values are seldom just the numbers that people write for them.

import oldrows { Condition, FieldType, Filter, History, Kind, Row, Value }

fn price_of_type(field_type: FieldType, default: Value) -> History {
  var history = History()
  history.record([:add("price", field_type, default)])
  history
}

fn prices() -> History { price_of_type(:required(:float32), :float(0.0)) }

fn priced(history: History, version: Int, price: Str) -> Row {
  history.decode_row(`{"layout":` + "{version}" + `,"row":{"price":` + price + `}}`)
}

// Whether a row that holds the value meets the condition, under its own layout.
fn meets(field_type: FieldType, value: Value, condition: Condition) -> Bool {
  history = price_of_type(field_type, value)
  history.plan(1, 1).translate(:field("price", condition)).matches(history.latest().row([]))
}

test "a float32 is picked by the price that it was read from" {
  history = prices()
  reader = history.reader(1)
  (text, number) = each(("59.9", 59.9), ("19.99", 19.99))
  rows = [priced(history, 1, text)]
  price = Value.float(number)
  for condition in [Condition.equals(price), :at_most(price), :at_least(price)] {
    expect reader.select(rows, :field("price", condition)) == rows
  }

  for condition in [Condition.below(price), :above(price)] {
    expect reader.select(rows, :field("price", condition)).is_empty()
  }
}

test "a list of prices and a negation pick float32s as they were written" {
  history = prices()
  reader = history.reader(1)
  rows = [priced(history, 1, "59.9"), priced(history, 1, "19.99")]
  expect reader.select(rows, :field("price", :one_of([:float(19.99), :float(59.9)]))) == rows
  expect reader.select(rows, :negated(:field("price", :equals(:float(59.9))))) == [rows[1]]
}

test "no price from 0.01 to 99.99 is missed" {
  history = prices()
  reader = history.reader(1)
  texts = List.filled_by(9999, at => "{(at + 1) / 100}.{((at + 1) % 100).zero_pad(2)}")
  rows = texts.map(text => priced(history, 1, text))
  for at, row in rows {
    own = Filter.field("price", :equals(:float(F64(at + 1) / 100.0)))
    expect reader.select([row], own) == [row]
  }

  expect reader.select(rows, :field("price", :at_most(:float(59.9)))).size == 5990
  expect reader.select(rows, :field("price", :below(:float(59.9)))).size == 5989
}

// The price is a float64 in layout 1, and a float32 in layout 2.
fn narrowed_prices() -> History {
  var history = price_of_type(:required(:float64), :float(0.0))
  history.record([:retype("price", :required(:float32))])
  history
}

test "a float64 that's read as a float32 is compared with the rounded number" {
  history = narrowed_prices()
  query = history.plan(1, 2, ["price"]).translate(:field("price", :equals(:float(59.9))))
  expect query.matches(priced(history, 1, "59.9"))
  expect query.filter is :field("price", _, condition)
    and condition == :equals(:float(59.900001525878906))
  expect history.plan(1, 2) fails :loses_precision(["price"])
}

test "a float32 that's read as a float64 is compared exactly" {
  history = narrowed_prices()
  row = priced(history, 2, "59.9")
  short = Filter.field("price", :equals(:float(59.9)))
  long = Filter.field("price", :equals(:float(59.900001525878906)))
  expect history.plan(2, 1).read(row).get("price") == :float(59.900001525878906)
  expect not history.plan(2, 1).translate(short).matches(row)
  expect history.plan(2, 1).translate(long).matches(row)
  expect history.plan(2, 2).translate(each(short, long)).matches(row)
}

test "a float32's default is compared with the rounded number" {
  var history = prices()
  history.record([:add("rate", :required(:float32), :float(F32(0.1)))])
  plan = history.plan(1, 2)
  expect plan.translate(:field("rate", :equals(:float(0.1)))).filter == :constant(true)
  expect plan.translate(:field("rate", :above(:float(0.1)))).filter == :constant(false)
}

test "a number isn't rounded to zero or to an infinity" {
  single = each(FieldType.required(:float32), FieldType.optional(:float32))
  expect meets(single, :float(0.0), :below(:float(1e-60)))
  expect not meets(single, :float(0.0), :equals(:float(1e-60)))
  expect meets(single, :float(F64.infinity()), :above(:float(1e300)))
  expect not meets(single, :float(F64.infinity()), :equals(:float(1e300)))
  expect meets(single, :float(F32.max_value()), :equals(:float(3.4028235e38)))
}

test "an integer isn't rounded, and nor is a float for an integer field" {
  expect meets(:required(:float32), :float(16_777_216.0), :equals(:float(16_777_217.0)))
  expect not meets(:required(:float32), :float(16_777_216.0), :equals(:int(16_777_217)))
  number = each(Value.float(16_777_217.0), Value.int(16_777_217))
  expect not meets(:required(:int32), :int(16_777_216), :equals(number))
}
