// Filters on a float field, whose values are seldom just the numbers that people write for them.

import json
import oldrows { Condition, FieldType, Filter, History, Row, Value }

fn price_of_type(field_type: FieldType, default: Value) -> History {
  var history = History()
  history.record([:add("price", field_type, default)])
  history
}

fn prices() -> History { price_of_type(:required(:float32), :float(0.0)) }

fn priced(history: History, version: Int, price: Str) -> Row {
  history.decode_row(`{"layout":` + "{version}" + `,"row":{"price":` + price + `}}`)
}

// Whether a row that holds the value meets the condition, under its own layout.
fn meets(field_type: FieldType, value: Value, condition: Condition) -> Bool {
  history = price_of_type(field_type, value)
  history.plan(1, 1).translate(:field("price", condition)).matches(history.latest().row([]))
}

test "a float32 is picked by the price that it was read from" {
  history = prices()
  reader = history.reader(1)
  (text, number) = each(("59.9", 59.9), ("19.99", 19.99))
  rows = [priced(history, 1, text)]
  price = Value.float(number)
  for condition in [Condition.equals(price), :at_most(price), :at_least(price)] {
    expect reader.select(rows, :field("price", condition)) == rows
  }

  for condition in [Condition.below(price), :above(price)] {
    expect reader.select(rows, :field("price", condition)).is_empty()
  }
}

test "a filter's float is rounded for a float32 field, if the caller hasn't done it" {
  history = price_of_type(:required(:float32), :float(F32(59.9)))
  rows = [history.latest().row([])]
  expect history.reader(1).select(rows, :field("price", :equals(:float(59.9)))) == rows
  expect history.reader(1).select(rows, :field("price", :equals(:float(F32(59.9))))) == rows
}

test "a list of prices and a negation pick float32s as they were written" {
  history = prices()
  reader = history.reader(1)
  rows = [priced(history, 1, "59.9"), priced(history, 1, "19.99")]
  expect reader.select(rows, :field("price", :one_of([:float(19.99), :float(59.9)]))) == rows
  expect reader.select(rows, :negated(:field("price", :equals(:float(59.9))))) == [rows[1]]
}

test "no price from 0.01 to 99.99 is missed" {
  history = prices()
  reader = history.reader(1)
  texts = List.filled_by(9999, at => "{(at + 1) / 100}.{((at + 1) % 100).zero_pad(2)}")
  rows = texts.map(text => priced(history, 1, text))
  for at, row in rows {
    own = Filter.field("price", :equals(:float(F64(at + 1) / 100.0)))
    expect reader.select([row], own) == [row]
  }

  expect reader.select(rows, :field("price", :at_most(:float(59.9)))).size == 5990
  expect reader.select(rows, :field("price", :below(:float(59.9)))).size == 5989
}

// The price is a float64 in layout 1, and a float32 in layout 2.
fn narrowed_prices() -> History {
  var history = price_of_type(:required(:float64), :float(0.0))
  history.record([:retype("price", :required(:float32))])
  history
}

test "a float64 that's read as a float32 is compared with the rounded number" {
  history = narrowed_prices()
  query = history.plan(1, 2, ["price"]).translate(:field("price", :equals(:float(59.9))))
  expect query.matches(priced(history, 1, "59.9"))
  expect query.filter is :field("price", _, condition)
    and condition == :equals(:float(59.900001525878906))
  expect history.plan(1, 2) fails :loses_precision(["price"])
}

test "a float32 that's read as a float64 is compared exactly" {
  history = narrowed_prices()
  row = priced(history, 2, "59.9")
  short = Filter.field("price", :equals(:float(59.9)))
  long = Filter.field("price", :equals(:float(59.900001525878906)))
  expect history.plan(2, 1).read(row).get("price") == :float(59.900001525878906)
  expect not history.plan(2, 1).translate(short).matches(row)
  expect history.plan(2, 1).translate(long).matches(row)
  expect history.plan(2, 2).translate(each(short, long)).matches(row)
}

test "a float32's default is compared with the rounded number" {
  var history = prices()
  history.record([:add("rate", :required(:float32), :float(F32(0.1)))])
  plan = history.plan(1, 2)
  expect plan.translate(:field("rate", :equals(:float(0.1)))).filter == :constant(true)
  expect plan.translate(:field("rate", :above(:float(0.1)))).filter == :constant(false)
}

test "a number isn't rounded to zero or to an infinity" {
  single = each(FieldType.required(:float32), FieldType.optional(:float32))
  expect meets(single, :float(0.0), :below(:float(1e-60)))
  expect not meets(single, :float(0.0), :equals(:float(1e-60)))
  expect meets(single, :float(F64.infinity()), :above(:float(1e300)))
  expect not meets(single, :float(F64.infinity()), :equals(:float(1e300)))
  expect meets(single, :float(F32.max_value()), :equals(:float(3.4028235e38)))
}

test "an integer isn't rounded, and nor is a float for an integer field" {
  expect meets(:required(:float32), :float(16_777_216.0), :equals(:float(16_777_217.0)))
  expect not meets(:required(:float32), :float(16_777_216.0), :equals(:int(16_777_217)))
  number = each(Value.float(16_777_217.0), Value.int(16_777_217))
  expect not meets(:required(:int32), :int(16_777_216), :equals(number))
}

// Where a row's value is, beside the number in a condition.
type Side = under | level | over | nowhere

fn expect_side(held: F32, number: F64, side: Side) {
  limit = Value.float(number)
  answers: List<(Condition, Bool)> = [
    (:below(limit), side is :under),
    (:at_most(limit), side is :under | :level),
    (:equals(limit), side is :level),
    (:one_of([:float(F64.nan()), limit]), side is :level),
    (:at_least(limit), side is :level | :over),
    (:above(limit), side is :over),
  ]

  for single in [FieldType.required(:float32), :optional(:float32)] {
    for (condition, answer) in answers {
      expect meets(single, :float(held), condition) == answer
      expect not meets(:optional(:float32), :null, condition)
    }
  }
}

// The number is read as another program would read it, as a float64 and with no layout.
fn expect_found_as_shown(held: F32) {
  layout = price_of_type(:required(:float32), :float(held)).latest()
  shown = json.parse(layout.encode_untagged(layout.row([]))).at("price").decode<F64>()
  expect_side(held, shown, if held.is_nan() { :nowhere } else { :level })
}

test "any float32 is found by the number that its JSON shows" (drawn: F32, bits: u32) {
  expect_found_as_shown(each(drawn, F32.from_bits(bits)))
}

test "so are the float32s at the edges" {
  held = each(
    F32(0.0),
    F32.from_bits(1),
    F32.smallest_normal(),
    // By way of a float64, 7.038531e-26 rounds to the second of these, though it's nearer the
    // first.
    F32.from_bits(0x15ae_43fd),
    F32.from_bits(0x15ae_43fe),
    F32.max_value(),
    F32.infinity(),
    F32.nan(),
  )

  expect_found_as_shown(each(held, -held))
}

// These bits are those of a float32 that's above zero, and below the largest.
type InnerBits = u32 where 1 <= it < 0x7f7f_ffff

test "a number between two float32s stands for the nearer, or the even one in a tie" (
  bits: InnerBits,
  is_negative: Bool,
) {
  (small, large) = (F32.from_bits(bits), F32.from_bits(bits + 1))
  (low, high) = if is_negative { (-large, -small) } else { (small, large) }
  middle = (F64(low) + F64(high)) / 2.0
  (number, is_low) = each(
    (F64(low).nextafter(middle), true),
    (middle.nextafter(low), true),
    (middle, low.bits() % 2 == 0),
    (middle.nextafter(high), false),
    (F64(high).nextafter(middle), false),
  )

  expect_side(low, number, if is_low { :level } else { :under })
  expect_side(high, number, if is_low { :over } else { :level })
}

// Each tie here would go to the zero or the infinity.
test "a number is compared as it's given from just where it would become zero or an infinity" {
  (sign, inside, outside) =
    each((F32(1.0), Side.under, Side.over), (F32(-1.0), Side.over, Side.under))
  least = sign * F32.from_bits(1)
  low_tie = F64(least) / 2.0
  expect_side(0.0, low_tie, inside)
  expect_side(least, low_tie, outside)
  expect_side(least, low_tie.nextafter(least), :level)

  most = sign * F32.max_value()
  high_tie = F64(most) + F64(sign) * F64(2.0).powi(103)
  expect_side(most, high_tie.nextafter(most), :level)
  expect_side(most, high_tie, inside)
  expect_side(sign * F32.infinity(), high_tie, outside)
}

test "a NaN fails every comparison, on either side of it" (held: F32, number: F64) {
  expect_side(held, F64.nan(), :nowhere)
  expect_side(F32.nan(), number, :nowhere)
}

test "a large float32 looks whole in JSON, but only a float stands for it" {
  history = prices()
  row = priced(history, 1, "123456792")
  expect history.latest().encode_untagged(row) == `{"price":123456790}`
  expect history.reader(1).select([row], :field("price", :equals(:float(123_456_790.0)))) == [row]
  expect history.reader(1).select([row], :field("price", :equals(:int(123_456_790)))).is_empty()
}

test "a large float64 is found by the float that its JSON shows, or by its exact integer" {
  (double, held) = (FieldType.required(:float64), Value.float(F64(1 << 60)))
  layout = price_of_type(double, held).latest()
  expect layout.encode_untagged(layout.row([])) == `{"price":1152921504606847000}`
  expect not meets(double, held, :equals(:int(1_152_921_504_606_847_000)))
  expect meets(double, held, :equals(:float(1_152_921_504_606_847_000.0)))
  expect meets(double, held, :equals(:int(1_152_921_504_606_846_976)))
}
