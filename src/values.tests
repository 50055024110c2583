test "an integer kind holds just its range" {
  (kind, highest) = each((Kind.int8, 127), (Kind.int16, 32_767), (Kind.int32, 2_147_483_647))
  field_type = FieldType.required(kind)
  expect field_type.holds(:int(highest)) and field_type.holds(:int(-highest - 1))
  expect not field_type.holds(:int(highest + 1)) and not field_type.holds(:int(-highest - 2))
}

test "only an optional field holds a null" {
  kind = each(Kind.all)
  expect FieldType.optional(kind).holds(:null) and not FieldType.required(kind).holds(:null)
}

test "a float32 field holds only what needs no rounding" {
  field_type = FieldType.required(:float32)
  expect field_type.holds(:float(each(0.5, F64.infinity(), F64.nan())))
  expect not field_type.holds(:float(each(0.1, 1e300, 1e-300, 16_777_217.0)))
}

test "an integer and a float are compared exactly" {
  expect order(:int(3), :float(3.0)) == :same
  expect order(:int(0), :float(-0.0)) == :same
  expect order(:int(-3), :float(-2.5)) == :less
  expect order(:float(-2.5), :int(-2)) == :less
  expect order(:int((1 << 53) + 1), :float(9_007_199_254_740_992.0)) == :greater
  expect order(:int(Int.max_value()), :float(9_223_372_036_854_775_808.0)) == :less
  expect order(:int(Int.min_value()), :float(-9_223_372_036_854_775_808.0)) == :same
  expect order(:int(Int.min_value()), :float(-F64.infinity())) == :greater
}

test "any two numbers compare as their places on a ladder do" {
  rungs: List<List<Value>> = [
    [:float(-F64.infinity())],
    [:float(-1e19)],
    [:int(Int.min_value()), :float(-9_223_372_036_854_775_808.0)],
    [:int(-3), :float(-3.0)],
    [:float(-2.5)],
    [:int(0), :float(0.0), :float(-0.0)],
    [:float(1e-300)],
    [:int(1 << 53), :float(9_007_199_254_740_992.0)],
    [:int((1 << 53) + 1)],
    [:int(Int.max_value())],
    [:float(9_223_372_036_854_775_808.0)],
    [:float(F64.infinity())],
  ]

  low = each(0..rungs.size)
  high = each(low..rungs.size)
  for a in rungs[low] {
    for b in rungs[high] {
      expect order(a, b) == if low == high { Order.same } else { Order.less }
      expect order(b, a) == if low == high { Order.same } else { Order.greater }
    }
  }
}

test "a null or a NaN has no order" (other: Value) {
  odd = each(Value.null, Value.float(F64.nan()))
  expect order(odd, other) is none and order(other, odd) is none
}

expect order(:text("10"), :int(10)) is none
expect order(:text("Z"), :text("a")) == :less
expect order(:bool(true), :bool(false)) == :greater
