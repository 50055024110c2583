// For each kind, these include a value that no narrower kind holds.
const extremes: List<Value> = [
  :null,
  :bool(true),
  :text("a"),
  :int(127),
  :int(32_767),
  :int(2_147_483_647),
  :int(Int.max_value()),
  :float(0.5),
  :float(0.1),
]

fn survives(value: Value, to: FieldType) -> Bool {
  cast(value, to) is some(made) and is_unchanged(value, made)
}

test "a change of type is a widening exactly if no value is harmed" {
  from_kind = each(Kind.all)
  to_kind = each(Kind.all)
  from = each(FieldType.required(from_kind), FieldType.optional(from_kind))
  to = each(FieldType.required(to_kind), FieldType.optional(to_kind))
  expect is_widening(from, to)
    == extremes.all(value => not from.holds(value) or survives(value, to))
}

test "a small integer comes back from a float" (short: i16, long: i32) {
  (number, kind) = each((Int(short), Kind.float32), (Int(long), Kind.float64))
  float = cast(:int(number), :required(kind)) else panic("any integer has a near float")
  expect is_unchanged(:int(number), float)
  expect cast(float, :required(:int64)) == :int(number)
}

test "narrowing rounds to the nearest value, and to the even one in a tie" {
  expect cast(:float(2.5), :required(:int8)) == :int(2)
  expect cast(:float(-3.5), :required(:int8)) == :int(-4)
  expect cast(:float(2.6), :required(:int8)) == :int(3)
  expect cast(:int(16_777_217), :required(:float32)) == :float(16_777_216.0)
  expect cast(:float(0.1), :required(:float32)) == :float(0.10000000149011612)

  // This would round down if it went by way of a float64.
  above_a_tie = (1 << 60) + (1 << 36) + 1
  expect cast(:int(above_a_tie), :required(:float32)) == :float(F64((1 << 60) + (1 << 37)))
}

test "a value that's out of range is never wrapped or clamped" {
  expect cast(:int(128), :required(:int8)) is none
  expect cast(:float(127.5), :required(:int8)) is none
  expect cast(:float(each(1e19, F64.nan(), F64.infinity())), :optional(:int64)) is none
  expect cast(:float(1e300), :required(:float32)) is none
  expect cast(:null, :required(:text)) is none
}
