// The changes of type that need no conversion from the user: from one kind of number to another,
// and between required and optional.

import ./values { FieldType, Kind, Value, order }

internal fn can_cast(from: FieldType, to: FieldType) -> Bool {
  from.kind() == to.kind() or (is_number(from.kind()) and is_number(to.kind()))
}

fn is_number(kind: Kind) -> Bool {
  match kind {
    :int8 | :int16 | :int32 | :int64 | :float32 | :float64 => true
    :bool | :text => false
  }
}

// Whether every value of one type has an exact equal in the other.
internal fn is_widening(from: FieldType, to: FieldType) -> Bool {
  if from is :optional(_) and to is :required(_) { return false }
  from.kind() == to.kind() or is_narrower(from.kind(), to.kind())
}

// A float32 has 24 bits for its digits and a float64 has 53, so neither holds every integer of its
// own width.
table is_narrower(from: Kind, to: Kind) -> Bool {
  :int8    | :int16 or :int32 or :int64 or :float32 or :float64 => true
  :int16   | :int32 or :int64 or :float32 or :float64 => true
  :int32   | :int64 or :float64                       => true
  :float32 | :float64                                 => true
  _        | _                                        => false
}

// Returns the nearest value that the type holds, and the even one in a tie. A number that's out of
// range has no near value, so it gives none, as does a null for a required type.
internal fn cast(value: Value, to: FieldType) -> Value? {
  claim if result is some(made) { to.holds(made) }
  claim if to.holds(value) { identical(result, some(value)) }

  if to.holds(value) { return value }
  nearest: Value = match (value, to.kind()) {
    (:int(number), :float32) => :float(F64(F32(number)))
    (:int(number), :float64) => :float(F64(number))
    (:float(number), :float32) if F32(number).is_finite() => :float(F64(F32(number)))
    (:float(number), :int8 | :int16 | :int32 | :int64) =>
      :int(try number.round_half_even().to_int())
    else => return none
  }

  if to.holds(nearest) { nearest } else { none }
}

// Whether two values mean the same, as 3 and 3.0 do.
internal fn is_unchanged(before: Value, after: Value) -> Bool {
  match (before, after) {
    (:null, :null) => true
    (:float(a), :float(b)) if a.is_nan() => b.is_nan()
    else => order(before, after) == :same
  }
}

pub proof fn widening_loses_nothing(value: Value, from: FieldType, to: FieldType) {
  require from.holds(value), is_widening(from, to)

  claim cast(value, to) is not none

  // The prover can't show that a rounding is exact, as it is when a small integer becomes a float.
  spec becomes_a_float = value is :int(_) and to.kind() is :float32 | :float64

  claim becomes_a_float or identical(cast(value, to), some(value))
  tested claim cast(value, to) is some(widened) and is_unchanged(value, widened)
}
