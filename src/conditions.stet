import ./casts { can_cast }
import ./values { FieldType, Kind, Value, order }

// A test of one value. Numbers are compared exactly, whatever their kinds, and texts by their
// bytes. A null meets only :is_null, and a NaN meets nothing. In a filter on a float32 field, each
// float is first rounded to a float32, unless that would make it zero or an infinity.
pub type Condition =
  | is_null
  | equals(Value)
  | one_of(List<Value>)
  | below(Value)
  | at_most(Value)
  | at_least(Value)
  | above(Value)
  | starts_with(Text)

pub fn Condition.accepts(self, value: Value) -> Bool {
  // The laws about filters use this function too, so they can't show that it's right.
  claim if value is :null { result == (self is :is_null) }
  claim if value is :int(number) {
    match self {
      :is_null => not result
      :equals(:int(other)) => result == (number == other)
      :below(:int(limit)) => result == (number < limit)
      :at_most(:int(limit)) => result == (number <= limit)
      :at_least(:int(limit)) => result == (number >= limit)
      :above(:int(limit)) => result == (number > limit)
      else => true
    }
  }

  claim if value is :text(_) | :bool(_) {
    match self {
      :is_null => not result
      :equals(other) => result == (value == other)
      :one_of(others) => result == any other in others { value == other }
      else => true
    }
  }

  match self {
    :is_null => value is :null
    :equals(other) => order(value, other) == :same
    :one_of(others) => others.any(other => order(value, other) == :same)
    :below(limit) => order(value, limit) == :less
    :at_most(limit) => order(value, limit) is some(:less | :same)
    :at_least(limit) => order(value, limit) is some(:greater | :same)
    :above(limit) => order(value, limit) == :greater
    :starts_with(prefix) => value is :text(text) and text.starts_with(prefix)
  }
}

// What the condition means for a float32 field. A value that shows as 59.9 there isn't quite that
// number, so 59.9 has to be rounded as the value was.
internal fn Condition.for_float32(self) -> Condition {
  // Most laws about filters use this too. `a_float_is_found_by_the_numbers_for_it` checks it.
  claim (result is :is_null) == (self is :is_null)

  match self {
    :is_null | :starts_with(_) => self
    :equals(other) => :equals(rounded_to_float32(other))
    :one_of(others) => :one_of(others.map(rounded_to_float32))
    :below(limit) => :below(rounded_to_float32(limit))
    :at_most(limit) => :at_most(rounded_to_float32(limit))
    :at_least(limit) => :at_least(rounded_to_float32(limit))
    :above(limit) => :above(rounded_to_float32(limit))
  }
}

// Unlike a cast, this leaves an integer alone, and doesn't take a tiny number for zero.
fn rounded_to_float32(value: Value) -> Value {
  :float(number) = value else return value
  nearest = F64(F32(number))
  if nearest != 0.0 and nearest.is_finite() { :float(nearest) } else { value }
}

// Comparing a number with a text, or anything with a null, would silently pick no rows.
internal fn Condition.suits(self, field_type: FieldType) -> Bool {
  match self {
    :is_null => true
    :equals(other) | :below(other) | :at_most(other) | :at_least(other) | :above(other) =>
      is_comparable(other, field_type)
    :one_of(others) => others.all(other => is_comparable(other, field_type))
    :starts_with(_) => field_type.kind() is :text
  }
}

fn is_comparable(value: Value, field_type: FieldType) -> Bool {
  kind: Kind = match value {
    :null => return false
    :bool(_) => :bool
    :int(_) => :int64
    :float(_) => :float64
    :text(_) => :text
  }

  can_cast(:required(kind), field_type)
}
