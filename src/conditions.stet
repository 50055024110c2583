import ./casts { can_cast }
import ./values { FieldType, Kind, Value, order }

// A test of one value. Numbers are compared exactly, whatever their kinds, and texts by their
// bytes. A null meets only :is_null, and a NaN meets nothing.
pub type Condition =
  | is_null
  | equals(Value)
  | one_of(List<Value>)
  | below(Value)
  | at_most(Value)
  | at_least(Value)
  | above(Value)
  | starts_with(Text)

pub fn Condition.accepts(self, value: Value) -> Bool {
  // The laws about filters use this function too, so they can't show that it's right.
  claim if value is :null { result == (self is :is_null) }
  claim if value is :int(number) {
    match self {
      :is_null => not result
      :equals(:int(other)) => result == (number == other)
      :below(:int(limit)) => result == (number < limit)
      :at_most(:int(limit)) => result == (number <= limit)
      :at_least(:int(limit)) => result == (number >= limit)
      :above(:int(limit)) => result == (number > limit)
      else => true
    }
  }

  claim if value is :text(_) | :bool(_) {
    match self {
      :is_null => not result
      :equals(other) => result == (value == other)
      :one_of(others) => result == any other in others { value == other }
      else => true
    }
  }

  match self {
    :is_null => value is :null
    :equals(other) => order(value, other) == :same
    :one_of(others) => others.any(other => order(value, other) == :same)
    :below(limit) => order(value, limit) == :less
    :at_most(limit) => order(value, limit) is some(:less | :same)
    :at_least(limit) => order(value, limit) is some(:greater | :same)
    :above(limit) => order(value, limit) == :greater
    :starts_with(prefix) => value is :text(text) and text.starts_with(prefix)
  }
}

// Comparing a number with a text, or anything with a null, would silently pick no rows.
internal fn Condition.suits(self, field_type: FieldType) -> Bool {
  match self {
    :is_null => true
    :equals(other) | :below(other) | :at_most(other) | :at_least(other) | :above(other) =>
      is_comparable(other, field_type)
    :one_of(others) => others.all(other => is_comparable(other, field_type))
    :starts_with(_) => field_type.kind() is :text
  }
}

fn is_comparable(value: Value, field_type: FieldType) -> Bool {
  kind: Kind = match value {
    :null => return false
    :bool(_) => :bool
    :int(_) => :int64
    :float(_) => :float64
    :text(_) => :text
  }

  can_cast(:required(kind), field_type)
}
