// The values that a row holds, and the types that a field can have.

import json { Json }

pub type Value = null | bool(Bool) | int(Int) | float(F64) | text(Text)

// Every integer kind holds an :int, and both float kinds hold a :float.
pub type Kind = bool | int8 | int16 | int32 | int64 | float32 | float64 | text

// An optional field may also hold :null.
pub type FieldType = required(Kind) | optional(Kind)

internal type Order = less | same | greater

pub Value is Json
pub FieldType is Json

pub Value is Shown {
  fn text(self) -> Text {
    match self {
      :null => "null"
      :bool(flag) => "{flag}"
      :int(number) => "{number}"
      :float(number) => "{number}"
      :text(text) => "\"{text}\""
    }
  }
}

pub FieldType is Shown {
  fn text(self) -> Text {
    match self {
      :required(kind) => kind.name
      :optional(kind) => "optional {kind.name}"
    }
  }
}

pub fn FieldType.kind(self) -> Kind {
  match self {
    :required(kind) | :optional(kind) => kind
  }
}

// Whether a field of this type can hold the value just as it is.
pub fn FieldType.holds(self, value: Value) -> Bool {
  kind = @kind()
  match value {
    :null => self is :optional(_)
    :bool(_) => kind is :bool
    :int(number) => kind.holds_int(number)
    :float(number) => kind is :float64 or (kind is :float32 and is_float32(number))
    :text(_) => kind is :text
  }
}

fn Kind.holds_int(self, number: Int) -> Bool {
  match self {
    :int8 => i8.of(number) is not none
    :int16 => i16.of(number) is not none
    :int32 => i32.of(number) is not none
    :int64 => true
    :bool | :float32 | :float64 | :text => false
  }
}

fn is_float32(number: F64) -> Bool { number.is_nan() or F64(F32(number)) == number }

// Compares numbers by their exact values, whatever their kinds, and texts by their bytes. Returns
// none for a null, a NaN, or two values that have no order, such as a number and a text.
internal fn order(left: Value, right: Value) -> Order? {
  match (left, right) {
    (:bool(a), :bool(b)) => order_of(a < b, a == b)
    (:text(a), :text(b)) => order_of(a < b, a == b)
    (:int(a), :int(b)) => order_of(a < b, a == b)
    (:float(a), :float(b)) if not a.is_nan() and not b.is_nan() => order_of(a < b, a == b)
    (:int(a), :float(b)) if not b.is_nan() => order_mixed(a, b)
    (:float(a), :int(b)) if not a.is_nan() => flipped(order_mixed(b, a))
    else => none
  }
}

// The integer isn't turned into a float, since that would round a large one.
fn order_mixed(integer: Int, float: F64) -> Order {
  floor = float.floor()
  whole = floor.to_int() else return order_of(float > 0.0, false)
  if integer == whole { order_of(floor < float, true) } else { order_of(integer < whole, false) }
}

table order_of(is_less: Bool, is_same: Bool) -> Order {
  true  | _     => :less
  false | true  => :same
  false | false => :greater
}

table flipped(found: Order) -> Order {
  :less    => :greater
  :same    => :same
  :greater => :less
}
