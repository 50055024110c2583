// Finds a value among many without comparing it with each.

import ./values { Value, order }

// Two values have the same key exactly if they're equal, as 3 and 3.0 are.
type ValueKey = bool(Bool) | whole(Int) | other_float(bits: u64) | text(Text)

// A Set has room for no more than this.
internal const max_size = (1 << 32) - 1

internal type ValueSet { keys: Set<ValueKey> }

internal fn ValueSet.new(values: [Value]) -> ValueSet {
  require values.size <= max_size

  claim result.is_of(values)

  var keys = Set<ValueKey>()
  for value in values {
    if key_of(value) is some(key) { keys.put(key) }
  }

  prove every a: Value {
    every b in values {
      (key_of(a) is not none and key_of(a) == key_of(b)) == (order(a, b) == :same)
    }
  } by {
    keys_are_equal_as_values_are(a, b)
  }

  ValueSet { keys }
}

internal fn ValueSet.has(self, value: Value) -> Bool { @keys.has(key_of(value) else return false) }

// A null or a NaN has no key, since it equals nothing.
fn key_of(value: Value) -> ValueKey? {
  match value {
    :null => none
    :bool(flag) => :bool(flag)
    :int(number) => :whole(number)
    :float(number) if number.is_nan() => none
    :float(number) => if number.floor() == number and number.floor().to_int() is some(whole) {
      :whole(whole)
    } else {
      :other_float(number.bits())
    }
    :text(text) => :text(text)
  }
}

internal spec fn ValueSet.is_of(self, values: [Value]) -> Bool {
  every value: Value {
    @has(value) == any other in values { order(value, other) == :same }
  }
}

proof fn keys_are_equal_as_values_are(a: Value, b: Value) {
  claim (key_of(a) is not none and key_of(a) == key_of(b)) == (order(a, b) == :same)

  if a is :float(x) and b is :float(y) {
    whole_floats_convert_back(x)
    whole_floats_convert_back(y)
    prove if x == y {
      x.floor().to_int() == y.floor().to_int() and x.floor() == y.floor()
    }

    prove if x == y and x != 0.0 { x.bits() == y.bits() }
  }
}

proof fn whole_floats_convert_back(number: F64) {
  claim if number.floor().to_int() is some(whole) { F64(whole) == number.floor() }
}
