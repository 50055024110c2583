import oldrows { Condition, FieldType, Filter, History, Kind, Value }

// The positions of the values that a filter picks. It's the same in a row and in a list's item.
fn picked(
  field_type: FieldType,
  stored: [Value],
  condition: Condition,
  is_negated: Bool = false,
) -> List<Int> {
  var history = History()
  history.record([:add("n", field_type, :null), :add_list("ns", :values(field_type))])
  plan = history.plan(1, 1)
  on_row = plan.translate(wrapped(:field("n", condition), is_negated))
  on_item = plan.translate(:some_item("ns", wrapped(:field("ns", condition), is_negated)))
  var found = List<Int>()
  for at, value in stored {
    row = history.latest().row([("n", value)], [("ns", :values([value]))])
    expect on_item.matches(row) == on_row.matches(row)
    if on_row.matches(row) { found.push(at) }
  }

  found
}

fn wrapped(filter: Filter, is_negated: Bool) -> Filter {
  if is_negated { :negated(filter) } else { filter }
}

// A short list and a long one have to give the same answers.
fn one_of(values: [Value]) -> Condition {
  :one_of(values + List.filled_by(each(0, 1000), at => Value.int(100 + at)))
}

test "an integer is one of some floats only if it's exactly one" {
  stored: List<Value> = [:int(2), :int(9_007_199_254_740_993), :null]
  condition = one_of([:float(2.0), :float(2.0), :float(9_007_199_254_740_992.0)])
  expect picked(:optional(:int64), stored, condition) == [0]
  expect picked(:optional(:int64), stored, condition, is_negated: true) == [1, 2]
}

test "a zero of either sign is found, and a NaN never is" {
  stored: List<Value> = [:float(-0.0), :float(F64.nan()), :float(3.0)]
  condition = one_of([:int(0), :int(3), :float(F64.nan())])
  expect picked(:optional(:float64), stored, condition) == [0, 2]
}

test "a float32 is found by the number that it shows" {
  expect picked(:optional(:float32), [:float(F32(59.9))], one_of([:float(59.9), :int(7)])) == [0]
}

test "a number of items is one of some numbers of either kind" {
  var history = History()
  history.record([:add_list("tags", :values(:required(:text))), :add("n", :optional(:int8), :null)])
  plan = history.plan(1, 1)
  row = history.latest().decode_untagged(`{"tags":["a","b"],"n":null}`)
  with_two = one_of([:float(2.0), :int(5), :float(1.5)])
  expect plan.translate(:item_count("tags", with_two)).matches(row)
  expect not plan.translate(:item_count("tags", one_of([:int(5), :float(2.5)]))).matches(row)
}

test "a null isn't one of no values, and can't be among the values" {
  small = FieldType.optional(:int8)
  expect picked(small, [:null], :one_of([])).is_empty()
  expect picked(small, [:null], :one_of([]), is_negated: true) == [0]
  expect picked(small, [:null], :one_of([:int(0), :null])) fails oldrows.FilterError.unsuited(
    "n",
    small,
  )
}

// Random numbers are seldom equal, so each comes with its neighbors of the other kinds.
fn numbers_near(integer: Int, float: F64) -> List<Value> {
  floats = [float, -float, float.floor(), F64(integer), F64(F32(float)), F64(F32(integer))]
  floats.map(number => Value.float(number))
    + floats.filter_map(number => Value.int(try number.to_int()))
    + [:int(integer)]
}

const edges: List<Value> = [
  :int(Int.min_value()),
  :int(Int.max_value()),
  :int(0),
  :int((1 << 53) + 1),
  :float(-0.0),
  :float(0.0),
  :float(9_223_372_036_854_775_808.0),
  :float(-9_223_372_036_854_775_808.0),
  :float(1e-60),
  :float(0.5),
  :float(F64.infinity()),
  :float(-F64.infinity()),
  :float(F64.nan()),
]

test "being one of some values is being equal to one of them" (
  integer: Int,
  float: F64,
  text: Text,
  picks: [u8],
) {
  kind = each(Kind.all)
  pool: List<Value> = match kind {
    :bool => [:bool(false), :bool(true)]
    :text => [text, text + " ", text.upper_ascii(), ""].map(each => Value.text(each))
    else => numbers_near(integer, float) + edges
  }

  field_type = FieldType.optional(kind)
  stored = pool.filter(value => field_type.holds(value)) + [:null]
  values = picks.first_items(8).map(pick => pool[Int(pick) % pool.size])
  equal = values.flat_map(value => picked(field_type, stored, :equals(value)))
  expect Set.of(picked(field_type, stored, :one_of(values))) == Set.of(equal)
}
