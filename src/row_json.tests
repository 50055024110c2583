// The two fields of "home" aren't next to each other.
fn people() -> History {
  var history = History()
  history.record([
    :add("home.city", :optional(:text), :text("Rome")),
    :add("age", :required(:int8), :int(0)),
    :add("home.spot.north", :optional(:float32), :float(0.0)),
  ])

  history.record([:set_default("age", :int(18))])
  history
}

fn decoded(source: Str) -> Row { people().layout(1).decode_untagged(source) }

test "a row is written with its tag, and with one object for each group" {
  stored = `{"layout":1,"row":{"home":{"city":"Oslo","spot":{"north":59.9}},"age":41}}`
  row = people().decode_row(stored)
  expect row.version == 1 and row.get("home.spot.north") == :float(F64(F32(59.9)))
  expect people().encode_row(row) == stored
}

test "any value reads back as it was written" (
  name: Text,
  flag: Bool,
  integer: Int,
  single: F32,
  double: F64,
  text: Text,
) {
  (kind, value) = each(
    (Kind.bool, Value.bool(flag)),
    (Kind.int64, Value.int(integer)),
    (Kind.float32, Value.float(single)),
    (Kind.float64, Value.float(double)),
    (Kind.text, Value.text(text)),
    (Kind.text, Value.null),
  )

  path = "a{name.replace(".", ".b")}"
  var history = History()
  history.record([:add(path, :optional(kind), :null)])
  row = history.latest().row([(path, value)])
  back = history.latest().decode_untagged(history.latest().encode_untagged(row))
  if value is :float(number) and number.is_nan() {
    expect back.get(path) is some(:float(found)) and found.is_nan()
  } else {
    expect back == row
  }
}

test "a field that a stored row leaves out gets the default of the row's own layout" {
  expect people().decode_row(`{"layout":1,"row":{"home":{}}}`).get("age") == :int(0)
  expect people().decode_row(`{"layout":2,"row":{}}`).get("age") == :int(18)
}

test "other programs' spellings are accepted where they have one meaning" {
  expect decoded(`{"age":41.0}`).get("age") == :int(41)
  expect decoded(`{"home.spot.north":3}`).get("home.spot.north") == :float(3.0)
  expect decoded(`{"home":null}`) == decoded(`{"home":{"city":null,"spot":{"north":null}}}`)
}

test "nothing in a stored row is silently dropped or rounded to fit" {
  age = each("41.5", "300", `"41"`, `{}`, "[]", "null", "true")
  expect decoded(`{"age":` + age + "}") fails RowError.wrong_type("age", _)
  expect decoded(`{"home":{"spot":{"north":1e39}}}`) fails RowError.wrong_type("home.spot.north", _)
  expect decoded(`{"home":{"zip":null}}`) fails RowError.unknown_field("home.zip")
  expect decoded(`{"home":{"city":"a"},"home.city":"b"}`) fails RowError.repeated_field("home.city")
  expect decoded(`{"home":3}`) fails RowError.not_a_group("home")
  expect decoded(each(`{"age":1,"age":2}`, "[]", "")) fails json.Error { .. }
}

test "a large integer has to be spelled as one" {
  var history = History()
  history.record([:add("n", :required(:int64), :int(0))])
  number = each((1 << 53) + 1, (1 << 53) + 2, 1 << 60)
  start = `{"n":` + "{number}"
  expect history.latest().decode_untagged(start + "}").get("n") == :int(number)
  expect history.latest().decode_untagged(start + ".0}") fails RowError.wrong_type("n", _)
}

test "an integer has no other spelling than one zero after its point, or quotes if it's large" {
  var history = History()
  history.record([:add("n", :required(:int64), :int(0))])
  layout = history.latest()
  expect layout.decode_untagged(`{"n":999999999999999.0}`).get("n") == :int(999_999_999_999_999)
  expect layout.decode_untagged(`{"n":"9007199254740992"}`).get("n") == :int(1 << 53)
  number = each("1000000000000000.0", "41.000", "1e2", "41.00000000000000001")
  expect layout.decode_untagged(`{"n":` + number + "}") fails RowError.wrong_type("n", _)
}

expect people().decode_row(`{"_id":7,"layout":1,"row":{}}`) == decoded(`{}`)
expect decoded(`{"home.spot.north":16777217}`) == decoded(`{"home.spot.north":16777216}`)
expect decoded(`{"home.city":"\ud800"}`) == decoded(`{"home.city":"\ufffd"}`)

test "a zero keeps its sign" {
  var history = History()
  history.record([:add("n", :required(each(:float32, :float64)), :float(-0.0))])
  back = history.decode_row(history.encode_row(history.latest().row([])))
  expect back.get("n") is some(:float(zero)) and zero.bits() == 1 << 63
}

test "a name that only starts like a field's isn't its group" {
  var history = people()
  history.record([:add("homepage", :optional(:text), :text("none yet"))])
  expect history.latest().decode_untagged(`{"home":null}`).get("homepage") == :text("none yet")
  expect decoded(each(`{"ho":null}`, `{"ho":{}}`)) fails RowError.unknown_field("ho")
}

test "a row that doesn't fit its layout isn't written" {
  history = people()
  var row = history.layout(1).row([])
  expect history.layout(2).encode_untagged(row) fails :wrong_layout(2, 1)
  row.values["nickname"] = :text("Al")
  expect history.encode_row(row) fails RowError.unknown_field("nickname")
}

test "a stored row needs a tag that the history knows" {
  expect people().decode_row(`{"layout":3,"row":{}}`) fails UnknownLayout { version: 3 }
  expect people().decode_row(each(`{"row":{}}`, `{"layout":1}`)) fails json.Error { .. }
}

test "a field reads back however deeply it's nested" {
  var history = History()
  path = "a" + ".b".repeat(each(max_levels - 1, max_levels, 3 * max_levels))
  history.record([
    :add(path, :required(:int8), :int(0)),
    :add(path + "c", :required(:int8), :int(0)),
  ])
  row = history.latest().row([(path, :int(1)), (path + "c", :int(2))])
  expect history.decode_row(history.encode_row(row)) == row
}

test "a list reads back however deeply it or its fields are nested" {
  var history = History()
  group = "a" + ".b".repeat(each(0, max_levels - 5, max_levels - 4, max_levels - 3, max_levels))
  field = group + ".lines.c" + ".d".repeat(each(0, 1, max_levels))
  history.record([
    :add(group + ".id", :required(:int8), :int(1)),
    :add_list(group + ".tags", :values(:required(:int8))),
    :add_list(group + ".lines", :records),
    :add(field, :required(:int8), :int(0)),
  ])

  row = history.latest().row(
    [],
    [(group + ".tags", :values([:int(2)])), (group + ".lines", :records([[(field, :int(3))]]))],
  )
  expect history.decode_row(history.encode_row(row)) == row
}
