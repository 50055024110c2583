// What the errors say, where the wrong words would send a user to the wrong place.

import oldrows { Change, History }
import ./helpers/checks { refusal_text }
import ./helpers/prices { conversions }

fn orders() -> History {
  var history = History(conversions())
  history.record([
    :add_list("order.items", :records),
    :add("order.items.product.code", :required(:text), :text("")),
    :add("qty", :required(:int32), :int(1000)),
  ])

  history.record([:set_default("qty", :int(1))])
  history
}

fn row_error(source: Str) -> Text {
  _ = orders().latest().decode_untagged(source) catch error { return "{error}" }
  "accepted"
}

test "a group that isn't an object is named by its full path" {
  expect row_error(`{"order":{"items":[{},{"product":5}]}}`)
    == "the row's order.items.product is a group, and has to be an object, in the item at position 1"
  expect row_error(each(`{"order":5}`, `{"order":[]}`))
    == "the row's order is a group, and has to be an object"
}

// Puts the value at this path of a row, and inside a list, in the item at position 2.
fn row_with(names: [Str], value: Str) -> Text {
  [name, ..] = names else return value
  inner = row_with(names[1..], value)
  member = if name == "items" and names.size > 1 { `[{},{},` + inner + "]" } else { inner }
  `{"` + name + `":` + member + `}`
}

test "whatever is wrong with a row's member, the error says where it is" {
  path = each("qty", "order", "order.items", "order.items.product", "order.items.product.code")
  value = each("true", "0.5", "[0.5]", if path.ends_with("code") { `{}` } else { `"a"` })
  error = row_error(row_with(path.split('.').list(), value))
  expect error.starts_with("the row's {path} ")
  expect error.ends_with("position 2") == path.starts_with("order.items.")
}

test "a change of type says when it's the first default that's in the way" {
  earlier: List<Change> = each([], [:clear_default("qty")])
  first = "the default that qty was added with, which older rows still read as"
  expect refusal_text(orders(), earlier + [:retype("qty", :required(:int8))])
    == "{first} 1000, doesn't fit int8"
  expect refusal_text(orders(), earlier + [:convert("qty", :required(:int16), "cents")])
    == "{first} 1000, has to be converted by the conversion cents"

  // After a conversion, it's in the new unit.
  in_cents = Change.convert("qty", :required(:int32), "cents")
  expect refusal_text(orders(), earlier + [in_cents, :retype("qty", :required(:int16))])
    == "{first} 100000, doesn't fit int16"
}

test "a change of type blames the present default only if the first one is fine" {
  expect refusal_text(orders(), [
    :set_default("qty", :int(70_000)),
    :retype("qty", :required(:int16)),
  ]) == "qty has the default 70000, which doesn't fit int16"
}

test "a clash with a list says so" {
  change = each(
    Change.rename("order.items.product", "order.items"),
    Change.add("order.items", :required(:text), :text("")),
  )

  expect refusal_text(orders(), [change]) == "order.items clashes with the list order.items"
}

test "a restore that clashes with a list says so, and works once the list is out of the way" {
  changes: List<Change> = [
    :add("g.x", :required(:text), :text("")),
    :drop("g.x"),
    :add_list("g", each(:records, oldrows.ItemType.values(:required(:text)))),
  ]

  expect refusal_text(orders(), changes + [:restore("g.x")]) == "g.x clashes with the list g"
  expect refusal_text(orders(), changes + [:rename("g", "h"), :restore("g.x")]) is none
}
