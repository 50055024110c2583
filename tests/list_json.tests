import oldrows { Row, RowError }
import ./helpers/orders { order_history, order_a, order_b, order_c }

fn decoded(version: Int, source: Str) -> Row {
  order_history().layout(version).decode_untagged(source)
}

fn rewritten(stored: Str) -> Text {
  history = order_history()
  row = history.decode_row(stored)
  expect history.decode_row(history.encode_row(row)) == row
  history.layout(row.version).encode_untagged(row)
}

test "a list is an array, and a record is an object with its layout's defaults" {
  expect rewritten(order_a)
    == `{"id":1,"tags":["gift","rush"],`
      + `"lines":[{"sku":"A","qty":2,"price":5},{"sku":"B","qty":1,"price":30}]}`
  expect rewritten(order_b) == `{"id":2,"tags":[],"lines":[]}`
  expect rewritten(order_c)
    == `{"id":3,"tags":[],"order":{"items":[`
      + `{"product":{"code":"B"},"qty":2,"price":250,"tax":"standard"},`
      + `{"product":{"code":""},"qty":40000,"price":0,"tax":"standard"}]}}`
}

test "a list that's null, or in a null group, has no items" {
  source = each(`{}`, `{"order":null}`, `{"order":{}}`, `{"order":{"items":null}}`)
  expect decoded(2, source).items("order.items") is some([])
}

test "dotted names work for a list, and inside its items" {
  expect decoded(2, `{"order.items":[{"product.code":"A"}]}`)
    == decoded(2, `{"order":{"items":[{"product":{"code":"A"}}]}}`)
  expect decoded(
    2,
    each(`{"order":null,"order.items":[]}`, `{"order":{"items":[]},"order.items":[]}`),
  ) fails RowError.repeated_field("order.items")
}

test "a list of the wrong shape is refused" {
  expect decoded(1, `{"tags":"gift"}`) fails RowError.not_a_list("tags")
  expect decoded(1, `{"lines":{"sku":"A"}}`) fails RowError.not_a_list("lines")
  expect decoded(1, `{"lines.sku":"A"}`) fails RowError.unknown_field("lines.sku")
  expect decoded(2, `{"order.items.product":{}}`) fails RowError.unknown_field(
    "order.items.product"
  )
}

test "an item of the wrong shape is refused, with its position" {
  expect decoded(1, `{"tags":[null]}`) fails RowError.in_item(0, :wrong_type("tags", _))
  expect decoded(1, `{"tags":["a",["b"]]}`) fails RowError.in_item(1, :wrong_type("tags", _))
  expect decoded(1, `{"lines":[null]}`) fails RowError.in_item(0, :not_a_record("lines"))
  expect decoded(1, `{"lines":[{},[]]}`) fails RowError.in_item(1, :not_a_record("lines"))
  expect decoded(1, `{"lines":[{"color":"red"}]}`) fails RowError.in_item(
    0,
    :unknown_field("lines.color"),
  )
  expect decoded(1, `{"lines":[{},{"qty":"2"}]}`) fails RowError.in_item(
    1,
    :wrong_type("lines.qty", _),
  )
}

test "a group in an item is read as one in a row is" {
  start = `{"order":{"items":[{},{"product":`
  expect decoded(2, start + "null}]}}") fails RowError.in_item(
    1,
    :wrong_type("order.items.product.code", _),
  )
  expect decoded(2, start + "3}]}}") fails RowError.in_item(1, :not_a_group("order.items.product"))
}

fn error_text(source: Str) -> Text {
  _ = decoded(2, source) catch error { return "{error}" }
  "accepted"
}

test "a group that isn't an object is named by its full path" {
  expect error_text(`{"order":{"items":[{},{"product":5}]}}`)
    == "the row's order.items.product is a group, and has to be an object, in the item at position 1"
  expect error_text(each(`{"order":5}`, `{"order":[]}`))
    == "the row's order is a group, and has to be an object"
}

// Puts the value at this path of a row, and inside a list, in the item at position 2.
fn row_with(names: [Str], value: Str) -> Text {
  [name, ..] = names else return value
  inner = row_with(names[1..], value)
  member = if name == "items" and names.size > 1 { `[{},{},` + inner + "]" } else { inner }
  `{"` + name + `":` + member + `}`
}

test "whatever is wrong with a row's member, the error says where it is" {
  path = each("id", "order", "order.items", "order.items.product", "order.items.product.code")
  value = each("true", "0.5", "[0.5]", if path.ends_with("code") { `{}` } else { `"a"` })
  error = error_text(row_with(path.split('.').list(), value))
  expect error.starts_with("the row's {path} ")
  expect error.ends_with("position 2") == path.starts_with("order.items.")
}
