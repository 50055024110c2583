import oldrows { NewItems, Row, Value }
import ./helpers/orders { first_orders, order_history }

fn with_list(path: Str, items: NewItems) -> Row { first_orders().latest().row([], [(path, items)]) }

test "a row is made with lists, and an item gets defaults for what it leaves out" {
  row = first_orders()
    .latest()
    .row(
      [("id", :int(1))],
      [
        ("tags", :values([:text("gift"), :text("rush")])),
        ("lines", :records([[("lines.sku", :text("A")), ("lines.qty", :int(2))], []])),
      ],
    )

  expect row.get("id") == :int(1) and row.values.size == 1
  expect (try row.items("tags")).map(tag => tag["tags"]) == [:text("gift"), :text("rush")]
  expect (try row.items("lines")).map(line => line["lines.qty"]) == [:int(2), :int(1)]
  expect row.items(each("id", "lines.qty", "parts")) is none
}

test "a list that's left out has no items" {
  row = first_orders().latest().row([])
  expect row.items(each("tags", "lines")) is some([])
}

test "a new item gets its layout's present default, and has to give a field that has none" {
  var history = order_history()
  history.record([:clear_default("order.items.tax")])
  given = NewItems.records([[("order.items.tax", :text("low"))], []])
  row = history.layout(2).row([], [("order.items", given)])
  expect row.lists["order.items"][1].get("order.items.tax") == :text("standard")
  expect history.layout(3).row([], [("order.items", given)]) fails :in_item(
    1,
    :missing_field("order.items.tax"),
  )
}

test "a bad item is refused, with its position" {
  qty = ("lines.qty", Value.int(2))
  expect with_list("tags", :values([:text("a"), :null])) fails :in_item(1, :wrong_type("tags", _))
  expect with_list("lines", :records([[], [], [("lines.qty", :int(40_000))]])) fails :in_item(
    2,
    :wrong_type("lines.qty", _),
  )
  expect with_list("lines", :records([[qty, qty]])) fails :in_item(0, :repeated_field("lines.qty"))

  path = each("qty", "id", "tags", "lines")
  expect with_list("lines", :records([[(path, :int(2))]])) fails :in_item(0, :unknown_field(path))
}

test "a list is given once, as a list, and with its own kind of item" {
  history = first_orders()
  layout = history.latest()
  path = each("tags", "lines", "lines.sku")
  expect layout.row([(path, :text("a"))]) fails :unknown_field(path)
  expect layout.row([], [("tags", :values([])), ("tags", :values([]))]) fails :repeated_field(
    "tags"
  )
  expect with_list("id", :values([])) fails :unknown_list("id")
  expect with_list("lines", :values([:int(1)])) fails :in_item(0, :unknown_field("lines"))
  expect with_list("tags", :records([[]])) fails :in_item(0, :missing_field("tags"))
}

test "a row that's built by hand needs just its layout's lists, and whole items" {
  history = first_orders()
  layout = history.latest()
  var row = layout.row([])
  expect layout.validate(Row { version: 1, values: row.values }) fails :missing_field("tags")
  row.lists["parts"] = []
  expect layout.validate(row) fails :unknown_list("parts")
  row.lists["lines"].push(Map())
  expect layout.validate(row) fails :in_item(0, :missing_field("lines.sku"))
}
