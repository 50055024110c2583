import oldrows { Condition, Filter, RowError, StoredFilter, Value }
import ./helpers/orders { order_history, rate_history, reused_orders, order_a, order_b, order_c }

// Selects among the three rows under layout 2, and returns their letters.
fn picked(filter: Filter) -> Text {
  history = order_history()
  rows = [order_a, order_b, order_c].map(stored => history.decode_row(stored))
  letters = history.reader(2).select(rows, filter).map(row => match row.values["id"] {
    :int(1) => "A"
    :int(2) => "B"
    else => "C"
  })

  letters.join("")
}

fn some_line(filter: Filter) -> Filter { :some_item("order.items", filter) }

fn every_line(filter: Filter) -> Filter { :every_item("order.items", filter) }

fn has(name: Str, value: Value) -> Filter { :field("order.items.{name}", :equals(value)) }

test "the tests inside one question all speak of the same item" {
  code = has("product.code", :text("B"))
  qty = Filter.field("order.items.qty", :at_least(:int(2)))
  expect picked(some_line(:all_of([code, qty]))) == "C"
  expect picked(:all_of([some_line(code), some_line(qty)])) == "AC"
}

expect picked(every_line(:field("order.items.price", :at_least(:int(500))))) == "AB"
expect picked(:item_count("order.items", :equals(:int(0)))) == "B"
expect picked(:item_count("tags", :above(:float(1.5)))) == "A"
expect picked(:item_count("tags", :is_null)) == ""
expect picked(:some_item("tags", :field("tags", :starts_with("ru")))) == "A"

test "an item that lacks a field is tested by its first default, if there's an item" {
  legacy = some_line(has("tax", :text("legacy")))
  expect picked(legacy) == "A" and picked(:negated(legacy)) == "BC"
  expect picked(every_line(has("tax", :text("standard")))) == "BC"
}

test "items are tried in order until the answer is settled" {
  history = order_history()
  plan = history.plan(2, 1, ["lines.qty", "lines.price"])
  two = Filter.field("lines.qty", :equals(:int(2)))
  error = RowError.does_not_fit("order.items.qty", :required(:int16))
  var row = history.decode_row(order_c)
  expect plan.translate(:some_item("lines", two)).matches(row)
  expect not plan.translate(:every_item("lines", :negated(two))).matches(row)
  expect plan.translate(:every_item("lines", two)).matches(row) fails :in_item(1, error)

  row.lists["order.items"].reverse()
  expect plan.translate(:some_item("lines", two)).matches(row) fails :in_item(0, error)
  expect plan.translate(:item_count("lines", :equals(:int(2)))).matches(row)
}

test "a damaged item fails a filter that's settled before it" {
  history = order_history()
  var row = history.decode_row(order_a)
  row.lists["tags"][1]["tags"] = :null
  query = history.plan(1, 2).translate(:some_item("tags", :all_of([])))
  expect query.matches(row) fails :in_item(1, :wrong_type("tags", _))
}

test "a translated filter has the old layout's names" {
  plan = order_history().plan(1, 2)
  expect plan.translate(some_line(has("product.code", :text("B")))).filter
    == :some_item("lines", :field("lines.sku", [], :equals(:text("B"))))
  expect plan.translate(:item_count("order.items", :above(:int(1)))).filter
    == :item_count("lines", :above(:int(1)))
}

test "a question that no item could settle is folded away" {
  plan = order_history().plan(1, 2)
  expect plan.translate(some_line(has("tax", :text("standard")))).filter == :constant(false)
  expect plan.translate(every_line(has("tax", :text("legacy")))).filter == :constant(true)
}

test "a test of a list that the old layout lacks is a constant" {
  plan = reused_orders().plan(each(1, 2), 4)
  expect plan.translate(some_line(has("qty", :int(1)))).filter == :constant(false)
  expect plan.translate(every_line(has("qty", :int(2)))).filter == :constant(true)

  count = each(0, 2)
  expect plan.translate(:item_count("order.items", :equals(:int(count)))).filter
    == :constant(count == 0)
}

test "a test in the wrong place is refused, even for a layout that lacks the list" {
  plan = order_history().plan(each(0, 1), 1)
  expect plan.translate(:field("lines.qty", :is_null)) fails :needs_item("lines.qty")
  expect plan.translate(:field("tags", :is_null)) fails :needs_item("tags")

  (path, inner) = each(
    ("id", Filter.field("id", :is_null)),
    ("tags", Filter.negated(:field("tags", :is_null))),
    ("tags", Filter.some_item("tags", :all_of([]))),
    ("lines", Filter.every_item("lines", :all_of([]))),
    ("lines", Filter.item_count("lines", :equals(:int(1)))),
  )

  expect plan.translate(:some_item("lines", inner)) fails :not_in_item(path)
  expect plan.translate(:every_item("lines", inner)) fails :not_in_item(path)
}

test "a test of a list has to name one, and suit its type" {
  plan = order_history().plan(each(0, 1), 1)
  path = each("id", "lines.qty", "order.items")
  expect plan.translate(:some_item(path, :all_of([]))) fails :no_such_list(path)
  expect plan.translate(:item_count(path, :is_null)) fails :no_such_list(path)
  expect plan.translate(:some_item("lines", :field("lines", :is_null))) fails :no_such_field(_)
  expect plan.translate(:some_item("tags", :field("tags", :above(:int(1))))) fails :unsuited(_, _)

  condition = each(Condition.equals(:text("1")), Condition.equals(:null))
  expect plan.translate(:item_count("tags", condition)) fails :unsuited("tags", :required(:int64))
}

test "a float32 in a list is found by the number that it shows" {
  history = rate_history()
  plan = history.plan(1, 2, ["rates"])
  row = history.layout(1).decode_untagged(`{"rates":[59.9,null,59.9]}`)
  shown = Filter.field("rates", :equals(:float(59.9)))
  expect plan.translate(:some_item("rates", shown)).matches(row)
  expect plan.translate(:some_item("rates", :field("rates", :is_null))).matches(row)
  expect not plan.translate(:every_item("rates", shown)).matches(row)
}
