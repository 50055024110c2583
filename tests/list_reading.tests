import oldrows { History, PlanError, RowError }
import ./helpers/checks { shown }
import ./helpers/orders {
  first_orders, order_history, rate_history, reused_orders, order_a, order_b, order_c,
}
import ./helpers/prices { conversions }

const losses: List<Text> = ["lines.qty", "lines.price"]

test "each item reads as a row would, before and after the history is saved" {
  history = each(order_history(), History.decode(order_history().encode(), conversions()))
  expect shown(history, order_a, 2)
    == `{"id":1,"tags":["gift","rush"],"order":{"items":[`
      + `{"product":{"code":"A"},"qty":2,"price":500,"tax":"legacy"},`
      + `{"product":{"code":"B"},"qty":1,"price":3000,"tax":"legacy"}]}}`
  expect shown(history, order_b, 2) == `{"id":2,"tags":[],"order":{"items":[]}}`
  expect shown(history, order_c, 2).count(`"tax":"standard"`) == 2
}

test "a loss is allowed by the path of an item's field, and not by its list's" {
  history = order_history()
  expect history.plan(2, 1) fails PlanError.loses_precision(["lines.qty", "lines.price"])
  expect history.plan(2, 1, ["lines.qty"]) fails PlanError.loses_precision(["lines.price"])
  expect history.plan(2, 1, ["lines.price"]) fails PlanError.loses_precision(["lines.qty"])
  expect history.plan(2, 1, ["lines"]) fails PlanError.unknown_allowance("lines")
  expect history.plan(2, 1, losses + ["lines"]) fails PlanError.unknown_allowance("lines")
}

test "one bad value fails the row, and the error gives its path and position" {
  history = order_history()
  plan = history.plan(2, 1, losses)
  var row = history.decode_row(order_c)
  error = RowError.in_item(1, :does_not_fit("order.items.qty", :required(:int16)))
  expect plan.read(row) fails error
  expect "{error}" == "the row's order.items.qty can't be read as int16, in the item at position 1"

  row.lists["order.items"].truncate(1)
  expect history.layout(1).encode_untagged(plan.read(row))
    == `{"id":3,"tags":[],"lines":[{"sku":"B","qty":2,"price":2}]}`
}

test "a field that reuses a name in a list inherits no data" {
  history = reused_orders()
  reading = history.reader(3).read(history.decode_row(each(order_a, order_c)))
  expect reading.lists["order.items"].map(item => item["order.items.qty"]) == [:int(9), :int(9)]
}

test "a list that reuses a name shares no items with the dropped one" {
  history = reused_orders()
  expect history.reader(4).read(history.decode_row(each(order_a, order_c))).lists["order.items"]
    == []
  expect shown(history, `{"layout":4,"row":{"order":{"items":[{}]}}}`, 3)
    == `{"id":0,"tags":[],"order":{"items":[]}}`
}

test "a list with no fields keeps its number of items" {
  var history = first_orders()
  history.record([:drop("lines.sku"), :drop("lines.qty"), :drop("lines.price")])
  expect shown(history, order_a, 2) == `{"id":1,"tags":["gift","rush"],"lines":[{},{}]}`
  expect shown(history, `{"layout":2,"row":{"lines":[{}]}}`, 1)
    == `{"id":0,"tags":[],"lines":[{"sku":"","qty":1,"price":0}]}`
}

test "a rounded first default needs permission only if the row's layout has the list" {
  var history = first_orders()
  history.record([:add("lines.weight", :required(:float64), :float(0.5))])
  history.record([:retype("lines.weight", :required(:int8))])
  expect history.plan(1, 3) fails PlanError.loses_precision(["lines.weight"])
  expect history.plan(0, 3).sources[each("tags", "lines.weight")] == :no_items
  expect shown(history, `{"layout":0,"row":{}}`, 3) == `{"id":0,"tags":[],"lines":[]}`
}

test "a plain list is retyped or converted a value at a time" {
  history = rate_history()
  expect history.plan(1, 2) fails PlanError.loses_precision(["rates"])

  stored = `{"layout":1,"row":{"rates":[59.9,null,59.9],"codes":["7","12"]}}`
  expect shown(history, stored, 2, ["rates"]) == `{"rates":[59.9,null,59.9],"codes":[7,12]}`
  expect shown(history, `{"layout":2,"row":{"codes":[7]}}`, 1) == `{"rates":[],"codes":["7"]}`

  bad = `{"layout":1,"row":{"codes":["7","x"]}}`
  expect shown(history, bad, 2, ["rates"]) fails RowError.in_item(1, :not_converted("codes", _, _))
}

test "a null in a plain list is treated as one in a field is" {
  var history = History(conversions())
  history.record([:add_list("n", :values(:optional(:int8)))])
  stored = `{"layout":1,"row":{"n":[5,null]}}`
  var retyped = copy history
  retyped.record([:retype("n", :required(:int8))])
  expect retyped.plan(1, 2) fails PlanError.loses_precision(["n"])
  expect shown(retyped, stored, 2, ["n"]) fails RowError.in_item(1, :does_not_fit("n", _))

  history.record([:convert("n", :required(:int8), "fill")])
  expect shown(history, stored, 2) == `{"n":[5,0]}`
  expect history.plan(2, 1) fails PlanError.one_way("n", "fill")
}

test "two lists that swap names take their items with them" {
  var history = first_orders()
  history.record([:rename("tags", "spare"), :rename("lines", "tags"), :rename("spare", "lines")])
  expect shown(history, order_a, 2)
    == `{"id":1,"lines":["gift","rush"],`
      + `"tags":[{"sku":"A","qty":2,"price":5},{"sku":"B","qty":1,"price":30}]}`
}
