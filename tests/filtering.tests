import oldrows { Condition, Filter, History, Value }
import ./helpers/prices { price_history }

fn matches(history: History, filter: Filter, price: Value) -> Bool {
  query = history.plan(1, history.latest().version).translate(filter)
  query.matches(history.layout(1).row([("price", price)]))
}

test "a filter on a renamed field is given its old name" {
  var history = price_history()
  history.record([:rename("cost", "paid")])
  query = history.plan(4, 5).translate(:field("paid.cents", :is_null))
  expect query.filter == :field("cost.cents", [], :is_null)
}

test "a converted field is compared in its new type and unit" {
  dear = Filter.field("cost.cents", :above(:int(950)))
  expect matches(price_history(), dear, :text("10"))
  expect not matches(price_history(), dear, :text("9"))
}

test "a null fails a comparison, and so passes its negation" {
  dear = Filter.field("cost.cents", :above(:int(950)))
  expect not matches(price_history(), dear, :null)
  expect matches(price_history(), :negated(dear), :null)
}

test "a filter on a reused name is settled by the new field's first default" {
  var history = price_history()
  history.record([:drop("cost"), :add("price", :optional(:text), :text("new"))])
  history.record([:set_default("price", :text("7"))])
  expect not matches(history, :field("price", :equals(:text("7"))), :text("7"))
  expect matches(history, :field("price", :equals(:text("new"))), :text("7"))
}

test "what's the same for every row of a layout is folded away" {
  var history = price_history()
  history.record([:add("is_paid", :required(:bool), :bool(false))])
  plan = history.plan(4, 5)
  paid = Filter.field("is_paid", :equals(:bool(true)))
  free = Filter.field("cost.cents", :is_null)
  expect plan.translate(:all_of([free, paid])).filter == :constant(false)
  expect plan.translate(:any_of([free, :negated(paid)])).filter == :constant(true)
  expect plan.translate(:any_of([free, paid])).filter
    == :any_of([:field("cost.cents", [], :is_null)])
  expect plan.translate(:all_of([])).filter == :constant(true)
  expect plan.translate(:any_of([])).filter == :constant(false)
}

test "a filter has to make sense in the layout that rows are read under" {
  plan = price_history().plan(each(0, 1), 4)
  expect plan.translate(:field("price", :is_null)) fails :no_such_field("price")

  condition = each(
    Condition.equals(:text("5")),
    Condition.equals(:null),
    Condition.one_of([:int(1), :bool(true)]),
    Condition.starts_with("5"),
  )

  expect plan.translate(:field("cost.cents", condition)) fails :unsuited(
    "cost.cents",
    :optional(:int64),
  )
}

test "a row of another layout, or one that can't be converted, isn't just passed over" {
  history = price_history()
  query = history.plan(1, 4).translate(:field("cost.cents", :above(:int(0))))
  expect query.matches(history.layout(2).row([])) fails :wrong_layout(1, 2)
  expect query.matches(history.layout(1).row([("price", :text("free"))])) fails :not_converted(
    "price",
    "parse",
    _,
  )
}

// REFERENCE.md tells a store's own query to do the same.
test "a field that's left out has the default in the query's layout, and a null doesn't" {
  var history = History()
  history.record([:add("city", :optional(:text), :text("Bergen"))])
  history.record([:set_default("city", :text("Oslo"))])
  history.record([:set_default("city", :text("Rome"))])
  stored = [`{}`, `{"city":null}`, `{"city":"Oslo"}`, `{"city":"Rome"}`]
  rows = stored.map(source => history.layout(2).decode_untagged(source))
  in_oslo = Filter.field("city", :equals(:text("Oslo")))
  query = history.plan(2, 3).translate(in_oslo)
  expect query.layout.id_of("city") is some(id) and query.layout.fields[id].default == :text("Oslo")
  expect rows.map(row => query.matches(row)) == [true, false, true, false]
  opposite = history.plan(2, 3).translate(:negated(in_oslo))
  expect rows.map(row => opposite.matches(row)) == [false, true, false, true]
}
