// Histories and rows that the tests of lists share. In most, an order has tags and lines.

import oldrows { History }
import ./prices { conversions }

pub fn first_orders() -> History {
  var history = History(conversions())
  history.record([
    :add("id", :required(:int32), :int(0)),
    :add_list("tags", :values(:required(:text))),
    :add_list("lines", :records),
    :add("lines.sku", :required(:text), :text("")),
    :add("lines.qty", :required(:int16), :int(1)),
    :add("lines.price", :required(:int32), :int(0)),
  ])

  history
}

// Layout 2 moves the lines, widens their quantity, has their price in cents and adds a tax.
pub fn order_history() -> History {
  var history = first_orders()
  history.record([
    :rename("lines", "order.items"),
    :rename("order.items.sku", "order.items.product.code"),
    :retype("order.items.qty", :required(:int64)),
    :convert("order.items.price", :required(:int64), "cents"),
    :add("order.items.tax", :required(:text), :text("legacy")),
    :set_default("order.items.tax", :text("standard")),
  ])

  history
}

// Orders A and B are of layout 1, and C is of layout 2.
pub const order_a = `{"layout":1,"row":{"id":1,"tags":["gift","rush"],`
  + `"lines":[{"sku":"A","qty":2,"price":5},{"sku":"B","price":30}]}}`

pub const order_b = `{"layout":1,"row":{"id":2,"tags":null}}`

pub const order_c = `{"layout":2,"row":{"id":3,`
  + `"order":{"items":[{"product":{"code":"B"},"qty":2,"price":250},{"qty":40000}]}}}`

// Layout 3 reuses the name of a field in the list, and layout 4 that of the list.
pub fn reused_orders() -> History {
  var history = order_history()
  history.record([:drop("order.items.qty"), :add("order.items.qty", :required(:int64), :int(9))])
  history.record([
    :drop("order"),
    :add_list("order.items", :records),
    :add("order.items.qty", :required(:int64), :int(1)),
  ])

  history
}

// Two plain lists, whose types change in layout 2. "parse" refuses an empty text.
pub fn rate_history() -> History {
  var history = History(conversions())
  history.record([
    :add_list("rates", :values(:optional(:float64))),
    :add_list("codes", :values(:required(:text))),
  ])

  history.record([
    :retype("rates", :optional(:float32)),
    :convert("codes", :required(:int32), "parse"),
  ])

  history
}
