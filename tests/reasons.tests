// What the errors say, where the wrong words would send a user to the wrong place.

import oldrows { History }
import ./prices { conversions }

fn orders() -> History {
  var history = History(conversions())
  history.record([
    :add_list("order.items", :records),
    :add("order.items.product.code", :required(:text), :text("")),
    :add("qty", :required(:int32), :int(1000)),
  ])

  history.record([:set_default("qty", :int(1))])
  history
}

fn row_error(source: Str) -> Text {
  _ = orders().latest().decode_untagged(source) catch error { return "{error}" }
  "accepted"
}

test "a group that isn't an object is named by its full path" {
  expect row_error(`{"order":{"items":[{},{"product":5}]}}`)
    == "the row's order.items.product is a group, and has to be an object, in the item at position 1"
  expect row_error(each(`{"order":5}`, `{"order":[]}`))
    == "the row's order is a group, and has to be an object"
}
