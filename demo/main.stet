// A program that uses the package. A shop's orders were stored under three layouts, and it reads
// and searches them all without rewriting any.

import oldrows { Conversion, Filter, History, Value }

const stored_orders = [
  `{"layout":1,"row":{"name":"Ann","city":"Oslo","total":12,"note":"card was declined"}}`,
  `{"layout":1,"row":{"name":"Bo","city":"Rome","total":80,"note":null}}`,
  `{"layout":2,"row":{"customer":"Cy","address":{"city":"Oslo"},"cents":450,"currency":"EUR"}}`,
]

fn dollars_to_cents(value: Value) -> Value? {
  :int(dollars) = value else return none
  :int(try dollars.checked_mul(100))
}

fn cents_to_dollars(value: Value) -> Value? {
  :int(cents) = value else return none
  :int(cents / 100)
}

// Stored rows refer to these layouts by number, so only ever add to the end.
fn order_history() -> History {
  to_cents = Conversion { forward: :exact(dollars_to_cents), backward: :lossy(cents_to_dollars) }
  var history = History(Map.of_pairs([("to_cents", to_cents)]))
  history.record([
    :add("name", :required(:text), :text("")),
    :add("city", :optional(:text), :null),
    :add("total", :required(:int32), :int(0)),
    :add("note", :optional(:text), :null),
  ])

  history.record([
    :rename("name", "customer"),
    :rename("city", "address.city"),
    :rename("total", "cents"),
    :convert("cents", :required(:int64), "to_cents"),
    :add("currency", :required(:text), :text("USD")),
    :drop("note"),
  ])

  // The old note was for staff. This one is printed on the parcel.
  history.record([:add("note", :optional(:text), :null), :set_default("currency", :text("NOK"))])
  history
}

fn main() {
  history = order_history()
  latest = history.latest()
  newest =
    latest.row([("customer", :text("Di")), ("address.city", :text("Oslo")), ("cents", :int(1999))])
  orders = stored_orders.map(line => history.decode_row(line)) + [newest]

  Console.print("Every order, under the latest layout:")
  reader = history.reader(latest.version)
  for order in orders { Console.print(latest.encode_untagged(reader.read(order))) }

  large_in_oslo = Filter.all_of([
    :field("address.city", :equals(:text("Oslo"))),
    :field("cents", :at_least(:int(1000))),
  ])

  for order in reader.select(orders, large_in_oslo) {
    Console.print("A large order in Oslo: {order.values["customer"]}")
  }

  // A program that only knows layout 1 would lose the cents, so it has to agree to that.
  _ = history.plan(latest.version, 1) catch refusal { Console.print("Refused: {refusal}") }
  plan = history.plan(latest.version, 1, allow_loss: ["total"])
  Console.print("Allowed: {history.encode_row(plan.read(newest))}")
}
