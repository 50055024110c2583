// README.md's example.

import oldrows { History }

fn main() {
  var history = History()
  first = history.record([
    :add("name", :required(:text), :text("")),
    :add("city", :optional(:text), :null),
    :add("visits", :required(:int16), :int(0)),
  ])

  // This prints the JSON to store: {"layout":1,"row":{"name":"Ann","city":"Oslo","visits":0}}.
  ann = history.layout(first).row([("name", :text("Ann")), ("city", :text("Oslo"))])
  stored = history.encode_row(ann)
  Console.print(stored)

  second = history.record([
    :rename("city", "address.city"),
    :retype("visits", :required(:int64)),
    :add("tier", :required(:text), :text("legacy")),
    :set_default("tier", :text("free")),
  ])

  // This prints {"name":"Ann","address":{"city":"Oslo"},"visits":0,"tier":"legacy"}.
  row = history.decode_row(stored)
  reader = history.reader(second)
  Console.print(history.layout(second).encode_untagged(reader.read(row)))

  // A filter uses today's names, and runs on the rows as they're stored. This prints 1.
  found = reader.select([row], :field("address.city", :equals(:text("Oslo"))))
  Console.print("{found.size}")
}
