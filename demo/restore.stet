// REFERENCE.md's example of undoing a drop.

import oldrows { History }

fn main() {
  var history = History()
  history.record([:add("phone", :required(:text), :text("none"))])
  older = history.latest().row([("phone", :text("555"))])

  history.record([:drop("phone")])
  in_between = history.latest().row([])

  // This prints {"phone":"555"}, and then {"phone":"none"}.
  restored = history.record([:restore("phone")])
  reader = history.reader(restored)
  for row in [older, in_between] {
    Console.print(history.layout(restored).encode_untagged(reader.read(row)))
  }
}
