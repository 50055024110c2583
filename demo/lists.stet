// REFERENCE.md's example of rows that hold lists.

import oldrows { Filter, History }

fn main() {
  var history = History()
  first = history.record([
    :add_list("tags", :values(:required(:text))),
    :add_list("lines", :records),
    :add("lines.sku", :required(:text), :text("")),
    :add("lines.qty", :required(:int16), :int(1)),
  ])

  order = history.layout(first).row([], lists: [
    ("tags", :values([:text("gift")])),
    ("lines", :records([[("lines.sku", :text("A"))], [("lines.qty", :int(3))]])),
  ])

  second = history.record([:rename("lines", "items"), :rename("items.sku", "items.code")])
  reader = history.reader(second)
  now = reader.read(order)

  // This prints {"tags":["gift"],"items":[{"code":"A","qty":1},{"code":"","qty":3}]}.
  Console.print(history.layout(second).encode_untagged(now))

  // An item has its values by full path. This prints "gift", and then 1 and 3.
  for tag in now.lists["tags"] { Console.print("{tag["tags"]}") }
  for item in now.lists["items"] { Console.print("{item["items.qty"]}") }

  // This prints 1.
  in_bulk = Filter.some_item("items", :field("items.qty", :at_least(:int(2))))
  Console.print("{reader.select([order], in_bulk).size}")
}
