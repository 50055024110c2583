import oldrows { Change, History }
import ./helpers/checks { refusal, refusal_text }
import ./helpers/orders { first_orders, order_history }

fn field_paths(history: History) -> List<Text> {
  history.latest().fields.map((_, field) => field.path)
}

fn list_paths(history: History) -> List<Text> { history.latest().lists.map((_, list) => list.path) }

// The list "home.visits" has no fields, and is all that's in its group.
fn crowded_orders() -> History {
  var history = first_orders()
  history.record([
    :add_list("home.visits", :records),
    :add("work.visits.count", :required(:int8), :int(0)),
    :add("lines.size.width", :required(:int8), :int(0)),
  ])

  history
}

test "a list and its fields keep their identities when they're renamed" {
  var history = order_history()
  history.record([:rename("order", "sale")])
  (first, last) = (history.layout(1), history.latest())
  expect last.list_id_of("sale.items") is some(id) and first.list_id_of("lines") == id
  expect last.id_of("sale.items.product.code") is some(code)
    and first.id_of("lines.sku") == code
    and last.fields[code].list == last.list_id_of("sale.items")
}

test "a list can be nested under its own name, and taken out again" {
  var history = first_orders()
  history.record([:rename("lines", "lines.old"), :rename("tags", "tags.old")])
  expect list_paths(history) == ["tags.old", "lines.old"]
  history.record([:rename("lines.old", "lines"), :rename("tags.old", "tags")])
  expect history.latest().fields == history.layout(1).fields
  expect history.latest().lists == history.layout(1).lists
}

test "a group in an item is renamed, merged and dropped like any other" {
  var history = first_orders()
  history.record([:rename("lines.sku", "lines.a.sku"), :rename("lines.qty", "lines.b.qty")])
  history.record([:rename("lines.a", "lines.b")])
  expect field_paths(history) == ["id", "tags", "lines.b.sku", "lines.b.qty", "lines.price"]
  history.record([:drop("lines.b")])
  expect field_paths(history) == ["id", "tags", "lines.price"]
}

test "a list that's dropped takes its fields along, and its identity isn't used again" {
  var history = order_history()
  history.record([:drop(each("order", "order.items")), :drop("tags")])
  expect field_paths(history) == ["id"] and list_paths(history).is_empty()
  history.record([:add_list("order.items", :records)])
  expect history.latest().list_id_of("order.items") is some(id)
    and not history.layout(2).lists.has(id)
}

test "a list exists even with no fields, and so does its group" {
  var history = first_orders()
  history.record([:drop("lines.sku"), :drop("lines.qty"), :drop("lines.price")])
  history.record([:rename("lines", "order.items"), :rename("order", "sale")])
  expect list_paths(history) == ["tags", "sale.items"]
}

test "no list is inside a list, and no field is inside a plain one" {
  history = crowded_orders()
  item_type = each(:records, oldrows.ItemType.values(:required(:text)))
  expect refusal(history, [:add_list("lines.parts", item_type)])
    == :list_in_list("lines.parts", "lines")
  expect refusal(history, [:add_list("tags.a.b", item_type)]) == :list_in_list("tags.a.b", "tags")
  expect refusal(history, [:add("tags.x", :optional(:text), :null)])
    == :clashes_with_list("tags.x", "tags")
}

test "nothing is renamed into a list, out of one or between two" {
  history = crowded_orders()
  (from, to) = each(
    ("id", "lines.id"),
    ("id", "tags.id"),
    ("work", "home.visits.work"),
    ("tags", "lines.tags"),
    ("home", "lines.home"),
    ("lines.sku", "sku"),
    ("lines.size", "size"),
    ("lines.size", "home.visits"),
    ("lines.sku", "home.visits.sku"),
  )

  expect refusal(history, [:rename(from, to)]) == :crosses_list(from, to)
}

test "a list never merges with another list or a group" {
  history = crowded_orders()
  expect refusal(history, [:rename(each("lines.size", "lines.sku"), "lines")])
    == :clashes_with_list("lines", "lines")
  expect refusal(history, [:rename("lines", "home.visits")])
    == :clashes_with_list("home.visits", "home.visits")
  expect refusal(history, [:rename("lines", "home")]) == :clashes_with_list("home", "home.visits")
  expect refusal(history, [:rename("lines", "work")]) == :path_taken("work", "work.visits.count")
  expect refusal(history, [:rename("work", "lines")])
    == :clashes_with_list("lines.visits.count", "lines")
  expect refusal(history, [:rename("home", "lines")]) == :clashes_with_list("lines.visits", "lines")
  expect refusal(history, [:rename("home", "work")])
    == :path_taken("work.visits", "work.visits.count")
  expect refusal(history, [:rename("work", "home")])
    == :clashes_with_list("home.visits.count", "home.visits")
}

test "a list needs a path of its own, even if it has no fields" {
  history = crowded_orders()
  path = each("home", "home.visits")
  expect refusal(history, [:add(path, :optional(:text), :null)])
    == :clashes_with_list(path, "home.visits")
  expect refusal(history, [:add_list(path, :records)]) == :clashes_with_list(path, "home.visits")
  expect refusal(history, [:rename("id", path)]) == :clashes_with_list(path, "home.visits")
  expect refusal(history, [:add_list("work", :records)]) == :path_taken("work", "work.visits.count")
  expect refusal(history, [:add_list("id.parts", :records)]) == :path_taken("id.parts", "id")
  expect refusal(history, [:add_list("parts.", :records)]) == :invalid_path("parts.")
}

test "a clash with a list says so" {
  change = each(
    Change.rename("order.items.product", "order.items"),
    Change.add("order.items", :required(:text), :text("")),
  )

  expect refusal_text(order_history(), [change]) == "order.items clashes with the list order.items"
}

test "a list has no default, and a list of records has no type" {
  history = crowded_orders()
  list = each("tags", "lines")
  expect refusal(history, [:clear_default(list)]) == :list_has_no_default(list)
  expect refusal(history, [:set_default(list, :text(""))]) == :list_has_no_default(list)
  expect refusal(history, [:retype("lines", :required(:int64))]) == :list_of_records("lines")
  expect refusal(history, [:convert("lines", :required(:int64), "cents")])
    == :list_of_records("lines")
}
