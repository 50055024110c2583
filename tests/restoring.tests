import oldrows { Change, ChangeError, Filter, History }
import ./helpers/checks { refusal, refusal_text, shown }
import ./helpers/prices { conversions }

// Layout 2 has the price in cents, and layout 3 drops most of what there is.
fn dropped_history() -> History {
  var history = History(conversions())
  history.record([
    :add("id", :required(:int32), :int(0)),
    :add("phone", :required(:text), :text("none")),
    :add("price", :required(:int32), :int(0)),
    :add("address.city", :required(:text), :text("")),
    :add_list("lines", :records),
    :add("lines.sku", :required(:text), :text("")),
    :add("lines.qty", :required(:int16), :int(1)),
  ])

  history.record([
    :set_default("phone", :text("unknown")),
    :convert("price", :required(:int64), "cents"),
  ])

  history.record([:drop("phone"), :drop("price"), :drop("address"), :drop("lines.qty")])
  history
}

// Layout 4 restores all of that.
fn restored_history() -> History {
  var history = dropped_history()
  history.record([:restore("phone"), :restore("price"), :restore("address"), :restore("lines.qty")])
  history
}

// Layout 5 drops the lines, and layout 6 restores them as items.
fn history_with_items() -> History {
  var history = restored_history()
  history.record([:drop("lines")])
  history.record([
    :restore("lines"),
    :rename("lines", "items"),
    :retype("items.qty", :required(:int64)),
  ])

  history
}

// These were stored before the drops, between them and the restores, and after the restores.
const early_row = `{"layout":1,"row":{"id":1,"phone":"555","price":5,"address":{"city":"Oslo"},`
  + `"lines":[{"sku":"A","qty":2}]}}`

const between_row = `{"layout":3,"row":{"id":2,"lines":[{"sku":"B"}]}}`
const late_row = `{"layout":4,"row":{"id":3,"price":250}}`

fn phone_of(history: History, stored: Str) -> oldrows.Value {
  history.reader(history.latest().version).read(history.decode_row(stored)).values["phone"]
}

test "older rows have their values again, and rows from in between get the first defaults" {
  recorded = restored_history()
  history = each(recorded, History.decode(recorded.encode(), conversions()))
  [a, b, c] = [early_row, between_row, late_row].map(
    row => recorded.encode_row(recorded.decode_row(row))
  ) else panic("there are three rows")

  expect shown(history, a, 4)
    == `{"id":1,"phone":"555","price":500,"address":{"city":"Oslo"},"lines":[{"sku":"A","qty":2}]}`
  expect shown(history, b, 4)
    == `{"id":2,"phone":"none","price":0,"address":{"city":""},"lines":[{"sku":"B","qty":1}]}`
  expect phone_of(history, c) == :text("unknown")
  expect shown(history, a, 3) == `{"id":1,"lines":[{"sku":"A"}]}`
}

test "a row from after the restore reads under older layouts, with the usual permissions" {
  history = restored_history()
  expect history.plan(4, 1) fails :loses_precision(["price"])
  expect shown(history, late_row, 1, allow_loss: ["price"])
    == `{"id":3,"phone":"unknown","price":2,"address":{"city":""},"lines":[]}`
  expect history.plan(4, 2).read(history.decode_row(late_row)).get("price") == :int(250)
}

fn picked_ids(filter: Filter) -> List<Text> {
  history = restored_history()
  rows = [early_row, between_row, late_row].map(stored => history.decode_row(stored))
  history.reader(4).select(rows, filter).map(row => "{row.values["id"]}")
}

test "a filter tests what was restored" {
  by_phone = Filter.field("phone", :equals(:text("555")))
  expect picked_ids(by_phone) == ["1"]
  expect restored_history().plan(3, 4).translate(by_phone).filter is :constant(false)
  expect picked_ids(:field("price", :at_least(:int(250)))) == ["1", "3"]
  expect picked_ids(:some_item("lines", :field("lines.qty", :equals(:int(1))))) == ["2"]
}

test "a restored list has its items again, and can be changed as usual" {
  history = history_with_items()
  expect shown(history, early_row, 6).ends_with(`"items":[{"sku":"A","qty":2}]}`)
  expect shown(history, between_row, 6).ends_with(`"items":[{"sku":"B","qty":1}]}`)
  expect shown(history, `{"layout":5,"row":{}}`, 6).ends_with(`"items":[]}`)
}

test "a restore in the same list as its drop keeps what that list changed before the drop" {
  var history = history_with_items()
  history.record([:clear_default("phone"), :drop("phone"), :restore("phone")])
  expect [early_row, between_row, late_row].map(stored => phone_of(history, stored))
    == [:text("555"), :text("none"), :text("unknown")]
  expect history.layout(7).row([]) fails :missing_field("phone")
}

test "only a drop of just that path can be undone, and only once" {
  history = dropped_history()
  path = each("fax", "id", "address.city", "lines", "")
  expect refusal(history, [:restore(path)]) == :no_such_drop(path)
  expect refusal(history, [:restore("phone"), :restore("phone")]) == :no_such_drop("phone")
  expect refusal(history, [:rename("id", "key"), :restore("id")]) == :no_such_drop("id")
}

test "a restore never overwrites anything" {
  history = dropped_history()
  other = each("phone", "phone.home")
  expect refusal(history, [:rename("id", other), :restore("phone")]) == :path_taken("phone", other)
  expect refusal(history, [:add_list(other, :records), :restore("phone")])
    == :clashes_with_list("phone", other)
  expect refusal(history, [:drop("lines"), :rename("id", "lines"), :restore("lines")])
    == :path_taken("lines", "lines")
  expect refusal(history, [:rename("lines.sku", "lines.qty"), :restore("lines.qty")])
    == :path_taken("lines.qty", "lines.qty")
}

test "a restore that clashes with a list says so, and works once the list is out of the way" {
  history = dropped_history()
  changes: List<Change> = [
    :add("g.x", :required(:text), :text("")),
    :drop("g.x"),
    :add_list("g", each(:records, oldrows.ItemType.values(:required(:text)))),
  ]

  expect refusal_text(history, changes + [:restore("g.x")]) == "g.x clashes with the list g"
  expect refusal(history, changes + [:rename("g", "h"), :restore("g.x")]) is none
}

test "a restore moves nothing into a list or out of one" {
  history = dropped_history()
  expect refusal(history, [:rename("lines", "address"), :restore("address")])
    == :clashes_with_list("address.city", "address")

  changes: List<Change> = each(
    [:drop("lines")],
    [:rename("lines", "items")],
    [:rename("lines", "lines.qty")],
    [:drop("lines"), :add_list("lines", :records)],
    [:rename("lines", "items"), :add_list("lines", :records)],
  )

  expect refusal(history, changes + [:restore("lines.qty")]) == :outside_its_list("lines.qty")
}

test "an item's field can be restored once its list is back where it was" {
  var history = dropped_history()
  (away, back) = each(
    (Change.drop("lines"), Change.restore("lines")),
    (Change.rename("lines", "items"), Change.rename("items", "lines")),
  )

  history.record([away])
  history.record([back])
  expect shown(history, early_row, 5) == `{"id":1,"lines":[{"sku":"A"}]}`
  history.record([:restore("lines.qty")])
  expect shown(history, early_row, 6) == `{"id":1,"lines":[{"sku":"A","qty":2}]}`
}

test "a plain list is restored with its values" {
  var history = History()
  history.record([:add_list("tags", :values(:required(:text)))])
  history.record([:drop("tags")])
  history.record([:restore("tags")])
  expect shown(history, `{"layout":1,"row":{"tags":["a","b"]}}`, 3) == `{"tags":["a","b"]}`
  expect shown(history, `{"layout":2,"row":{}}`, 3) == `{"tags":[]}`
}

test "a restored group merges with one that has its name by then" {
  var history = dropped_history()
  history.record([:rename("id", "address.id"), :restore("address")])
  expect shown(history, early_row, 4) == `{"address":{"id":1,"city":"Oslo"},"lines":[{"sku":"A"}]}`
}

test "the latest drop of a path is undone first" {
  var history = dropped_history()
  history.record([:add("phone", :required(:text), :text("new")), :drop("phone")])
  history.record([:restore("phone")])
  expect phone_of(history, early_row) == :text("new")
  history.record([:rename("phone", "mobile"), :restore("phone")])
  expect phone_of(history, early_row) == :text("555")
}

// Restores that come after a rename of the group or the list that held the dropped path.

fn texts(paths: [Text]) -> List<Change> {
  paths.map(path => Change.add(path, :required(:text), :text("")))
}

fn without_zip() -> History {
  var history = History()
  history.record(texts(["home.city", "home.zip", "work.city"]))
  history.record([:drop("home.zip")])
  history
}

const oslo_row = `{"layout":1,"row":{"home":{"city":"Oslo","zip":"0150"},"work":{"city":"Rome"}}}`
const moving_house: List<Change> = [:rename("home", "former"), :rename("work", "home")]

test "a restore is refused while its group has another name" {
  var history = without_zip()
  history.record(moving_house[..each(1, 2)])
  if each(false, true) { history = History.decode(history.encode()) }
  expect refusal_text(history, [:restore("home.zip")])
    == "home.zip can't be restored until former is renamed back to home"
}

test "renaming other fields or groups doesn't stop a restore" {
  var history = without_zip()
  history.record([:rename("home.city", "home.town"), :rename("work", "office")])
  history.record([:restore("home.zip")])
  expect shown(history, oslo_row, 4)
    == `{"home":{"town":"Oslo","zip":"0150"},"office":{"city":"Rome"}}`
}

test "a group can be renamed back for a restore, in the same list of changes" {
  var history = without_zip()
  history.record(moving_house)
  moving_back: List<Change> = [:rename("home", "work"), :rename("former", "home")]
  history.record(moving_back + [:restore("home.zip")] + moving_house)
  expect shown(each(history, History.decode(history.encode())), oslo_row, 4)
    == `{"former":{"city":"Oslo","zip":"0150"},"home":{"city":"Rome"}}`
}

// An older release recorded this, and users may have files like it.
const saved_with_a_stray_zip = `{"changes":[`
  + `[{"add":["home.city",{"required":"text"},{"text":""}]},`
  + `{"add":["home.zip",{"required":"text"},{"text":""}]},`
  + `{"add":["work.city",{"required":"text"},{"text":""}]}],[{"drop":"home.zip"}],`
  + `[{"rename":["home","former"]},{"rename":["work","home"]}],[{"restore":"home.zip"}]]}`

test "a saved history loads and reads as it did, even with a restore that would now be refused" {
  var history = History.decode(saved_with_a_stray_zip)
  expect history.encode() == saved_with_a_stray_zip
  expect shown(history, oslo_row, 4)
    == `{"former":{"city":"Oslo"},"home":{"zip":"0150","city":"Rome"}}`
  history.record([:rename("home.zip", "former.zip")])
  expect History.decode(history.encode()) == history
}

test "an item's field doesn't come back a level deeper" {
  var history = History()
  history.record([
    :add_list("order.lines", :records),
    :add("order.lines.sku", :required(:text), :text("")),
    :add("order.lines.qty", :required(:int16), :int(0)),
  ])

  history.record([:drop("order.lines.qty")])
  history.record([:rename("order.lines", "order")])
  expect refusal_text(history, [:restore("order.lines.qty")])
    == "order.lines.qty can't be restored until order is renamed back to order.lines"

  history.record([
    :rename("order", "order.lines"),
    :restore("order.lines.qty"),
    :rename("order.lines", "order"),
  ])

  expect shown(history, `{"layout":1,"row":{"order":{"lines":[{"sku":"A","qty":2}]}}}`, 4)
    == `{"order":[{"sku":"A","qty":2}]}`
}

test "in a saved history, an item's field keeps its full path, if that's still in its list" {
  var history = dropped_history()
  history.record([:restore("lines.qty"), :rename("lines", "order.lines"), :drop("order.lines.qty")])
  history.record([:rename("order.lines", "order")])
  saved = history.encode().trim_suffix("]]}") + `,{"restore":"order.lines.qty"}]]}`
  expect shown(History.decode(saved, conversions()), early_row, 5)
    == `{"id":1,"order":[{"sku":"A","lines":{"qty":2}}]}`
}

// Drops "a.b.zip", and then makes the changes.
fn refusal_after(changes: [Change], others: [Text] = ["a.b.city", "w.city"]) -> ChangeError? {
  var history = History()
  history.record(texts(others + ["a.b.zip"]) + [:drop("a.b.zip")])
  history.record(changes)
  refusal(history, [:restore("a.b.zip")])
}

test "each group around the path has to be back, even one that the drop left empty" {
  others: List<Text> = each(["a.b.city"], ["a.id"])
  expect refusal_after([:rename("a", "x")], others) == :needs_renaming_back("a.b.zip", "x", "a")
  expect refusal_after([:rename("a", "x"), :rename("x.b", "a.b")])
    == :needs_renaming_back("a.b.zip", "x", "a")
  to = each("x", "a", "a.c", "a.b.old", "w")
  expect refusal_after([:rename("a.b", to)], ["a.b.street", "w.city"])
    == :needs_renaming_back("a.b.zip", to, "a.b")
}

test "a group is back once it has its name again, by whatever way" {
  changes: List<Change> = each(
    [:rename("a.b", "a.b")],
    [:rename("a.b", "a"), :rename("a", "a.b")],
    [:rename("a.b", "a"), :rename("a", "x"), :rename("x", "a.b")],
    [:rename("a.b", "a.b.old"), :rename("a.b.old", "a.b")],
    [:rename("a", "x"), :rename("x", "y"), :rename("y", "a")],
    [:rename("a.b", "x.b"), :rename("x", "a")],
    [:rename("w", "a.w"), :rename("a", "x"), :drop("x.b"), :rename("x", "a")],
    [:rename("a", "x"), :drop("x"), :restore("x"), :rename("x", "a")],
  )

  expect refusal_after(changes) is none
}

test "renaming a field or another list doesn't count, even if it had the group's name" {
  changes: List<Change> = each(
    [:rename("a.b.city", "town")],
    [:rename("a.b.city", "a.b"), :rename("a.b", "a.c")],
    [:drop("a.b.city"), :add_list("a.b", :records), :rename("a.b", "a.c")],
    [:drop("a.b.city"), :add_list("a", :values(:required(:text))), :rename("a", "x")],
  )

  expect refusal_after(changes) is none
}

test "a group that's dropped isn't mistaken for one that has its name in the meantime" {
  expect refusal_after([:drop("a"), :rename("w", "a"), :rename("a", "w"), :restore("a")]) is none
  expect refusal_after([:rename("a", "x"), :drop("x"), :rename("w", "x"), :rename("x", "a")])
    == :needs_renaming_back("a.b.zip", "x", "a")
}

test "a group that's left empty is one with the next to take its name" {
  expect refusal_after([:rename("w", "a.b"), :rename("a.b", "w")], ["w.city"])
    == :needs_renaming_back("a.b.zip", "w", "a.b")
}

test "a rename is the reason that's given, even if the path is taken too" {
  expect refusal_after([:rename("a.b", "x"), :rename("w", "a.b")], ["a.b.city", "w.zip"])
    == :needs_renaming_back("a.b.zip", "x", "a.b")
}

test "the groups around a path are renamed back from the outermost in" {
  var history = History()
  history.record(texts(["a.id", "a.b.city", "a.b.zip"]))
  history.record([:drop("a.b.zip")])
  history.record([:rename("a.b", "a.c"), :rename("a", "x")])
  expect refusal_text(history, [:restore("a.b.zip")])
    == "a.b.zip can't be restored until x is renamed back to a"
  history.record([:rename("x", "a")])
  expect refusal_text(history, [:restore("a.b.zip")])
    == "a.b.zip can't be restored until a.c is renamed back to a.b"
  history.record([:rename("a.c", "a.b")])
  expect refusal(history, [:restore("a.b.zip")]) is none
}

test "an empty group needs a field before it can be renamed back" {
  var history = History()
  history.record(texts(["home.zip"]))
  history.record([:drop("home.zip")])
  history.record(texts(["home.city"]) + [:rename("home", "former"), :drop("former.city")])
  expect refusal(history, [:restore("home.zip")])
    == :needs_renaming_back("home.zip", "former", "home")
  expect refusal(history, [:rename("former", "home")]) == :no_such_field("former")
  history.record(
    texts(["former.spare"]) + [:rename("former", "home"), :drop("home.spare"), :restore("home.zip")]
  )
  expect shown(history, `{"layout":1,"row":{"home":{"zip":"0150"}}}`, 4)
    == `{"home":{"zip":"0150"}}`
}

test "a list that was renamed and dropped has to be both restored and renamed back" {
  var history = History()
  history.record([
    :add_list("lines", :records),
    :add("lines.sku", :required(:text), :text("")),
    :add("lines.qty", :required(:int16), :int(0)),
  ])

  history.record([:drop("lines.qty")])
  history.record([:rename("lines", "items"), :drop("items")])
  earlier: List<Change> = each([], [:restore("items")])
  expect refusal_text(history, earlier + [:restore("lines.qty")])
    == "lines.qty can't be restored until its list is restored or renamed back"
  history.record([:restore("items"), :rename("items", "lines"), :restore("lines.qty")])
  expect shown(history, `{"layout":1,"row":{"lines":[{"sku":"A","qty":2}]}}`, 4)
    == `{"lines":[{"sku":"A","qty":2}]}`
}
