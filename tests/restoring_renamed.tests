// Restores that come after a rename of the group or the list that held the dropped path.

import oldrows { Change, ChangeError, History }
import ./helpers/checks { refusal, refusal_text, shown }

fn texts(paths: [Text]) -> List<Change> {
  paths.map(path => Change.add(path, :required(:text), :text("")))
}

fn without_zip() -> History {
  var history = History()
  history.record(texts(["home.city", "home.zip", "work.city"]))
  history.record([:drop("home.zip")])
  history
}

const oslo_row = `{"layout":1,"row":{"home":{"city":"Oslo","zip":"0150"},"work":{"city":"Rome"}}}`
const moving_house: List<Change> = [:rename("home", "former"), :rename("work", "home")]

test "a restore is refused while its group has another name" {
  var history = without_zip()
  history.record(moving_house[..each(1, 2)])
  if each(false, true) { history = History.decode(history.encode()) }
  expect refusal_text(history, [:restore("home.zip")])
    == "home.zip can't be restored until former is renamed back to home"
}

test "renaming other fields or groups doesn't stop a restore" {
  var history = without_zip()
  history.record([:rename("home.city", "home.town"), :rename("work", "office")])
  history.record([:restore("home.zip")])
  expect shown(history, oslo_row, 4)
    == `{"home":{"town":"Oslo","zip":"0150"},"office":{"city":"Rome"}}`
}

test "a group can be renamed back for a restore, in the same list of changes" {
  var history = without_zip()
  history.record(moving_house)
  moving_back: List<Change> = [:rename("home", "work"), :rename("former", "home")]
  history.record(moving_back + [:restore("home.zip")] + moving_house)
  expect shown(each(history, History.decode(history.encode())), oslo_row, 4)
    == `{"former":{"city":"Oslo","zip":"0150"},"home":{"city":"Rome"}}`
}

// An older release recorded this, and users may have files like it.
const saved_with_a_stray_zip = `{"changes":[`
  + `[{"add":["home.city",{"required":"text"},{"text":""}]},`
  + `{"add":["home.zip",{"required":"text"},{"text":""}]},`
  + `{"add":["work.city",{"required":"text"},{"text":""}]}],[{"drop":"home.zip"}],`
  + `[{"rename":["home","former"]},{"rename":["work","home"]}],[{"restore":"home.zip"}]]}`

test "a saved history loads and reads as it did, even with a restore that would now be refused" {
  var history = History.decode(saved_with_a_stray_zip)
  expect history.encode() == saved_with_a_stray_zip
  expect shown(history, oslo_row, 4)
    == `{"former":{"city":"Oslo"},"home":{"zip":"0150","city":"Rome"}}`
  history.record([:rename("home.zip", "former.zip")])
  expect History.decode(history.encode()) == history
}

test "an item's field doesn't come back a level deeper" {
  var history = History()
  history.record([
    :add_list("order.lines", :records),
    :add("order.lines.sku", :required(:text), :text("")),
    :add("order.lines.qty", :required(:int16), :int(0)),
  ])

  history.record([:drop("order.lines.qty")])
  history.record([:rename("order.lines", "order")])
  expect refusal_text(history, [:restore("order.lines.qty")])
    == "order.lines.qty can't be restored until order is renamed back to order.lines"

  history.record([
    :rename("order", "order.lines"),
    :restore("order.lines.qty"),
    :rename("order.lines", "order"),
  ])

  expect shown(history, `{"layout":1,"row":{"order":{"lines":[{"sku":"A","qty":2}]}}}`, 4)
    == `{"order":[{"sku":"A","qty":2}]}`
}

// Drops "a.b.zip", and then makes the changes.
fn refusal_after(changes: [Change], others: [Text] = ["a.b.city", "w.city"]) -> ChangeError? {
  var history = History()
  history.record(texts(others + ["a.b.zip"]) + [:drop("a.b.zip")])
  history.record(changes)
  refusal(history, [:restore("a.b.zip")])
}

test "each group around the path has to be back, even one that the drop left empty" {
  others: List<Text> = each(["a.b.city"], ["a.id"])
  expect refusal_after([:rename("a", "x")], others) == :needs_renaming_back("a.b.zip", "x", "a")
  expect refusal_after([:rename("a", "x"), :rename("x.b", "a.b")])
    == :needs_renaming_back("a.b.zip", "x", "a")
  to = each("x", "a", "a.c", "a.b.old", "w")
  expect refusal_after([:rename("a.b", to)], ["a.b.street", "w.city"])
    == :needs_renaming_back("a.b.zip", to, "a.b")
}

test "a group is back once it has its name again, by whatever way" {
  changes: List<Change> = each(
    [:rename("a.b", "a.b")],
    [:rename("a.b", "a"), :rename("a", "a.b")],
    [:rename("a.b", "a"), :rename("a", "x"), :rename("x", "a.b")],
    [:rename("a.b", "a.b.old"), :rename("a.b.old", "a.b")],
    [:rename("a", "x"), :rename("x", "y"), :rename("y", "a")],
    [:rename("a.b", "x.b"), :rename("x", "a")],
    [:rename("w", "a.w"), :rename("a", "x"), :drop("x.b"), :rename("x", "a")],
    [:rename("a", "x"), :drop("x"), :restore("x"), :rename("x", "a")],
  )

  expect refusal_after(changes) is none
}

test "renaming a field or another list doesn't count, even if it had the group's name" {
  changes: List<Change> = each(
    [:rename("a.b.city", "town")],
    [:rename("a.b.city", "a.b"), :rename("a.b", "a.c")],
    [:drop("a.b.city"), :add_list("a.b", :records), :rename("a.b", "a.c")],
    [:drop("a.b.city"), :add_list("a", :values(:required(:text))), :rename("a", "x")],
  )

  expect refusal_after(changes) is none
}

test "a group that's dropped isn't mistaken for one that has its name in the meantime" {
  expect refusal_after([:drop("a"), :rename("w", "a"), :rename("a", "w"), :restore("a")]) is none
  expect refusal_after([:rename("a", "x"), :drop("x"), :rename("w", "x"), :rename("x", "a")])
    == :needs_renaming_back("a.b.zip", "x", "a")
}

test "a group that's left empty is one with the next to take its name" {
  expect refusal_after([:rename("w", "a.b"), :rename("a.b", "w")], ["w.city"])
    == :needs_renaming_back("a.b.zip", "w", "a.b")
}

test "a rename is the reason that's given, even if the path is taken too" {
  expect refusal_after([:rename("a.b", "x"), :rename("w", "a.b")], ["a.b.city", "w.zip"])
    == :needs_renaming_back("a.b.zip", "x", "a.b")
}
