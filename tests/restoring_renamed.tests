// Restores that come after a rename of the group or the list that held the dropped path.

import oldrows { Change, ChangeError, History }

fn texts(paths: [Text]) -> List<Change> {
  paths.map(path => Change.add(path, :required(:text), :text("")))
}

fn without_zip() -> History {
  var history = History()
  history.record(texts(["home.city", "home.zip", "work.city"]))
  history.record([:drop("home.zip")])
  history
}

const row_a = `{"home":{"city":"Oslo","zip":"0150"},"work":{"city":"Rome"}}`
const moving_house: List<Change> = [:rename("home", "former"), :rename("work", "home")]

// Shows a row of layout 1 under the latest layout.
fn shown(history: History, stored: Str) -> Text {
  layout = history.latest()
  row = history.layout(1).decode_untagged(stored)
  layout.encode_untagged(history.plan(1, layout.version).read(row))
}

fn refusal(history: History, changes: [Change]) -> ChangeError? {
  var tried = copy history
  _ = tried.record(changes) catch error {
    expect tried == history
    return error
  }

  none
}

test "a restore is refused while its group has another name" {
  var history = without_zip()
  history.record(moving_house[..each(1, 2)])
  if each(false, true) { history = History.decode(history.encode()) }
  expect refusal(history, [:restore("home.zip")]) is some(error)
    and "{error}" == "home.zip can't be restored until former is renamed back to home"
}

test "renaming other fields or groups doesn't stop a restore" {
  var history = without_zip()
  history.record([:rename("home.city", "home.town"), :rename("work", "office")])
  history.record([:restore("home.zip")])
  expect shown(history, row_a) == `{"home":{"town":"Oslo","zip":"0150"},"office":{"city":"Rome"}}`
}

test "a group can be renamed back for a restore, in the same list of changes" {
  var history = without_zip()
  history.record(moving_house)
  moving_back: List<Change> = [:rename("home", "work"), :rename("former", "home")]
  history.record(moving_back + [:restore("home.zip")] + moving_house)
  expect shown(each(history, History.decode(history.encode())), row_a)
    == `{"former":{"city":"Oslo","zip":"0150"},"home":{"city":"Rome"}}`
}

// An older release recorded this, and users may have files like it.
const saved_with_a_stray_zip = `{"changes":[`
  + `[{"add":["home.city",{"required":"text"},{"text":""}]},`
  + `{"add":["home.zip",{"required":"text"},{"text":""}]},`
  + `{"add":["work.city",{"required":"text"},{"text":""}]}],[{"drop":"home.zip"}],`
  + `[{"rename":["home","former"]},{"rename":["work","home"]}],[{"restore":"home.zip"}]]}`

test "a saved history loads and reads as it did, even with a restore that would now be refused" {
  var history = History.decode(saved_with_a_stray_zip)
  expect history.encode() == saved_with_a_stray_zip
  expect shown(history, row_a) == `{"former":{"city":"Oslo"},"home":{"zip":"0150","city":"Rome"}}`
  history.record([:rename("home.zip", "former.zip")])
  expect History.decode(history.encode()) == history
}

test "an item's field doesn't come back a level deeper" {
  var history = History()
  history.record([
    :add_list("order.lines", :records),
    :add("order.lines.sku", :required(:text), :text("")),
    :add("order.lines.qty", :required(:int16), :int(0)),
  ])

  history.record([:drop("order.lines.qty")])
  history.record([:rename("order.lines", "order")])
  expect refusal(history, [:restore("order.lines.qty")]) is some(error)
    and "{error}" == "order.lines.qty can't be restored until order is renamed back to order.lines"

  history.record([
    :rename("order", "order.lines"),
    :restore("order.lines.qty"),
    :rename("order.lines", "order"),
  ])

  expect shown(history, `{"order":{"lines":[{"sku":"A","qty":2}]}}`)
    == `{"order":[{"sku":"A","qty":2}]}`
}
