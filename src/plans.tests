import ./history { History }

fn people() -> History {
  var history = History()
  history.record([
    :add("name", :required(:text), :text("?")),
    :add("city", :optional(:text), :null),
  ])
  history
}

fn ann(history: History) -> Row {
  history.layout(1).row([("name", :text("Ann")), ("city", :text("Oslo"))])
}

test "a field keeps its data when it's renamed and nested, in both directions" {
  var history = people()
  history.record([:rename("name", "full_name"), :rename("city", "home.city")])
  history.record([:rename("home", "address")])
  now = history.plan(1, 3).read(ann(history))
  expect now
    == history.layout(3).row([("full_name", :text("Ann")), ("address.city", :text("Oslo"))])
  expect history.plan(3, 1).read(now) == ann(history)
}

test "two fields that swap names take their data with them" {
  var history = people()
  history.record([:rename("name", "spare"), :rename("city", "name"), :rename("spare", "city")])
  now = history.plan(1, 2).read(ann(history))
  expect now.get("name") == :text("Oslo") and now.get("city") == :text("Ann")
}

test "a field that reuses a dropped name shares no data with the dropped one" {
  var history = people()
  history.record([:drop("name"), :add("name", :required(:text), :text("new"))])
  expect history.plan(1, 2).read(ann(history)).get("name") == :text("new")

  bo = history.layout(2).row([("name", :text("Bo"))])
  expect history.plan(2, 1).read(bo).get("name") == :text("?")
}

test "a plan refuses a row of another layout, even one with the same names" {
  var history = people()
  history.record([:drop("name"), :add("name", :required(:text), :text("new"))])
  expect history.plan(2, 2).read(ann(history)) fails :wrong_layout(2, 1)
}

test "a plan refuses a damaged row" {
  history = people()
  var row = ann(history)
  row.values["name"] = :int(7)
  expect history.plan(1, 1).read(row) fails :wrong_type("name", :required(:text))
}

test "a later default is for new rows, and old rows keep the one that the field was added with" {
  var history = people()
  history.record([:add("tier", :required(:text), :text("legacy"))])
  history.record([:set_default("tier", :text("free"))])
  history.record([:clear_default("tier")])
  to = each(2, 3, 4)
  expect history.plan(1, to).read(ann(history)).get("tier") == :text("legacy")
  expect history.plan(2, to).read(history.layout(2).row([])).get("tier") == :text("legacy")
  expect history.plan(3, to).read(history.layout(3).row([])).get("tier") == :text("free")
  expect history.layout(4).row([]) fails :missing_field("tier")
}

test "a stored null isn't replaced by a default" {
  var history = people()
  history.record([:set_default("city", :text("Rome"))])
  expect history.plan(1, 2).read(history.layout(1).row([])).get("city") == :null
  expect history.layout(2).row([("city", :null)]).get("city") == :null
}
