import ./rows { Row }

fn people() -> History {
  var history = History()
  history.record([
    :add("name", :required(:text), :text("")),
    :add("home.city", :optional(:text), :null),
  ])
  history
}

test "each list of changes makes the next layout" {
  var history = people()
  expect history.record([:add("age", :required(:int8), :int(0))]) == 2
  expect history.layouts.map(layout => layout.fields.size) == [0, 2, 3]
  version = each(-1, 3)
  expect history.layout(version) fails UnknownLayout { version }
}

test "a refused change records nothing, even of the changes before it" {
  var history = people()
  expect history.record([
    :add("age", :required(:int8), :int(0)),
    :add("height", :required(:int8), :int(180)),
  ]) fails :unfit_default("height", :int(180), :required(:int8))

  expect history == people()
}

test "a new field needs a path of its own" {
  var history = people()
  (path, other) = each(("name", "name"), ("name.first", "name"), ("home", "home.city"))
  expect history.record([:add(path, :optional(:text), :null)]) fails :path_taken(path, other)
  expect history.record([:add("home.", :optional(:text), :null)]) fails :invalid_path("home.")
}

test "a new row is tagged, and gets defaults for what it leaves out" {
  row = people().latest().row([("home.city", :text("Oslo"))])
  expect row.version == 1 and row.values.size == 2
  expect row.get("name") == :text("") and row.get("home.city") == :text("Oslo")
}

test "a row that doesn't fit its layout is refused" {
  history = people()
  layout = history.latest()
  expect layout.row([("nmae", :text("Ann"))]) fails :unknown_field("nmae")
  expect layout.row([("name", :null)]) fails :wrong_type("name", :required(:text))
  expect layout.row([("name", :text("Ann")), ("name", :text("Bo"))]) fails :repeated_field("name")
  expect layout.validate(Row { version: 1, values: Map() }) fails :missing_field("name")
  expect layout.validate(Row { ..layout.row([]), version: 2 }) fails :wrong_layout(1, 2)
}
