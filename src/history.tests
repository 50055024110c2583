import ./rows { Row }

fn people() -> History {
  var history = History()
  history.record([
    :add("name", :required(:text), :text("")),
    :add("home.city", :optional(:text), :null),
  ])
  history
}

test "each list of changes makes the next layout" {
  var history = people()
  expect history.record([:add("age", :required(:int8), :int(0))]) == 2
  expect history.layouts.map(layout => layout.fields.size) == [0, 2, 3]
  version = each(-1, 3)
  expect history.layout(version) fails UnknownLayout { version }
}

test "a refused change records nothing, even of the changes before it" {
  var history = people()
  expect history.record([
    :add("age", :required(:int8), :int(0)),
    :add("height", :required(:int8), :int(180)),
  ]) fails :unfit_default("height", :int(180), :required(:int8))

  expect history == people()
}

test "a new field needs a path of its own" {
  var history = people()
  (path, other) = each(("name", "name"), ("name.first", "name"), ("home", "home.city"))
  expect history.record([:add(path, :optional(:text), :null)]) fails :path_taken(path, other)
  expect history.record([:add("home.", :optional(:text), :null)]) fails :invalid_path("home.")
}

test "names that differ in case are different fields" {
  var history = people()
  history.record([:add("Name", :optional(:text), :null), :add("Home", :optional(:text), :null)])
  history.record([:drop("Home")])
  expect history.paths() == ["name", "home.city", "Name"]
}

test "a new row is tagged, and gets defaults for what it leaves out" {
  row = people().latest().row([("home.city", :text("Oslo"))])
  expect row.version == 1 and row.values.size == 2
  expect row.get("name") == :text("") and row.get("home.city") == :text("Oslo")
}

test "a row that doesn't fit its layout is refused" {
  history = people()
  layout = history.latest()
  expect layout.row([("nmae", :text("Ann"))]) fails :unknown_field("nmae")
  expect layout.row([("name", :null)]) fails :wrong_type("name", :required(:text))
  expect layout.row([("name", :text("Ann")), ("name", :text("Bo"))]) fails :repeated_field("name")
  expect layout.validate(Row { version: 1, values: Map() }) fails :missing_field("name")
  expect layout.validate(Row { ..layout.row([]), version: 2 }) fails :wrong_layout(1, 2)
}

fn History.paths(self) -> List<Text> { @latest().fields.map((_, field) => field.path) }

test "a renamed field keeps its identity, and one that reuses a dropped name gets its own" {
  var history = people()
  history.record([
    :rename("home.city", "town"),
    :drop("name"),
    :add("name", :optional(:text), :null),
  ])
  expect history.latest().id_of("town") == history.layout(1).id_of("home.city")
  expect history.latest().id_of("name") is some(id) and not history.layout(1).fields.has(id)
}

test "a group is renamed or dropped whole, and a name that only starts like it is left alone" {
  var history = people()
  history.record([
    :add("home.zip", :optional(:text), :null),
    :add("homepage", :optional(:text), :null),
  ])
  history.record([:rename("home", "address")])
  expect history.paths() == ["name", "address.city", "address.zip", "homepage"]
  history.record([:drop("address")])
  expect history.paths() == ["name", "homepage"]
}

test "a field or a group can be nested under its own name, and taken out again" {
  var history = people()
  history.record([:add("home.old.city", :optional(:text), :null)])
  history.record([:rename("name", "name.full"), :rename("home", "home.old")])
  expect history.paths() == ["name.full", "home.old.city", "home.old.old.city"]
  history.record([:rename("name.full", "name"), :rename("home.old", "home")])
  expect history.paths() == ["name", "home.city", "home.old.city"]
}

test "a rename never overwrites a field" {
  var history = people()
  path = each("home", "home.city", "home.city.name")
  expect history.record([:rename("name", path)]) fails :path_taken(path, "home.city")
  expect history.record([:rename("home", "")]) fails :invalid_path(".city")
}

test "only what's there can be renamed or dropped" {
  var history = people()
  path = each("nam", "", "name.first", "home.")
  expect history.record([:rename(path, "other")]) fails :no_such_field(path)
  expect history.record([:drop(path)]) fails :no_such_field(path)
}

test "a default belongs to one field, and has to fit it" {
  var history = people()
  expect history.record([:set_default("home", :null)]) fails :no_such_field("home")
  expect history.record([:set_default("name", :null)]) fails :unfit_default("name", :null, _)
}
