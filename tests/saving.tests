import json
import oldrows { Change, ChangeError, History }
import ./helpers/orders { order_history }
import ./helpers/prices { conversions, price_history }

// Users have files like this one, so it has to stay readable.
const saved = `{"changes":[`
  + `[{"add":["price",{"optional":"text"},{"text":"5"}]}],`
  + `[{"convert":["price",{"optional":"int16"},"parse"]}],`
  + `[{"retype":["price",{"optional":"int32"}]},{"set_default":["price",{"int":9}]}],`
  + `[{"convert":["price",{"optional":"int64"},"cents"]},{"rename":["price","cost.cents"]}]]}`

expect price_history().encode() == saved

test "a history that's loaded reads the rows that were stored before" {
  history = History.decode(saved, conversions())
  row = history.decode_row(`{"layout":1,"row":{"price":"12"}}`)
  expect history.reader(4).read(row).get("cost.cents") == :int(1200)
}

test "the other kinds of change and of value keep their spelling too" {
  var history = History()
  history.record([:add("a", :required(:bool), :bool(true)), :clear_default("a"), :drop("a")])
  history.record([])
  history.record([:add("b", :optional(:float32), :float(0.5)), :set_default("b", :null)])
  spelling = `{"changes":[`
    + `[{"add":["a",{"required":"bool"},{"bool":true}]},{"clear_default":"a"},{"drop":"a"}],[],`
    + `[{"add":["b",{"optional":"float32"},{"float":0.5}]},{"set_default":["b","null"]}]]}`

  expect history.encode() == spelling
  expect History.decode(spelling).changes == history.changes
}

test "a saved history keeps its lists, in a spelling that has to stay readable" {
  expect History.decode(order_history().encode(), conversions()) == order_history()

  var history = History()
  history.record([:add_list("a", :values(:optional(:bool))), :add_list("b", :records)])
  spelling = `{"changes":[[{"add_list":["a",{"values":{"optional":"bool"}}]},`
    + `{"add_list":["b","records"]}]]}`

  expect history.encode() == spelling and History.decode(spelling) == history
}

test "a restore is saved in a spelling that has to stay readable" {
  var history = History()
  history.record([:add_list("a", :records), :drop("a"), :restore("a")])
  spelling = `{"changes":[[{"add_list":["a","records"]},{"drop":"a"},{"restore":"a"}]]}`
  expect history.encode() == spelling and History.decode(spelling) == history
}

test "a list that changes nothing keeps its number when the history is saved and loaded" {
  idle: List<Change> = each([], [:rename("name", "name")])
  var history = History()
  history.record([:add("name", :required(:text), :text(""))])
  expect history.record(idle) == 2
  stored = history.encode_row(history.latest().row([("name", :text("Ann"))]))

  // The row fits this layout too, so it would leak into the new field if the tags shifted.
  history.record([:drop("name"), :add("name", :required(:text), :text("new"))])
  loaded = History.decode(history.encode())
  expect loaded.latest().version == 3
  expect loaded.reader(3).read(loaded.decode_row(stored)).get("name") == :text("new")
}

test "a tag doesn't say which history it's from" {
  var ours = History()
  ours.record([:add("name", :required(:text), :text("none"))])
  var theirs = copy ours
  ours.record([])
  theirs.record([:rename("name", "nick"), :add("name", :required(:text), :text(""))])
  stored = ours.encode_row(ours.latest().row([("name", :text("Ann"))]))
  expect stored == `{"layout":2,"row":{"name":"Ann"}}`
  expect theirs.latest().encode_untagged(theirs.decode_row(stored))
    == `{"nick":"none","name":"Ann"}`
}

test "a default is saved exactly" (integer: Int, float: F64, text: Text) {
  var history = History()
  history.record([
    :add("integer", :required(:int64), :int(integer)),
    :add("float", :required(:float64), :float(float)),
    :add("text", :required(:text), :text(text)),
  ])

  back = History.decode(history.encode()).latest().row([])
  expect back.get("integer") == :int(integer) and back.get("text") == :text(text)
  expect back.get("float") is some(:float(found))
    and (found.bits() == float.bits() or (found.is_nan() and float.is_nan()))
}

test "a history isn't loaded without its conversions, or if it's damaged" {
  expect History.decode(saved) fails ChangeError.unknown_conversion("parse")
  expect History.decode(saved[..saved.size - 1], conversions()) fails json.Error { .. }
  expect History.decode(`{"changes":[[{"drop":"a"}]]}`) fails ChangeError.no_such_field("a")
}
