// Each drop takes one list, whose id tells it from the others.
fn Drops.after_taking(self, path: Str, serial: Int) -> Drops {
  lists = Map.of_pairs([(FieldId(serial), ListLayout { path })])
  @after_drop(path, Taken { fields: Map(), lists })
}

fn Drops.latest_serial(self, path: Str) -> Int? { Int((try @latest(path)).0.lists.key_at(0)) }

test "the drops of each path are undone from the latest back" {
  var drops = Drops.empty().after_taking("a", 0).after_taking("a.b", 1).after_taking("a", 2)
  expect drops.latest_serial("a") == 2 and drops.latest_serial("b") is none
  drops = drops.after_restore("a").after_taking("a", 3)
  expect drops.latest_serial("a") == 3
  drops = drops.after_restore("a")
  expect drops.latest_serial("a") == 0
  drops = drops.after_restore("a")
  expect drops.latest_serial("a") is none and drops.latest_serial("a.b") == 1
}
