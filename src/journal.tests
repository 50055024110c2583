// Each drop takes one list, whose id tells it from the others.
fn Journal.after_taking(self, path: Str, serial: Int) -> Journal {
  lists = Map.of_pairs([(FieldId(serial), ListLayout { path })])
  @after_drop(path, Taken { fields: Map(), lists })
}

fn Journal.after_undoing(self, path: Str) -> Journal {
  @after_restore(path, @drop_to_undo(path) else panic("the path was dropped"))
}

fn Journal.latest_serial(self, path: Str) -> Int? {
  Int((try @drop_to_undo(path)).taken.lists.key_at(0))
}

test "the drops of each path are undone from the latest back" {
  var journal = Journal.empty().after_taking("a", 0).after_taking("a.b", 1).after_taking("a", 2)
  expect journal.latest_serial("a") == 2 and journal.latest_serial("b") is none
  journal = journal.after_undoing("a").after_taking("a", 3)
  expect journal.latest_serial("a") == 3
  journal = journal.after_undoing("a")
  expect journal.latest_serial("a") == 0
  journal = journal.after_undoing("a")
  expect journal.latest_serial("a") is none and journal.latest_serial("a.b") == 1
}
