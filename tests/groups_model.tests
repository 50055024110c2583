// Moves groups and lists around at random, and drops and restores their fields. This knows nothing
// of how the package follows a rename. Each group has one field that's never dropped, and wherever
// that is, the group is.

import oldrows { Change, History }

table Group | first_path: Str | is_list: Bool {
  home      | "a"             | false
  work      | "b"             | false
  street    | "a.a"           | false
  visits    | "b.a"           | true
  guest     | "b.a.a"         | false
}

const places: List<Text> = ["a", "b", "c", "a.a", "a.b", "b.a", "c.a", "a.a.a", "b.a.a", "b.a.b"]

type Place = Int where 0 <= it < 10
type Edit = move(Group, Place) | move_back(Group) | drop(Group) | restore(Group)

// Each edit copies the history, so the time grows with the square of this size.
type Edits = List<Edit> where it.size <= 64

fn path_of(history: History, name: Str) -> Text? {
  paths = history.latest().fields.map((_, field) => field.path)
  try paths.first_where(path => path.ends_with(".{name}"))
}

// Where the group has this field, or none if it's dropped.
fn Group.around(self, field: Str, history: History) -> Text? {
  (try path_of(history, "{@name}_{field}")).cut_last('.').0
}

fn Group.path_in(self, history: History) -> Text {
  @around("key", history) else panic("a key is never dropped")
}

fn first_history() -> History {
  var history = History()
  for group in Group.all {
    if group.is_list { history.record([:add_list(group.first_path, :records)]) }
    for field in ["key", "note"] {
      history.record([:add("{group.first_path}.{group.name}_{field}", :optional(:text), :null)])
    }
  }

  history
}

fn is_recorded(edit history: History, change: Change) -> Bool {
  _ = history.record([change]) catch _ { return false }
  true
}

// Two groups are never merged, since nothing would then say which is meant.
fn move(edit history: History, group: Group, to: Str) {
  var moved = copy history
  if is_recorded(edit moved, :rename(group.path_in(history), to))
      and Set.of(Group.all.map(each => each.path_in(moved))).size == Group.all.size {
    history = moved
  }
}

test "a restored field is back in its own group, wherever the groups have gone" (edits: Edits) {
  var history = first_history(), before_drop = Map<Group, History>()
  for step in [Edit.drop(:home), :drop(:street), :drop(:visits), :drop(:guest)] + edits {
    match step {
      :move(group, place) => move(edit history, group, places[place])
      :move_back(group) => move(edit history, group, group.first_path)
      :drop(group) => if path_of(history, "{group.name}_note") is some(path) {
        before_drop[group] = history
        history.record([:drop(path)])
      }
      :restore(group) => if before_drop.get(group) is some(then) {
        path = "{group.path_in(then)}.{group.name}_note"
        if is_recorded(edit history, :restore(path)) {
          expect group.around("note", history) == group.path_in(history)
          _ = before_drop.swap_remove(group)
        } else {
          expect Group.all.any(each => each.path_in(history) != each.path_in(then))
        }
      }
    }
  }
}
