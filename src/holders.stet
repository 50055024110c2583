// Follows the groups and the list that held a dropped path, to see whether any has another name by
// now. A group has no identity, so each is followed by its name.

import ./fields { FieldId }
import ./journal { Event }
import ./paths

internal data Move { then: Text, now: Text }

// Finds the outermost holder of a path that the events since its drop have left somewhere else.
// `list` is the one that the path was in.
internal fn moved_holder(path: Str, list: FieldId?, events: [read Event]) -> Move? {
  if not events.any(event => event is :rename(_, _, _)) { return none }
  (holders, restores) = (paths.around(path), restores_by_drop(events))
  for depth, then in holders {
    now = followed(then, list, events, restores)

    // Renaming "a.b" to "a" and back takes the name "a" along, though only "a.b" was meant.
    is_in_next = holders.get(depth + 1) is some(next) and paths.is_within(now, next)
    if now != then and not is_in_next { return Move { then, now } }
  }

  none
}

fn followed(holder: Str, list: FieldId?, events: [read Event], restores: Map<Int, Int>) -> Text {
  // A holder that was dropped under another name is lost, and isn't the next group of that name.
  var path: Text = holder, is_lost = false, at = 0
  while events.get(at) is some(event) {
    match event {
      :rename(from, to, renamed_list) if paths.is_within(path, from) => {
        if (renamed_list is none or renamed_list == list) and not (is_lost and from == path) {
          path = paths.renamed(path, from, to)
          if path == holder { is_lost = false }
        }
      }
      :drop(dropped, _) if paths.is_within(path, dropped) => {
        // Nothing that happens between a drop and its restore is about what the drop took.
        if restores.get(at) is some(restore) { at = restore } else { is_lost = path != holder }
      }
      else => {}
    }

    at += 1
  }

  path
}

// For the position of each drop that was undone, gives that of its restore.
fn restores_by_drop(events: [read Event]) -> Map<Int, Int> {
  var restores = Map<Int, Int>()
  for at, event in events {
    if event is :restore(_, between) and between < at { restores[at - between - 1] = at }
  }

  restores
}
