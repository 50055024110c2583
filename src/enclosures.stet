// Follows the groups and the list that enclosed a dropped path, to see whether any has another name
// by now. A group has no identity, so each of these enclosures is followed by its name.

import ./fields { FieldId }
import ./journal { Event }
import ./paths

internal data Enclosure {
  // Its path at the time of the drop.
  then: Text,
  // Where the events so far have left it.
  now: Text,
  // Whether it was dropped while it had another name, and hasn't been restored. Whatever takes that
  // name next is then another group.
  is_lost: Bool = false,
}

// Finds the outermost enclosure of a path that the events since its drop have left somewhere else.
// `list` is the one that the path was in.
internal fn outermost_moved(path: Str, list: FieldId?, events: [read Event]) -> Enclosure? {
  if not events.any(event => event is :rename(_, _, _)) { return none }
  (outers, restores) = (paths.around(path), restores_by_drop(events))
  for depth, then in outers {
    enclosure = followed(then, list, events, restores)

    // Renaming "a.b" to "a" and back takes the name "a" along, though only "a.b" was meant.
    is_in_next = outers.get(depth + 1) is some(next) and paths.is_within(enclosure.now, next)
    if enclosure.has_moved() and not is_in_next { return enclosure }
  }

  none
}

fn followed(then: Str, list: FieldId?, events: [read Event], restores: Map<Int, Int>) -> Enclosure {
  var enclosure = Enclosure { then, now: then }, at = 0
  while events.get(at) is some(event) {
    match event {
      // A rename of another list, or inside one, is about something else with the same name.
      :rename(from, to, renamed_list) if renamed_list is none or renamed_list == list =>
        enclosure.follow_rename(from, to)
      :drop(dropped, _) if paths.is_within(enclosure.now, dropped) => {
        // Nothing that happens between a drop and its restore is about what the drop took.
        if restores.get(at) is some(restore) { at = restore } else { enclosure.follow_drop() }
      }
      else => {}
    }

    at += 1
  }

  enclosure
}

fn Enclosure.has_moved(self) -> Bool { @now != @then }

// One that's dropped under its own name isn't lost, but counts as the next group to take that name.
fn Enclosure.follow_drop(edit self) { @is_lost = @has_moved() }

fn Enclosure.follow_rename(edit self, from: Str, to: Str) {
  if not paths.is_within(@now, from) { return }

  // If it's lost, this renames the group that took its name. It moves only with a group around it.
  if @is_lost and from == @now { return }
  @now = paths.renamed(@now, from, to)

  // Back under its own name, it's as if it had been dropped there.
  if not @has_moved() { @is_lost = false }
}

// For the position of each drop that was undone, gives that of its restore.
fn restores_by_drop(events: [read Event]) -> Map<Int, Int> {
  var restores = Map<Int, Int>()
  for at, event in events {
    if event is :restore(_, between) and between < at { restores[at - between - 1] = at }
  }

  restores
}
