// What each drop took, so that a restore can put it back.

import ./fields { Field, FieldId }
import ./layouts { ListLayout }

// The fields and lists that one drop took, as they were then.
internal data Taken { fields: Map<FieldId, Field>, lists: Map<FieldId, ListLayout> }

// Every drop and restore up to some point, newest first. Each layout shares the older entries with
// those before it, so a long history keeps just one copy of what was dropped.
internal type Drops { newest: Frozen<Entry>? }

// A restore takes nothing.
type Entry { path: Text, taken: Taken?, earlier: Drops }

internal fn Drops.empty() -> Drops { Drops { newest: none } }

internal fn Drops.after_drop(self, path: Str, take taken: Taken) -> Drops {
  Drops { newest: Frozen.of(Entry { path, taken, earlier: self }) }
}

internal fn Drops.after_restore(self, path: Str) -> Drops {
  Drops { newest: Frozen.of(Entry { path, taken: none, earlier: self }) }
}

// Returns what was taken by the latest drop of this path that hasn't been undone.
internal fn Drops.latest(self, path: Str) -> Taken? {
  var rest = copy self, undone = 0
  while rest.newest is some(entry) {
    if entry.path == path {
      if entry.taken is some(taken) {
        if undone == 0 { return taken }
        undone -= 1
      } else {
        undone += 1
      }
    }

    rest = entry.earlier
  }

  none
}
