// What each drop took, so that a restore can put it back.

import ./changes { Change }
import ./fields { Field, FieldId }
import ./layouts { ListLayout }
import ./holders { Event }
import ./lineages { Absence }

// The fields and lists that one drop took, as they were then.
internal data Taken { fields: Map<FieldId, Field>, lists: Map<FieldId, ListLayout> }

// The list that this was part of, if it was some of an item's fields.
internal fn Taken.outer_list(self) -> FieldId? {
  if @lists.is_empty() { @fields.value_at(0).list } else { none }
}

// Every drop and restore up to some point, and every rename of a group or a list, newest first.
// Each layout shares the older entries with those before it, so a long history keeps just one copy
// of what was dropped.
internal type Drops { newest: Frozen<Entry>? }

// Only a drop takes anything.
type Entry { event: Event, taken: Taken? = none, earlier: Drops }
  claim (@taken is not none) == (@event is :drop(_))

  // A drop never takes what's already gone.
  claim if @taken is some(taken) { @earlier.holds_none_of(taken) }

internal fn Drops.empty() -> Drops { Drops { newest: none } }

internal fn Drops.after_drop(self, path: Str, take taken: Taken) -> Drops {
  proved require @holds_none_of(taken)

  Drops { newest: Frozen.of(Entry { event: :drop(path), taken, earlier: self }) }
}

internal fn Drops.after_restore(self, path: Str) -> Drops {
  Drops { newest: Frozen.of(Entry { event: :restore(path), earlier: self }) }
}

internal fn Drops.after_rename(self, from: Str, to: Str, list: FieldId?) -> Drops {
  claim every member: Member { identical(result.holding(member), @holding(member)) }

  Drops { newest: Frozen.of(Entry { event: :rename(from, to, list), earlier: self }) }
}

// Returns what was taken by the latest drop of this path that hasn't been undone, and how many
// entries came after that.
internal fn Drops.latest(self, path: Str) -> (Taken, Size)? {
  claim if result is some((taken, _)) {
    every member: Member {
      identical(@taken_at(path, 0, member), if taken.has(member) { some(taken) } else { none })
    }
  }

  var rest: read Drops = self, undone = 0, passed: Size = 0
  while rest.newest is some(entry) {
    invariant undone >= 0
    invariant every member: Member {
      identical(@taken_at(path, 0, member), rest.taken_at(path, undone, member))
    }

    match entry.event {
      :drop(dropped) if dropped == path => {
        if undone == 0 { return (try entry.taken, passed) }
        undone -= 1
      }
      :restore(restored) if restored == path => undone += 1
      else => {}
    }

    rest = entry.earlier
    passed += 1
  }

  none
}

// Returns the newest events, in the order that they happened.
internal fn Drops.last_events(self, count: Size) -> List<read Event> {
  var events = List<read Event>(), rest: read Drops = self
  while events.size < count and rest.newest is some(entry) {
    events.push(entry.event)
    rest = entry.earlier
  }

  events.reverse()
  events
}

// What the entries mean, for the claims.

// A plain list is there twice, as a list and as a field.
internal type Member = field(FieldId) | list(FieldId)

internal spec fn Taken.has(self, member: Member) -> Bool {
  match member {
    :field(id) => @fields.has(id)
    :list(id) => @lists.has(id)
  }
}

internal spec data Held { taken: Taken, absence: Absence }

// The drop that took this, unless it has been undone.
internal spec fn Drops.holding(self, member: Member) -> Held? {
  claim if result is some(held) { held.taken.has(member) }

  entry = try @newest
  if entry.event is :drop(path) and entry.taken is some(taken) and taken.has(member) {
    return Held { taken, absence: Absence { path: path.bytes } }
  }

  held = try entry.earlier.holding(member)
  Held { ..held, absence: try held.absence.after(entry.change()) }
}

internal spec fn Drops.absence_of(self, member: Member) -> Absence? { @holding(member)?.absence }

internal spec fn Drops.carries_absences(self, before: Drops, change: Change) -> Bool {
  every member: Member {
    if before.absence_of(member) is some(absence) {
      identical(@absence_of(member), absence.after(change))
    }
  }
}

internal spec fn Drops.holds_none_of(self, taken: Taken) -> Bool {
  every member: Member { not taken.has(member) or @holding(member) is none }
}

// What was taken along with this, if it went in a drop of this path with so many later ones to
// undo.
internal spec fn Drops.taken_at(self, path: Str, later_drops: Int, member: Member) -> Taken? {
  held = try @holding(member)
  if held.absence.path == path.bytes and held.absence.later_drops == later_drops {
    held.taken
  } else {
    none
  }
}

spec fn Entry.change(self) -> Change {
  match @event {
    :drop(path) => :drop(path)
    :restore(path) => :restore(path)
    :rename(from, to, _) => :rename(from, to)
  }
}
