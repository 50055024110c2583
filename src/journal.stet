// The changes that a restore has to look back through: each drop with what it took, each restore,
// and each rename of a group or a list.

import ./changes { Change }
import ./fields { Field, FieldId }
import ./layouts { ListLayout }
import ./lineages { Absence }

// The fields and lists that one drop took, as they were then.
internal data Taken { fields: Map<FieldId, Field>, lists: Map<FieldId, ListLayout> }

// The list that this was part of, if it was some of an item's fields.
internal fn Taken.outer_list(self) -> FieldId? {
  if @lists.is_empty() { @fields.value_at(0).list } else { none }
}

internal type Event =
  // What it took is behind a pointer, since a restore passes small entries several times as fast.
  | drop(path: Text, taken: Frozen<Taken>)
  // `events_between` is how many came between the drop that this undid and itself.
  | restore(path: Text, events_between: Size)
  // `list` is the list that `from` was, or was in.
  | rename(from: Text, to: Text, list: FieldId?)

// The events up to one layout, newest first. Each layout shares the older entries with those before
// it, so a long history keeps just one copy of what was dropped.
internal type Journal { newest: Frozen<Entry>? }

type Entry { event: Event, earlier: Journal }
  // A drop never takes what's already gone.
  claim if @event is :drop(_, taken) { @earlier.has_taken_none_of(taken.value) }

internal fn Journal.empty() -> Journal { Journal { newest: none } }

internal fn Journal.after_drop(self, path: Str, take taken: Taken) -> Journal {
  proved require @has_taken_none_of(taken)

  Journal { newest: Frozen.of(Entry { event: :drop(path, Frozen.of(taken)), earlier: self }) }
}

internal fn Journal.after_restore(self, path: Str, drop: DropToUndo) -> Journal {
  Journal { newest: Frozen.of(Entry { event: :restore(path, drop.events_since), earlier: self }) }
}

internal fn Journal.after_rename(self, from: Str, to: Str, list: FieldId?) -> Journal {
  claim every member: Member { identical(result.drop_of(member), @drop_of(member)) }

  Journal { newest: Frozen.of(Entry { event: :rename(from, to, list), earlier: self }) }
}

internal data DropToUndo { taken: Frozen<Taken>, events_since: Size }

// Finds the latest drop of this path that hasn't been undone.
internal fn Journal.drop_to_undo(self, path: Str) -> DropToUndo? {
  claim if result?.taken.value is some(taken) {
    every member: Member {
      identical(@taken_at(path, 0, member), if taken.has(member) { some(taken) } else { none })
    }
  }

  var rest: read Journal = self, undone = 0, passed: Size = 0
  while rest.newest is some(entry) {
    invariant undone >= 0
    invariant every member: Member {
      identical(@taken_at(path, 0, member), rest.taken_at(path, undone, member))
    }

    match entry.event {
      :drop(dropped, taken) if dropped == path => {
        if undone == 0 { return DropToUndo { taken, events_since: passed } }
        undone -= 1
      }
      :restore(restored, _) if restored == path => undone += 1
      else => {}
    }

    rest = entry.earlier
    passed += 1
  }

  none
}

// Returns the events that came after the drop, in the order that they happened.
internal fn Journal.events_since(self, drop: DropToUndo) -> List<read Event> {
  var events = List<read Event>(), rest: read Journal = self
  while events.size < drop.events_since and rest.newest is some(entry) {
    events.push(entry.event)
    rest = entry.earlier
  }

  events.reverse()
  events
}

// What the entries mean, for the claims.

// A plain list is there twice, as a list and as a field.
internal type Member = field(FieldId) | list(FieldId)

internal spec fn Taken.has(self, member: Member) -> Bool {
  match member {
    :field(id) => @fields.has(id)
    :list(id) => @lists.has(id)
  }
}

internal spec data DropInForce { taken: Taken, absence: Absence }

// The drop that took this, unless it has been undone.
internal spec fn Journal.drop_of(self, member: Member) -> DropInForce? {
  claim if result is some(drop) { drop.taken.has(member) }

  entry = try @newest
  if entry.event is :drop(path, taken) and taken.has(member) {
    return DropInForce { taken: taken.value, absence: Absence { path: path.bytes } }
  }

  drop = try entry.earlier.drop_of(member)
  DropInForce { ..drop, absence: try drop.absence.after(entry.event.change()) }
}

internal spec fn Journal.absence_of(self, member: Member) -> Absence? { @drop_of(member)?.absence }

internal spec fn Journal.carries_absences(self, before: Journal, change: Change) -> Bool {
  every member: Member {
    if before.absence_of(member) is some(absence) {
      identical(@absence_of(member), absence.after(change))
    }
  }
}

internal spec fn Journal.has_taken_none_of(self, taken: Taken) -> Bool {
  every member: Member { not taken.has(member) or @drop_of(member) is none }
}

// What was taken along with this, if it went in a drop of this path with so many later ones to
// undo.
internal spec fn Journal.taken_at(self, path: Str, later_drops: Int, member: Member) -> Taken? {
  drop = try @drop_of(member)
  if drop.absence.path == path.bytes and drop.absence.later_drops == later_drops {
    drop.taken
  } else {
    none
  }
}

spec fn Event.change(self) -> Change {
  match self {
    :drop(path, _) => :drop(path)
    :restore(path, _) => :restore(path)
    :rename(from, to, _) => :rename(from, to)
  }
}
