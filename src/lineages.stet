// What the recorded changes say about each field, for the claims. A field is followed from its
// `:add` by its name alone, as a user would follow it, and none of this looks at a layout.

import ./casts { cast, is_unchanged }
import ./changes { Change }
import ./fields { Converted }
import ./readings { applied, stays_exact }
import ./rows { Values }
import ./steps { SharedConversion }
import ./values { FieldType, Value }

// Every change up to some point, in one list. As a spec type, it has no limit on its size.
internal spec data Past { changes: List<Change> }

pub spec data Lineage {
  path: List<u8>,
  field_type: FieldType,
  default: Value?,
  // A plain list has none.
  first_default: Value?,
  conversions: List<Converted>,
  absence: Absence? = none,
}

internal spec data ListLineage { path: List<u8>, absence: Absence? = none }

// Why a field or a list is gone: the path that its drop was given, and how many later drops of that
// path have to be undone first.
pub spec data Absence { path: List<u8>, later_drops: Int = 0 } where later_drops >= 0

// Gives none if this is the restore that brings it back.
internal spec fn Absence.after(self, change: Change) -> Absence? {
  match change {
    :drop(path) if path.bytes == @path => Absence { ..self, later_drops: @later_drops + 1 }
    :restore(path) if path.bytes == @path => if @later_drops == 0 {
      none
    } else {
      Absence { ..self, later_drops: @later_drops - 1 }
    }
    else => self
  }
}

internal spec fn is_add(change: Change) -> Bool { change is :add(_, _, _) | :add_list(_, _) }

// Follows the field whose `:add` had `serial` others before it. Gives none if that's still to come.
internal spec fn lineage_of(
  serial: Int,
  changes: [Change],
  known: Map<Text, SharedConversion>,
) -> Lineage? {
  last = try changes.last()
  earlier = changes[..changes.size - 1]
  if is_add(last) and earlier.count(is_add) == serial {
    Lineage.added_by(last)
  } else {
    (try lineage_of(serial, earlier, known)).after(last, known)
  }
}

// Follows a list in the same way.
internal spec fn list_lineage_of(serial: Int, changes: [Change]) -> ListLineage? {
  last = try changes.last()
  earlier = changes[..changes.size - 1]
  if last is :add_list(path, _) and earlier.count(is_add) == serial {
    ListLineage { path: path.bytes }
  } else {
    (try list_lineage_of(serial, earlier)).after(last)
  }
}

internal spec fn ListLineage.after(self, change: Change) -> ListLineage {
  if @absence is some(absence) {
    return ListLineage { ..self, absence: absence.after(change) }
  }

  match change {
    :rename(from, to) if is_within(@path, from) => ListLineage {
      path: to.bytes + @path[from.size..],
    }
    :drop(path) if is_within(@path, path) => ListLineage {
      ..self,
      absence: Absence { path: path.bytes },
    }
    else => self
  }
}

internal proof fn first_default_never_changes(
  serial: Int,
  changes: [Change],
  known: Map<Text, SharedConversion>,
) {
  claim if lineage_of(serial, changes, known) is some(lineage) {
    changes.filter(is_add).get(serial) is some(change)
      and if change is :add(_, _, default) {
        identical(lineage.first_default, some(default))
      } else {
        lineage.first_default is none
      }
  }
}

internal proof fn restore_undoes_drop(
  serial: Int,
  past: [Change],
  path: Str,
  known: Map<Text, SharedConversion>,
) {
  spec all = past + [Change.drop(path)] + [Change.restore(path)]

  claim identical(lineage_of(serial, all, known), lineage_of(serial, past, known))
  claim identical(list_lineage_of(serial, all), list_lineage_of(serial, past))
}

internal spec fn Lineage.added_by(change: Change) -> Lineage? {
  match change {
    :add(path, field_type, default) => Lineage.added(path, field_type, default)
    :add_list(path, :values(field_type)) => Lineage.added(path, field_type, none)
    else => none
  }
}

internal spec fn Lineage.added(path: [u8], field_type: FieldType, default: Value?) -> Lineage {
  Lineage { path, field_type, default, first_default: default, conversions: [] }
}

internal spec fn Lineage.after(
  self,
  change: Change,
  known: Map<Text, SharedConversion>,
) -> Lineage? {
  opaque

  // Only a `:set_default` undoes a `:clear_default`.
  claim if @default is none and change is not :set_default(_, _) and result is some(next) {
    next.default is none
  }

  // Nothing alters a field while it's gone.
  if @absence is some(absence) { return Lineage { ..self, absence: absence.after(change) } }
  match change {
    :rename(from, to) if is_within(@path, from) => Lineage {
      ..self,
      path: to.bytes + @path[from.size..],
    }
    :drop(path) if is_within(@path, path) => Lineage {
      ..self,
      absence: Absence { path: path.bytes },
    }
    :set_default(path, default) if path.bytes == @path => Lineage { ..self, default }
    :clear_default(path) if path.bytes == @path => Lineage { ..self, default: none }
    :retype(path, to) if path.bytes == @path => @retyped(to)
    :convert(path, to, name) if path.bytes == @path => @converted(to, name, try known.get(name))
    else => self
  }
}

spec fn is_within(path: [u8], outer: [u8]) -> Bool {
  outer.is_prefix_of(path) and (path.size == outer.size or path[outer.size] == '.')
}

internal spec fn Lineage.retyped(self, to: FieldType) -> Lineage {
  Lineage {
    ..self,
    field_type: to,
    default: if @default is some(value) { cast(value, to) } else { none },
  }
}

internal spec fn Lineage.converted(
  self,
  to: FieldType,
  name: Str,
  conversion: SharedConversion,
) -> Lineage {
  newest = Converted { name, conversion, from: @field_type, to }
  Lineage {
    ..self,
    field_type: to,
    default: if @default is some(value) { newest.forward().outcome(value) } else { none },
    conversions: @conversions + [newest],
  }
}

// The first default, taken through each conversion since, and then cast to the present type.
pub spec fn Lineage.backfill(self) -> Value? {
  cast(try applied(try @first_default, @conversions), @field_type)
}

// Whether that took no rounding, and no lossy function.
pub spec fn Lineage.is_backfill_exact(self) -> Bool {
  @first_default is some(first)
    and stays_exact(first, @conversions)
    and applied(first, @conversions) is some(converted)
    and @backfill() is some(backfill)
    and is_unchanged(converted, backfill)
}

pub spec fn Lineage.value_in(self, values: Values) -> Value? { values.get(@path) }
