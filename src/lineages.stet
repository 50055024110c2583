// What the recorded changes say about each field, for the claims. A field is followed from its
// `:add` by its name alone, as a user would follow it, and none of this looks at a layout.

import ./casts { cast, is_unchanged }
import ./changes { Change }
import ./fields { Converted }
import ./readings { applied, stays_exact }
import ./rows { Row }
import ./steps { SharedConversion }
import ./values { FieldType, Value }

// Every change up to some point, in one list. As a spec type, it has no limit on its size.
internal spec data Past { changes: List<Change> }

pub spec data Lineage {
  path: List<u8>,
  field_type: FieldType,
  default: Value?,
  first_default: Value,
  conversions: List<Converted>,
}

internal spec fn is_add(change: Change) -> Bool { change is :add(_, _, _) }

// Follows the field whose `:add` had `serial` others before it. Gives none if that's still to come,
// or if the field was dropped.
internal spec fn lineage_of(
  serial: Int,
  changes: [Change],
  known: Map<Text, SharedConversion>,
) -> Lineage? {
  last = try changes.last()
  earlier = changes[..changes.size - 1]
  if last is :add(path, field_type, default) and earlier.count(is_add) == serial {
    Lineage.added(path, field_type, default)
  } else {
    (try lineage_of(serial, earlier, known)).after(last, known)
  }
}

internal proof fn first_default_never_changes(
  serial: Int,
  changes: [Change],
  known: Map<Text, SharedConversion>,
) {
  claim if lineage_of(serial, changes, known) is some(lineage) {
    changes.filter(is_add).get(serial) is some(:add(_, _, default))
      and identical(lineage.first_default, default)
  }
}

internal spec fn Lineage.added(path: [u8], field_type: FieldType, default: Value) -> Lineage {
  Lineage { path, field_type, default, first_default: default, conversions: [] }
}

internal spec fn Lineage.after(
  self,
  change: Change,
  known: Map<Text, SharedConversion>,
) -> Lineage? {
  opaque

  // Only a `:set_default` undoes a `:clear_default`.
  claim if @default is none and change is not :set_default(_, _) and result is some(next) {
    next.default is none
  }

  match change {
    :rename(from, to) if @is_within(from) => Lineage { ..self, path: to.bytes + @path[from.size..] }
    :drop(path) if @is_within(path) => none
    :set_default(path, default) if path.bytes == @path => Lineage { ..self, default }
    :clear_default(path) if path.bytes == @path => Lineage { ..self, default: none }
    :retype(path, to) if path.bytes == @path => @retyped(to)
    :convert(path, to, name) if path.bytes == @path => @converted(to, name, try known.get(name))
    else => self
  }
}

spec fn Lineage.is_within(self, outer: [u8]) -> Bool {
  outer.is_prefix_of(@path) and (@path.size == outer.size or @path[outer.size] == '.')
}

internal spec fn Lineage.retyped(self, to: FieldType) -> Lineage {
  Lineage {
    ..self,
    field_type: to,
    default: if @default is some(value) { cast(value, to) } else { none },
  }
}

internal spec fn Lineage.converted(
  self,
  to: FieldType,
  name: Str,
  conversion: SharedConversion,
) -> Lineage {
  newest = Converted { name, conversion, from: @field_type, to }
  Lineage {
    ..self,
    field_type: to,
    default: if @default is some(value) { newest.forward().outcome(value) } else { none },
    conversions: @conversions + [newest],
  }
}

// The first default, taken through each conversion since, and then cast to the present type.
pub spec fn Lineage.backfill(self) -> Value? {
  cast(try applied(@first_default, @conversions), @field_type)
}

// Whether that took no rounding, and no lossy function.
pub spec fn Lineage.is_backfill_exact(self) -> Bool {
  stays_exact(@first_default, @conversions)
    and applied(@first_default, @conversions) is some(converted)
    and @backfill() is some(backfill)
    and is_unchanged(converted, backfill)
}

pub spec fn Lineage.value_in(self, row: Row) -> Value? { row.values.get(@path) }
