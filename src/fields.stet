import ./casts { can_cast, cast, is_unchanged }
import ./changes { ChangeError }
import ./lineages { Lineage }
import ./readings { applied, stays_exact }
import ./steps { Method, SharedConversion, Step }
import ./values { FieldType, Value }

// A field or a list keeps its id through every change, and no other in its history ever has it.
pub type FieldId = distinct Int

// A field as it is in one layout. A plain list's values are one too, with the list's id and path.
pub type Field {
  pub readonly path: Text,
  // The list whose items have this field, or none if the row itself has it.
  pub readonly list: FieldId?,
  pub readonly field_type: FieldType,
  // What a new row or item gets if it leaves this field out. With none, it has to give a value.
  pub readonly default: Value?,
  // What a row reads as if its own layout lacks this field: the default that it was added with,
  // in the field's present type. Only a plain list has none, since its items can't lack their
  // value.
  pub readonly backfill: Value?,
  // Each cast of the backfill starts from this, as each cast of a row starts from what was stored.
  uncast_backfill: Value?,
  is_uncast_backfill_exact: Bool = true,
  // The conversions that the field has been through, oldest first.
  internal readonly conversions: List<Converted> = [],
}
  claim if @backfill is some(value) { @field_type.holds(value) }
  claim if @default is some(value) { @field_type.holds(value) }
  claim if @uncast_backfill is some(uncast) {
    @backfill is not none and identical(cast(uncast, @field_type), @backfill)
  } else {
    @backfill is none
  }

internal data Converted { name: Text, conversion: SharedConversion, from: FieldType, to: FieldType }

internal fn Converted.forward(self) -> Step {
  claim result.method is :conversion(_, mapping) and identical(mapping, @conversion.forward)

  Step { from: @from, to: @to, method: :conversion(@name, @conversion.forward) }
}

internal fn Converted.backward(self) -> Step? {
  claim if result is some(step) {
    step.method is :conversion(_, mapping) and identical(some(mapping), @conversion.backward)
  }

  Step { from: @to, to: @from, method: :conversion(@name, try @conversion.backward) }
}

internal fn Field.new(path: Str, list: FieldId?, field_type: FieldType, default: Value?) -> Field
    fails ChangeError {
  claim if succeeds { result.list == list and identical(result.backfill, default) }
  claim if succeeds { result.agrees_with(Lineage.added(path, field_type, default)) }

  if default is some(value) and not field_type.holds(value) {
    fail :unfit_default(path, value, field_type)
  }

  Field { path, list, field_type, default, backfill: default, uncast_backfill: default }
}

internal fn Field.with_default(self, default: Value?) -> Field fails ChangeError {
  claim if succeeds { identical(result, Field { ..self, default }) }

  if default is some(value) and not @field_type.holds(value) {
    fail :unfit_default(@path, value, @field_type)
  }

  Field { ..self, default }
}

internal fn Field.retyped(self, to: FieldType) -> Field fails ChangeError {
  claim if succeeds { result.follows(self, Step { from: @field_type, to }) }
  claim if succeeds { result.descends_from(self) and not @is_converted_to(result) }
  claim if succeeds {
    every lineage: Lineage {
      if @agrees_with(lineage) { result.agrees_with(lineage.retyped(to)) }
    }
  }

  if not can_cast(@field_type, to) { fail :needs_conversion(@path, @field_type, to) }
  step = Step { from: @field_type, to }
  backfill = @carry(:first, @uncast_backfill, step)
  Field { ..self, field_type: to, default: @carry(:present, @default, step), backfill }
}

internal fn Field.converted(self, to: FieldType, name: Str, conversion: SharedConversion) -> Field
    fails ChangeError {
  spec method = Method.conversion(name, conversion.forward)

  claim if succeeds { result.follows(self, Step { from: @field_type, to, method }) }
  claim if succeeds { result.descends_from(self) }
  claim if succeeds {
    every lineage: Lineage {
      if @agrees_with(lineage) { result.agrees_with(lineage.converted(to, name, conversion)) }
    }
  }

  converted = Converted { name, conversion, from: @field_type, to }
  step = converted.forward()
  backfill = @carry(:first, @backfill, step)
  Field {
    path: @path,
    list: @list,
    field_type: to,
    default: @carry(:present, @default, step),
    backfill,
    uncast_backfill: backfill,
    is_uncast_backfill_exact: @is_backfill_exact()
      and @backfill is some(value)
      and (step.is_exact() or step.keeps_null(value)),
    conversions: @conversions + [converted],
  }
}

// A change of type keeps the path, and carries the default. One that was cleared stays cleared.
spec fn Field.follows(self, before: Field, step: Step) -> Bool {
  @path == before.path
    and @field_type == step.to
    and if before.default is some(value) {
      @default is not none and identical(@default, step.apply(value))
    } else {
      @default is none
    }
}

// The default that a field was added with, or the one for new rows.
type WhichDefault = first | present

// Takes a default through a change of type. The first one has to be tried first, since if both are
// in the way, setting a new default wouldn't help.
fn Field.carry(self, which: WhichDefault, default: Value?, step: Step) -> Value? fails ChangeError {
  value = try default
  step.apply(value) else match (which, step.method) {
    (:first, :cast) => fail :unfit_first_default(@path, value, step.to)
    (:first, :conversion(name, _)) => fail :unconverted_first_default(@path, value, name)
    (:present, :cast) => fail :unfit_default(@path, value, step.to)
    (:present, :conversion(name, _)) => fail :unconverted_default(@path, value, name)
  }
}

internal fn Field.is_backfill_exact(self) -> Bool {
  @is_uncast_backfill_exact
    and @uncast_backfill is some(uncast)
    and @backfill is some(backfill)
    and is_unchanged(uncast, backfill)
}

internal fn Field.moved_to(self, path: Str) -> Field { Field { ..self, path } }

internal spec fn Field.differs_only_in_path(self, other: Field) -> Bool {
  identical(self, Field { ..other, path: @path })
}

internal spec fn Field.differs_only_in_default(self, other: Field) -> Bool {
  identical(self, Field { ..other, default: @default })
}

// Whether this is as the changes say. Its backfill comes from the first default alone.
internal spec fn Field.agrees_with(self, lineage: Lineage) -> Bool {
  @path.bytes == lineage.path
    and @field_type == lineage.field_type
    and identical(@default, lineage.default)
    and identical(@conversions[..], lineage.conversions[..])
    and if lineage.first_default is some(first) {
      @uncast_backfill is not none
        and identical(@uncast_backfill, applied(first, @conversions))
        and @is_uncast_backfill_exact == stays_exact(first, @conversions)
    } else {
      @uncast_backfill is none and @is_uncast_backfill_exact == @conversions.is_empty()
    }
}

// Whether this could be the same field later on. Conversions are only ever added to the end, and
// nothing else alters the value that the backfill is cast from.
internal spec fn Field.descends_from(self, earlier: Field) -> Bool {
  @list == earlier.list
    and earlier.conversions.size <= @conversions.size
    and identical(@conversions[..earlier.conversions.size], earlier.conversions[..])
    and (earlier.is_converted_to(self) or identical(@uncast_backfill, earlier.uncast_backfill))
}

// Whether a conversion was recorded between this and the same field in another layout.
pub spec fn Field.is_converted_to(self, other: Field) -> Bool {
  @conversions.size != other.conversions.size
}
