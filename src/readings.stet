// What a stored value should read as, for the claims. None of this knows about plans or routes.

import ./casts { cast, is_unchanged, is_widening }
import ./fields { Converted, Field }
import ./rows { Values }
import ./steps { Step, through }
import ./values { FieldType, Value }

// `stored` is what the row's layout has for the wanted field's id. Gives none if the row's value
// has no counterpart.
pub spec fn reading(values: Values, stored: Field?, wanted: Field) -> Value? {
  field = stored else return wanted.backfill
  carried(try values.get(field.path), field, wanted)
}

// A value goes through each conversion between the two layouts, and is then cast just once.
internal spec fn carried(value: Value, from: Field, to: Field) -> Value? {
  converted = if from.conversions.size <= to.conversions.size {
    applied(value, to.conversions[from.conversions.size..])
  } else {
    undone(value, from.conversions[to.conversions.size..])
  }

  cast(try converted, to.field_type)
}

// The newest conversion is applied last. Each is given the value in the type that it takes.
internal spec fn applied(value: Value, conversions: [Converted]) -> Value? {
  newest = conversions.last() else return value
  before = try applied(value, conversions[..conversions.size - 1])
  newest.forward().outcome(try cast(before, newest.from))
}

// Whether this one value gets through the conversions with no rounding, and no lossy function.
internal spec fn stays_exact(value: Value, conversions: [Converted]) -> Bool {
  newest = conversions.last() else return true
  older = conversions[..conversions.size - 1]
  stays_exact(value, older)
    and applied(value, older) is some(before)
    and cast(before, newest.from) is some(given)
    and is_unchanged(before, given)
    and (newest.conversion.forward is :exact(_) or (given is :null and newest.to is :optional(_)))
}

// The oldest conversion is undone last.
internal spec fn undone(value: Value, conversions: [Converted]) -> Value? {
  oldest = conversions.first() else return value
  after = try undone(value, conversions[1..])
  (try oldest.backward()).outcome(try cast(after, oldest.to))
}

// Whether reading this field would take undoing a conversion that has no way back.
pub spec fn is_one_way(stored: Field?, wanted: Field) -> Bool {
  opaque

  stored is some(field) and any at in wanted.conversions.size..field.conversions.size {
    field.conversions[at].conversion.backward is none
  }
}

// Whether each conversion on the way is exact, and each cast around them is a widening.
pub spec fn is_lossless(stored: Field?, wanted: Field) -> Bool {
  opaque

  field = stored else return wanted.is_backfill_exact()
  if field.conversions.size <= wanted.conversions.size {
    applies_exactly(
      wanted.conversions[field.conversions.size..],
      field.field_type,
      wanted.field_type,
    )
  } else {
    undoes_exactly(
      field.conversions[wanted.conversions.size..],
      field.field_type,
      wanted.field_type,
    )
  }
}

internal spec fn applies_exactly(conversions: [Converted], from: FieldType, to: FieldType) -> Bool {
  is_widening(conversions.last()?.to else from, to) and every at, each in conversions {
    each.conversion.forward is :exact(_)
      and is_widening(conversions.get(at - 1)?.to else from, each.from)
  }
}

internal spec fn undoes_exactly(conversions: [Converted], from: FieldType, to: FieldType) -> Bool {
  is_widening(conversions.first()?.from else from, to) and every at, each in conversions {
    each.conversion.backward is some(:exact(_))
      and is_widening(conversions.get(at + 1)?.from else from, each.to)
  }
}

internal proof fn forward_steps_apply(steps: [Step], conversions: [Converted], value: Value) {
  about through(steps, value), applied(value, conversions)
  claim if steps.size == conversions.size
      and every at, step in steps { identical(step, conversions[at].forward()) } {
    identical(through(steps, value), applied(value, conversions))
  }

  if not steps.is_empty() and not conversions.is_empty() {
    forward_steps_apply(steps[..steps.size - 1], conversions[..conversions.size - 1], value)
  }
}

internal proof fn backward_steps_undo(steps: [Step], conversions: [Converted], value: Value) {
  about through(steps, value), undone(value, conversions)
  claim if steps.size == conversions.size and every at, step in steps {
    identical(some(step), conversions[steps.size - 1 - at].backward())
  } {
    identical(through(steps, value), undone(value, conversions))
  }

  if not steps.is_empty() and not conversions.is_empty() {
    backward_steps_undo(steps[..steps.size - 1], conversions[1..], value)
  }
}
