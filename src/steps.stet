// The steps that take a value from the type that it was stored as to the type that it's read as.

import ./casts { cast, is_widening }
import ./values { FieldType, Value }

pub data Step { from: FieldType, to: FieldType }

pub fn Step.is_exact(self) -> Bool { is_widening(@from, @to) }

// Returns none if the value has no counterpart in the new type.
internal fn Step.apply(self, value: Value) -> Value? {
  claim if result is some(made) { @to.holds(made) }

  cast(value, @to)
}

internal fn cast_between(from: FieldType, to: FieldType) -> List<Step> {
  if from == to { [] } else { [Step { from, to }] }
}
