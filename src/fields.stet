import ./values { FieldType, Value }

// A field keeps its id through every change, and no other field of its history ever has it.
pub type FieldId = distinct Int

// A field as it is in one layout.
pub type Field {
  pub readonly path: Text,
  pub readonly field_type: FieldType,
  // What a new row gets if it leaves this field out.
  pub readonly default: Value,
}

internal fn Field.new(path: Str, field_type: FieldType, default: Value) -> Field {
  Field { path, field_type, default }
}
