import ./values { FieldType, Value }

// A field keeps its id through every change, and no other field of its history ever has it.
pub type FieldId = distinct Int

// A field as it is in one layout.
pub type Field {
  pub readonly path: Text,
  pub readonly field_type: FieldType,
  // What a new row gets if it leaves this field out.
  pub readonly default: Value,
}

internal fn Field.new(path: Str, field_type: FieldType, default: Value) -> Field {
  Field { path, field_type, default }
}

internal fn Field.moved_to(self, path: Str) -> Field { Field { ..self, path } }

internal spec fn Field.differs_only_in_path(self, other: Field) -> Bool {
  identical(self, Field { ..other, path: @path })
}
