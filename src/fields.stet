import ./changes { ChangeError }
import ./values { FieldType, Value }

// A field keeps its id through every change, and no other field of its history ever has it.
pub type FieldId = distinct Int

// A field as it is in one layout.
pub type Field {
  pub readonly path: Text,
  pub readonly field_type: FieldType,
  // What a new row gets if it leaves this field out. With none, it has to give a value.
  pub readonly default: Value?,
  // What a row reads as if its own layout lacks this field: the default that it was added with.
  pub readonly backfill: Value,
}
  claim @field_type.holds(@backfill)

internal fn Field.new(path: Str, field_type: FieldType, default: Value) -> Field fails ChangeError {
  claim if succeeds { identical(result.backfill, default) }

  if not field_type.holds(default) { fail :unfit_default(path, default, field_type) }
  Field { path, field_type, default, backfill: default }
}

internal fn Field.with_default(self, default: Value?) -> Field fails ChangeError {
  claim if succeeds { identical(result, Field { ..self, default }) }

  if default is some(value) and not @field_type.holds(value) {
    fail :unfit_default(@path, value, @field_type)
  }

  Field { ..self, default }
}

internal fn Field.moved_to(self, path: Str) -> Field { Field { ..self, path } }

internal spec fn Field.differs_only_in_path(self, other: Field) -> Bool {
  identical(self, Field { ..other, path: @path })
}
