// The changes that a user can record, and why one may be refused.

import ./values { FieldType, Value }

pub type Change =
  // Adds a field with a new identity. A row whose layout lacks the field reads as `default`.
  | add(path: Text, field_type: FieldType, default: Value)

pub type ChangeError =
  | invalid_path(Text)
  | path_taken(path: Text, other: Text)
  | unfit_default(path: Text, default: Value, field_type: FieldType)

pub ChangeError is Shown {
  fn text(self) -> Text {
    match self {
      :invalid_path(path) => "the path \"{path}\" has an empty name"
      :path_taken(path, other) => "{path} clashes with the field {other}"
      :unfit_default(path, default, field_type) =>
        "{path} has the default {default}, which doesn't fit {field_type}"
    }
  }
}
