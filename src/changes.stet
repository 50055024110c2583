// The changes that a user can record, and why one may be refused.

import ./values { FieldType, Value }

// What a list holds: plain values of one type, or records whose fields are added afterward.
pub type ItemType = values(FieldType) | records

pub type Change =
  // Adds a field with a new identity. A row whose layout lacks the field reads as `default`.
  | add(path: Text, field_type: FieldType, default: Value)
  // Renames a field, or a group or a list with all that's in it. To nest a field or take it out of
  // a group, rename it, as from "city" to "address.city".
  | rename(from: Text, to: Text)
  // Drops a field, or a group or a list with all that's in it.
  | drop(path: Text)
  // Sets what new rows get if they leave the field out. Old rows read as they did before.
  | set_default(path: Text, default: Value)
  // Makes new rows give a value for the field. Old rows read as they did before.
  | clear_default(path: Text)
  // Widens or narrows a number, or makes a field optional or required.
  | retype(path: Text, to: FieldType)
  // Changes a field's type or its unit, by the name of one of the history's conversions.
  | convert(path: Text, to: FieldType, conversion: Text)
  // Adds a list with a new identity. A row whose layout lacks the list has no items.
  | add_list(path: Text, item_type: ItemType)
  // Undoes the latest drop of this path that hasn't been undone. All that it took comes back as it
  // was then, with its identity, so older rows have their values again. A group or a list that held
  // the path, and was renamed since, has to be renamed back first.
  | restore(path: Text)

pub type ChangeError =
  | no_such_field(Text)
  | invalid_path(Text)
  | path_taken(path: Text, other: Text)
  | clashes_with_list(path: Text, list: Text)
  | unfit_default(path: Text, default: Value, field_type: FieldType)
  | needs_conversion(path: Text, from: FieldType, to: FieldType)
  | unknown_conversion(Text)
  | unconverted_default(path: Text, default: Value, conversion: Text)
  // These are for the default that a field was added with, in the unit that the field has now.
  | unfit_first_default(path: Text, default: Value, field_type: FieldType)
  | unconverted_first_default(path: Text, default: Value, conversion: Text)
  | list_in_list(path: Text, outer: Text)
  | crosses_list(from: Text, to: Text)
  | list_has_no_default(Text)
  | list_of_records(Text)
  | no_such_drop(Text)
  | outside_its_list(Text)
  | needs_renaming_back(path: Text, from: Text, to: Text)

pub ChangeError is Shown {
  fn text(self) -> Text {
    match self {
      :no_such_field(path) => "there's no field {path} to change"
      :invalid_path(path) => "the path \"{path}\" has an empty name"
      :path_taken(path, other) => "{path} clashes with the field {other}"
      :clashes_with_list(path, list) => "{path} clashes with the list {list}"
      :unfit_default(path, default, field_type) =>
        "{path} has the default {default}, which doesn't fit {field_type}"
      :needs_conversion(path, from, to) => "{path} needs a conversion to go from {from} to {to}"
      :unknown_conversion(name) => "the history wasn't given a conversion called {name}"
      :unconverted_default(path, default, name) =>
        "{path} has the default {default}, which the conversion {name} has to convert"
      :unfit_first_default(path, default, field_type) =>
        "{first_default(path, default)}, doesn't fit {field_type}"
      :unconverted_first_default(path, default, name) =>
        "{first_default(path, default)}, has to be converted by the conversion {name}"
      :list_in_list(path, outer) => "the list {path} can't be inside the list {outer}"
      :crosses_list(from, to) => "renaming {from} to {to} would move it into or out of a list"
      :list_has_no_default(path) => "{path} is a list, so it has no default"
      :list_of_records(path) => "{path} is a list of records, so only its fields have types"
      :no_such_drop(path) => "there's no drop of {path} to undo"
      :outside_its_list(path) =>
        "{path} can't be restored until its list is restored or renamed back"
      :needs_renaming_back(path, from, to) =>
        "{path} can't be restored until {from} is renamed back to {to}"
    }
  }
}

fn first_default(path: Str, default: Value) -> Text {
  "the default that {path} was added with, which older rows still read as {default}"
}
