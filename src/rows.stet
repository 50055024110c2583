import ./values { FieldType, Value }

// A row's values by path, tagged with the version of the layout that it was written under.
pub data Row { version: Int, values: Map<Text, Value> }

// These never hold a row's values, so they're safe to log.
pub type RowError =
  | wrong_layout(expected: Int, found: Int)
  | missing_field(Text)
  | unknown_field(Text)
  | repeated_field(Text)
  | wrong_type(path: Text, expected: FieldType)

pub RowError is Shown {
  fn text(self) -> Text {
    match self {
      :wrong_layout(expected, found) => "the row has layout {found}, and not {expected}"
      :missing_field(path) => "the row has no value for {path}"
      :unknown_field(path) => "the row has {path}, which isn't a field of its layout"
      :repeated_field(path) => "the row has {path} twice"
      :wrong_type(path, expected) => "the row's {path} isn't of the type {expected}"
    }
  }
}

// Returns none if the row has no such field, and :null if the field is empty.
pub fn Row.get(self, path: Str) -> read Value? { @values.get(path) }
