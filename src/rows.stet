import ./values { FieldType, Value }

// Values by the full paths of their fields.
pub type Values = Map<Text, Value>

// A row's values, tagged with the version of the layout that it was written under.
pub data Row { version: Int, values: Values }

// The paths are those of the row's own layout. None of these holds a value of the row.
pub type RowError =
  | wrong_layout(expected: Int, found: Int)
  | missing_field(Text)
  | unknown_field(Text)
  | repeated_field(Text)
  | wrong_type(path: Text, expected: FieldType)
  | does_not_fit(path: Text, wanted: FieldType)
  | not_converted(path: Text, conversion: Text, wanted: FieldType)

pub RowError is Shown {
  fn text(self) -> Text {
    match self {
      :wrong_layout(expected, found) => "the row has layout {found}, and not {expected}"
      :missing_field(path) => "the row has no value for {path}"
      :unknown_field(path) => "the row has {path}, which isn't a field of its layout"
      :repeated_field(path) => "the row has {path} twice"
      :wrong_type(path, expected) => "the row's {path} isn't of the type {expected}"
      :does_not_fit(path, wanted) => "the row's {path} can't be read as {wanted}"
      :not_converted(path, name, wanted) =>
        "the conversion {name} gave no {wanted} for the row's {path}"
    }
  }
}

// Returns none if the row has no such field, and :null if the field is empty.
pub fn Row.get(self, path: Str) -> read Value? { @values.get(path) }
