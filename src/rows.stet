import ./values { FieldType, Value }

// A row's or an item's values by full path. A plain list's item has one, at the list's own path.
pub type Values = Map<Text, Value>

// A row's values and lists, tagged with the version of the layout that it was written under.
pub data Row { version: Int, values: Values, lists: Map<Text, List<Values>> = Map() }

// What a new row is given for one of its lists. A record's values go by their full paths.
pub type NewItems = values(List<Value>) | records(List<List<(Text, Value)>>)

// The paths are those of the row's own layout. None of these holds a value of the row.
pub type RowError =
  | wrong_layout(expected: Int, found: Int)
  | missing_field(Text)
  | unknown_field(Text)
  | repeated_field(Text)
  | wrong_type(path: Text, expected: FieldType)
  | does_not_fit(path: Text, wanted: FieldType)
  | not_converted(path: Text, conversion: Text, wanted: FieldType)
  | unknown_list(Text)
  | not_a_list(Text)
  | not_a_record(Text)
  | not_a_group(Text)
  | too_large
  // What's wrong with the item at this position, which counts from 0.
  | in_item(position: Int, error: RowError)

pub RowError is Shown {
  fn text(self) -> Text {
    match self {
      :wrong_layout(expected, found) => "the row has layout {found}, and not {expected}"
      :missing_field(path) => "the row has no value for {path}"
      :unknown_field(path) => "the row has {path}, which isn't a field of its layout"
      :repeated_field(path) => "the row has {path} twice"
      :wrong_type(path, expected) => "the row's {path} isn't of the type {expected}"
      :does_not_fit(path, wanted) => "the row's {path} can't be read as {wanted}"
      :not_converted(path, name, wanted) =>
        "the conversion {name} gave no {wanted} for the row's {path}"
      :unknown_list(path) => "the row has items at {path}, which isn't a list of its layout"
      :not_a_list(path) => "the row's {path} isn't a list"
      :not_a_record(path) => "the row's {path} has something other than a record"
      :not_a_group(path) => "the row's {path} is a group, and has to be an object"
      :too_large => "the row's JSON has to be under 1 GiB (1,073,741,824 bytes) to be read back"
      :in_item(position, error) => "{error}, in the item at position {position}"
    }
  }
}

// Returns none if the row has no such field, and :null if the field is empty.
pub fn Row.get(self, path: Str) -> read Value? { @values.get(path) }

// Returns none if the row has no such list.
pub fn Row.items(self, path: Str) -> [Values]? { (try @lists.get(path))[..] }

// Goes through the items in order, and adds the position to a RowError.
internal fn map_items<T, U: Owned, E>(items: [T], make: fn(T) -> U fails RowError | E) -> List<U>
    fails RowError | E {
  List.filled_by(items.size, at => make(items[at]) catch RowError(error) {
    fail RowError.in_item(at, error)
  })
}
