// How a layout makes rows, and which rows fit it. Where a function takes an optional list, it works
// on one of that list's items, or with none, on the row's own values.

part of layouts

// Makes a row that's tagged with this layout. A field that the row or an item leaves out gets this
// layout's default, and a list that's left out has no items.
pub fn Layout.row(self, take given: List<(Text, Value)>, lists: [(Text, NewItems)] = []) -> Row
    fails RowError {
  claim if succeeds {
    @describes(result) and @is_filled_from(result.values, old given, none)
  }

  claim if succeeds { @has_lists_from(result.lists, lists) }

  row = Row { version: @version, values: @filled(given, none), lists: @new_lists(lists) }
  @validate(row)
  row
}

fn Layout.new_lists(self, given: [(Text, NewItems)]) -> Map<Text, List<Values>> fails RowError {
  claim if succeeds { @has_lists_from(result, given) }

  var lists = Map<Text, List<Values>>()
  for done, (path, items) in given {
    invariant @has_lists_from(lists, given[..done])

    if lists.has(path) { fail :repeated_field(path) }
    id = @list_id_of(path) else fail :unknown_list(path)
    lists[path] = @new_items(items, id)
  }

  for _, list in @lists {
    if not lists.has(list.path) { lists[list.path] = [] }
  }

  lists
}

fn Layout.new_items(self, given: NewItems, list: FieldId) -> List<Values> fails RowError {
  claim if succeeds { @are_items_from(result, given, list) }

  match given {
    :values(values) => values.map(value => @filled([(@lists[list].path, value)], list))
    :records(records) => map_items(records, record => @filled(record, list))
  }
}

fn Layout.filled(self, take given: List<(Text, Value)>, list: FieldId?) -> Values fails RowError {
  claim if succeeds { @is_filled_from(result, old given, list) }

  var values = Values()
  for done, (path, value) in take given {
    invariant every pair in (old given)[..done] { identical(values.get(pair.0), some(pair.1)) }
    invariant every key, _ in values {
      any pair in old given { pair.0 == key }
    }

    if values.has(path) { fail :repeated_field(path) }
    values[path] = value
  }

  positions = @positions_in(list)
  for done, at in positions {
    invariant every earlier in positions[..done] {
      values.has(@fields.value_at(earlier).path) or @fields.value_at(earlier).default is none
    }

    invariant every pair in old given { identical(values.get(pair.0), some(pair.1)) }
    invariant every _, each in @fields {
      (any pair in old given { pair.0 == each.path })
        or not values.has(each.path)
        or identical(values.get(each.path), each.default)
    }

    field = @fields.value_at(at)
    if not values.has(field.path) and field.default is some(default) {
      values[field.path] = default
    }
  }

  values
}

spec fn Layout.has_lists_from(
  self,
  lists: Map<Text, List<Values>>,
  given: [(Text, NewItems)],
) -> Bool {
  (every path, items in lists {
    items.is_empty() or any pair in given { pair.0 == path }
  })
    and every pair in given {
      @list_id_of(pair.0) is some(id)
        and lists.get(pair.0) is some(items)
        and @are_items_from(items, pair.1, id)
    }
}

spec fn Layout.are_items_from(self, items: [Values], given: NewItems, list: FieldId) -> Bool {
  match given {
    :values(values) => items.size == values.size and every at, value in values {
      @lists.get(list) is some(plain) and identical(items[at].get(plain.path), some(value))
    }
    :records(records) => items.size == records.size
      and every at, record in records { @is_filled_from(items[at], record, list) }
  }
}

// A field with no default can't be left out, since a row that fits has a value for each.
spec fn Layout.is_filled_from(
  self,
  values: Values,
  given: [(Text, Value)],
  list: FieldId?,
) -> Bool {
  (every pair in given { identical(values.get(pair.0), some(pair.1)) })
    and every _, field in @fields {
      field.list != list
        or (any pair in given { pair.0 == field.path })
        or identical(values.get(field.path), field.default)
    }
}

// Writes a row as a plain JSON object, for a store that keeps the tag somewhere else.
pub fn Layout.encode_untagged(self, row: Row) -> Text fails RowError {
  claim if succeeds { result.size <= json.max_size }

  row_json.encode(self, row)
}

// Makes a row from a plain JSON object, as `row` does from a list of values.
pub fn Layout.decode_untagged(self, source: [u8]) -> Row fails json.Error | RowError | TooDeep {
  row_json.decode(self, source)
}

// Fails unless the row has this layout's tag and exactly its lists, and it and its items have
// exactly their fields, each with a value of its type.
pub fn Layout.validate(self, row: Row) fails RowError {
  claim succeeds == @describes(row)

  if row.version != @version { fail :wrong_layout(@version, row.version) }
  @check_fits(row.values, none)
  for id, list in @lists {
    items = row.lists.get(list.path) else fail :missing_field(list.path)
    for at, item in items {
      @check_fits(item, id) catch error { fail :in_item(at, error) }
    }
  }

  proof pigeonhole(@lists.entry_list(), entry => entry.value.path, row.lists.keys())
  if row.lists.size == @lists.size { return }
  for path, _ in row.lists {
    if @list_id_of(path) is none { fail :unknown_list(path) }
  }
}

fn Layout.check_fits(self, values: Values, list: FieldId?) fails RowError {
  claim succeeds == @fits(values, list)

  positions = @positions_in(list)
  for at in positions {
    field = @fields.value_at(at)
    value = values.get(field.path) else fail :missing_field(field.path)
    if not field.field_type.holds(value) { fail :wrong_type(field.path, field.field_type) }
  }

  // Every field has a value, so there's nothing else if the sizes are the same.
  proof pigeonhole(positions, at => @fields.entry_list().get(at)?.value.path else "", values.keys())
  if values.size == positions.size { return }
  for path, _ in values {
    if not (@id_of(path) is some(id) and @fields[id].list == list) { fail :unknown_field(path) }
  }
}

// Returns the items of a row that fits, by their list's identity. There are none if this layout
// lacks the list.
pub fn Layout.items_in(self, row: Row, list: FieldId) -> [Values] {
  if @lists.get(list) is some(known) and row.items(known.path) is some(items) { items } else { [] }
}

pub spec fn Layout.describes(self, row: Row) -> Bool {
  row.version == @version
    and @fits(row.values, none)
    and (every path, _ in row.lists { @list_id_of(path) is not none })
    and every id, list in @lists {
      row.lists.get(list.path) is some(items) and every item in items { @fits(item, id) }
    }
}

pub spec fn Layout.fits(self, values: Values, list: FieldId?) -> Bool {
  (every path, _ in values {
    @id_of(path) is some(id) and @fields.get(id) is some(field) and field.list == list
  })
    and every _, field in @fields {
      if field.list == list {
        values.get(field.path) is some(value) and field.field_type.holds(value)
      }
    }
}
