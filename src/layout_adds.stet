// How adding a field or a list alters a layout. Each gets an id that has never been used.

part of layouts

fn Layout.add(edit self, path: Str, field_type: FieldType, default: Value) fails ChangeError {
  // The path goes to an id that has never been used, and the other fields are left alone.
  spec unused = FieldId(old @fields_ever_added)

  claim if succeeds { @fields.has(unused) and @fields[unused].path == path }
  claim every id: FieldId {
    id == unused or identical(@fields.get(id), (old @fields).get(id))
  }

  list = @list_around(path)
  @check_free(path, list)
  field = Field(path, list, field_type, default)
  enter_field(edit @fields, edit @positions, FieldId(@fields_ever_added), field)
  @fields_ever_added += 1
}

fn Layout.add_list(edit self, path: Str, item_type: ItemType) fails ChangeError {
  if @list_around(path) is some(outer) { fail :list_in_list(path, @lists[outer].path) }
  @check_free(path, none)
  id = FieldId(@fields_ever_added)
  if item_type is :values(field_type) {
    enter_field(edit @fields, edit @positions, id, Field(path, id, field_type, none))
  }

  @lists[id] = ListLayout { path }
  @list_ids[path] = id
  @fields_ever_added += 1
}
