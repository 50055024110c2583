// How a restore alters a layout. Each thing that comes back needs a free path, as a new one does.

part of layouts

fn Layout.restore(edit self, path: Str) fails ChangeError {
  taken = @drops.latest(path) else fail :no_such_drop(path)
  for id, list in taken.lists { @put_back_list(id, list) }
  for id, field in taken.fields { @put_back_field(id, field) }
  @sort()
  @drops = @drops.after_restore(path)
}

fn Layout.put_back_list(edit self, id: FieldId, list: ListLayout) fails ChangeError {
  @check_free(list.path, none)
  @lists[id] = list
  @list_ids[list.path] = id
}

fn Layout.put_back_field(edit self, id: FieldId, field: Field) fails ChangeError {
  // An item's field needs its own list, which may since have been dropped or renamed.
  if field.list is some(list) {
    outer = @lists.get(list) else fail :outside_its_list(field.path)
    if not paths.is_within(field.path, outer.path) { fail :outside_its_list(field.path) }
    if id != list and field.path == outer.path { fail :path_taken(field.path, outer.path) }
  }

  @check_free(field.path, field.list)
  @fields[id] = field
  @positions.get_or_insert(field.list, []).push(@fields.size - 1)
}

// Puts the fields and lists back in the order that they were added.
fn Layout.sort(edit self) {
  @lists = sorted_by_id(@lists)
  @fields = sorted_by_id(@fields)
  @positions = positions_by_list(@fields)
}

fn sorted_by_id<T: Copy + Owned>(items: Map<FieldId, T>) -> Map<FieldId, T> {
  Map.of(items.keys().sorted_by(id => Int(id)), id => (id, items[id]))
}
