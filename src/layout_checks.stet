// The checks of a path that several kinds of change share.

part of layouts

// Fails unless the path is that of a field, a list or a group.
fn Layout.check_exists(self, path: Str) fails ChangeError {
  if not @fields.any((_, field) => paths.is_within(field.path, path))
      and not @lists.any((_, list) => paths.is_within(list.path, path)) {
    fail :no_such_field(path)
  }
}

// Fails if the path clashes with anything here but `outer`, the list that it's meant to be in.
fn Layout.check_free(self, path: Str, outer: FieldId?) fails ChangeError {
  claim if succeeds { @is_free(path, outer) }

  if not paths.is_valid(path) { fail :invalid_path(path) }
  for id, list in @lists {
    // A plain list has no room for a field, even one that's meant to be in it.
    has_room = id == outer and not @is_plain(id)
    if not has_room and paths.clash(path, list.path) { fail :clashes_with_list(path, list.path) }
  }

  for _, field in @fields {
    if paths.clash(path, field.path) { fail :path_taken(path, field.path) }
  }
}

spec fn Layout.is_free(self, path: Str, outer: FieldId?) -> Bool {
  (every _, field in @fields { field.path != path and not paths.clash(path, field.path) })
    and every id, list in @lists {
      id == outer or (list.path != path and not paths.clash(path, list.path))
    }
}
