// How a rename alters a layout. What moves is checked against `staying`, the layout without it.

part of layouts

fn Layout.rename(edit self, from: Str, to: Str) fails ChangeError {
  // Every field keeps its id, and nothing changes but the paths that were named.
  claim if succeeds {
    every id, field in old @fields { @fields.has(id) and is_renamed(field, @fields[id], from, to) }
  }

  claim if succeeds {
    every id, list in old @lists {
      @lists.has(id) and paths.is_renamed(list.path, @lists[id].path, from, to)
    }
  }

  var staying = copy self
  staying.remove(from)
  outer = staying.list_around(from)
  staying.check_stays_in(outer, from, to)
  lists = renamed(@lists, from, to, staying)
  fields = renamed(@fields, from, to, staying)
  prove every a, first in @lists {
    every b, second in @lists { a == b or lists[a].path != lists[b].path }
  } by {
    paths.renaming_keeps_apart(first.path, second.path, from, to)
  }

  prove every a, first in @fields {
    every b, second in @fields { a == b or fields[a].path != fields[b].path }
  } by {
    paths.renaming_keeps_apart(first.path, second.path, from, to)
  }

  prove have_same_lists(fields, @fields)
  prove every id, field in fields { @fields.has(id) and field.list == @fields[id].list }
  prove every field_id, field in fields {
    every id, list in lists { (field.list == id) == paths.is_within(field.path, list.path) }
  } by {
    renaming_keeps_place(self, staying, field_id, id, field.path, list.path, from, to)
  }

  // A restore asks where the groups and the list around a path have gone. A field or a plain list
  // is never around one, even if it has taken a group's name, so its rename is left out of the
  // journal.
  list = @list_id_of(from) else outer
  journal = if @id_of(from) is none { @journal.after_rename(from, to, list) } else { copy @journal }
  @fields = fields
  @lists = lists
  @list_ids = ids_by_path(@lists)
  @journal = journal
}

// Fails unless `to` is inside `outer`, the list that `from` is in, or outside every list if that's
// none.
fn Layout.check_stays_in(self, outer: FieldId?, from: Str, to: Str) fails ChangeError {
  if @list_around(to) == outer { return }

  // The list's own path isn't inside it, but what's renamed to that would merge with the list, and
  // not leave it.
  if outer is some(id) and @lists[id].path == to { fail :clashes_with_list(path: to, list: to) }
  fail :crosses_list(from, to)
}

// What a rename needs of a field or a list.
trait Movable {
  current_path(self) -> Str
  outer_list(self) -> FieldId?
  with_path(self, path: Str) -> Self
}

Field is Movable {
  fn current_path(self) -> Str { @path }
  fn outer_list(self) -> FieldId? { @list }
  fn with_path(self, path: Str) -> Field { @moved_to(path) }
}

ListLayout is Movable {
  fn current_path(self) -> Str { @path }
  fn outer_list(self) -> FieldId? { none }
  fn with_path(self, path: Str) -> ListLayout { ListLayout { path } }
}

// Moves the fields or the lists that are within `from`, each to a path that's free.
fn renamed<T: Movable + Copy + Owned>(
  members: Map<FieldId, T>,
  from: Str,
  to: Str,
  staying: Layout,
) -> Map<FieldId, T> fails ChangeError {
  claim if succeeds { have_same_ids(result, members) }
  claim if succeeds {
    every id, before in members { is_moved(before, result[id], from, to, staying) }
  }

  var moved = copy members
  for id, member in members {
    invariant have_same_ids(moved, members)
    invariant every each, before in members {
      if _rest.has(each) {
        identical(moved[each], before)
      } else {
        is_moved(before, moved[each], from, to, staying)
      }
    }

    if not paths.is_within(member.current_path(), from) { continue }
    path = paths.renamed(member.current_path(), from, to)
    staying.check_free(path, member.outer_list())
    moved[id] = member.with_path(path)
  }

  moved
}

spec fn is_moved<T: Movable + Copy + Owned>(
  before: T,
  after: T,
  from: Str,
  to: Str,
  staying: Layout,
) -> Bool {
  identical(after, before.with_path(after.current_path()))
    and paths.is_renamed(before.current_path(), after.current_path(), from, to)
    and if paths.is_within(before.current_path(), from) {
      staying.is_free(after.current_path(), before.outer_list())
    }
}

spec fn have_same_ids<T>(a: Map<FieldId, T>, b: Map<FieldId, T>) -> Bool {
  a.size == b.size
    and (every at in 0..a.size { a.key_at(at) == b.key_at(at) })
    and every id: FieldId { a.has(id) == b.has(id) }
}

proof fn renaming_keeps_place(
  before: Layout,
  staying: Layout,
  field_id: FieldId,
  list_id: FieldId,
  field_path: Str,
  list_path: Str,
  from: Str,
  to: Str,
) {
  require before.fields.has(field_id), before.lists.has(list_id)
  require staying.is_without(from, before), staying.list_around(from) == staying.list_around(to)
  require paths.is_renamed(before.fields[field_id].path, field_path, from, to)
  require paths.is_renamed(before.lists[list_id].path, list_path, from, to)
  require staying.fields.has(field_id) or staying.is_free(field_path, before.fields[field_id].list)
  require staying.lists.has(list_id) or staying.is_free(list_path, none)

  claim (before.fields[field_id].list == list_id) == paths.is_within(field_path, list_path)

  field = before.fields[field_id]
  list = before.lists[list_id]
  prove (field.list == list_id) == paths.is_within(field.path, list.path)
}

spec fn is_renamed(before: Field, after: Field, from: Str, to: Str) -> Bool {
  after.differs_only_in_path(before) and paths.is_renamed(before.path, after.path, from, to)
}

spec fn have_same_lists(a: Map<FieldId, Field>, b: Map<FieldId, Field>) -> Bool {
  a.size == b.size and every at in 0..a.size { a.value_at(at).list == b.value_at(at).list }
}
