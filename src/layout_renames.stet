// How a rename alters a layout. What moves is checked against `staying`, the layout without it.

part of layouts

fn Layout.rename(edit self, from: Str, to: Str) fails ChangeError {
  // Every field keeps its id, and nothing changes but the paths that were named.
  claim if succeeds {
    every id, field in old @fields { @fields.has(id) and is_renamed(field, @fields[id], from, to) }
  }

  claim if succeeds {
    every id, list in old @lists {
      @lists.has(id) and paths.is_renamed(list.path, @lists[id].path, from, to)
    }
  }

  var staying = copy self
  staying.remove(from)
  outer = staying.list_around(from)
  staying.check_stays_in(outer, from, to)
  lists = @renamed_lists(from, to, staying)
  fields = @renamed_fields(from, to, staying)
  prove every id, field in fields { @fields.has(id) and field.list == @fields[id].list }
  prove every field_id, field in fields {
    every id, list in lists { (field.list == id) == paths.is_within(field.path, list.path) }
  } by {
    renaming_keeps_place(self, staying, field_id, id, field.path, list.path, from, to)
  }

  // A restore asks where the groups and the list around a path have gone. A field or a plain list
  // is never around one, even if it has taken a group's name, so its rename is left out of the
  // journal.
  list = @list_id_of(from) else outer
  journal = if @id_of(from) is none { @journal.after_rename(from, to, list) } else { copy @journal }
  @fields = fields
  @lists = lists
  @list_ids = ids_by_path(@lists)
  @journal = journal
}

// Fails unless `to` is inside `outer`, the list that `from` is in, or outside every list if that's
// none.
fn Layout.check_stays_in(self, outer: FieldId?, from: Str, to: Str) fails ChangeError {
  if @list_around(to) == outer { return }

  // The list's own path isn't inside it, but what's renamed to that would merge with the list, and
  // not leave it.
  if outer is some(id) and @lists[id].path == to { fail :clashes_with_list(path: to, list: to) }
  fail :crosses_list(from, to)
}

fn Layout.renamed_lists(self, from: Str, to: Str, staying: Layout) -> Map<FieldId, ListLayout>
    fails ChangeError {
  proved require staying.is_without(from, self)

  claim if succeeds {
    every id: FieldId { result.has(id) == @lists.has(id) }
  }

  claim if succeeds {
    every id, list in @lists {
      paths.is_renamed(list.path, result[id].path, from, to)
        and (staying.lists.has(id) or staying.is_free(result[id].path, none))
    }
  }

  claim if succeeds {
    every a, first in result {
      every b, second in result { a == b or first.path != second.path }
    }
  }

  var renamed = copy @lists
  for id, list in @lists {
    invariant every each: FieldId { renamed.has(each) == @lists.has(each) }
    invariant every each, before in @lists {
      if _rest.has(each) {
        renamed[each].path == before.path
      } else {
        paths.is_renamed(before.path, renamed[each].path, from, to)
      }
    }

    invariant every done, before in @lists {
      _rest.has(done)
        or not paths.is_within(before.path, from)
        or staying.is_free(renamed[done].path, none)
    }

    if not paths.is_within(list.path, from) { continue }
    path = paths.renamed(list.path, from, to)
    staying.check_free(path, none)
    renamed[id].path = path
  }

  prove every a, first in @lists {
    every b, second in @lists { a == b or renamed[a].path != renamed[b].path }
  } by {
    paths.renaming_keeps_apart(first.path, second.path, from, to)
  }

  renamed
}

fn Layout.renamed_fields(self, from: Str, to: Str, staying: Layout) -> Map<FieldId, Field>
    fails ChangeError {
  proved require staying.is_without(from, self)

  claim if succeeds {
    have_distinct_paths(result) and have_same_lists(result, @fields)
  }

  claim if succeeds {
    every id: FieldId { result.has(id) == @fields.has(id) }
  }

  claim if succeeds {
    every id, field in @fields {
      is_renamed(field, result[id], from, to)
        and (staying.fields.has(id) or staying.is_free(result[id].path, field.list))
    }
  }

  var renamed = copy @fields
  for id, field in @fields {
    invariant have_same_lists(renamed, @fields)
    invariant every each: FieldId { renamed.has(each) == @fields.has(each) }
    invariant every done, before in @fields {
      _rest.has(done) or is_renamed(before, renamed[done], from, to)
    }

    invariant every done, before in @fields {
      _rest.has(done)
        or not paths.is_within(before.path, from)
        or staying.is_free(renamed[done].path, before.list)
    }

    invariant every left, before in @fields {
      not _rest.has(left) or identical(renamed[left], before)
    }

    if not paths.is_within(field.path, from) { continue }
    path = paths.renamed(field.path, from, to)
    staying.check_free(path, field.list)
    renamed[id] = field.moved_to(path)
  }

  prove every a, first in @fields {
    every b, second in @fields { a == b or renamed[a].path != renamed[b].path }
  } by {
    paths.renaming_keeps_apart(first.path, second.path, from, to)
  }

  // Stating this here spares the claim a long search.
  prove every id, field in renamed { @fields.has(id) and field.path == renamed[id].path }
  renamed
}

proof fn renaming_keeps_place(
  before: Layout,
  staying: Layout,
  field_id: FieldId,
  list_id: FieldId,
  field_path: Str,
  list_path: Str,
  from: Str,
  to: Str,
) {
  require before.fields.has(field_id), before.lists.has(list_id)
  require staying.is_without(from, before), staying.list_around(from) == staying.list_around(to)
  require paths.is_renamed(before.fields[field_id].path, field_path, from, to)
  require paths.is_renamed(before.lists[list_id].path, list_path, from, to)
  require staying.fields.has(field_id) or staying.is_free(field_path, before.fields[field_id].list)
  require staying.lists.has(list_id) or staying.is_free(list_path, none)

  claim (before.fields[field_id].list == list_id) == paths.is_within(field_path, list_path)

  field = before.fields[field_id]
  list = before.lists[list_id]
  prove (field.list == list_id) == paths.is_within(field.path, list.path)
}

spec fn is_renamed(before: Field, after: Field, from: Str, to: Str) -> Bool {
  after.differs_only_in_path(before) and paths.is_renamed(before.path, after.path, from, to)
}

spec fn have_same_lists(a: Map<FieldId, Field>, b: Map<FieldId, Field>) -> Bool {
  a.size == b.size and every at in 0..a.size { a.value_at(at).list == b.value_at(at).list }
}
