// How a drop alters a layout. What it takes is kept, so that a restore can put it back.

part of layouts

fn Layout.drop(edit self, path: Str) fails ChangeError {
  claim if succeeds { @differs_only_in_drops(old self) }
  claim if succeeds {
    every id, field in old @fields {
      identical(
        @journal.absence_of(:field(id)),
        if paths.is_within(field.path, path) { some(Absence { path: path.bytes }) } else { none },
      )
    }
  }

  claim if succeeds {
    every id, list in old @lists {
      identical(
        @journal.absence_of(:list(id)),
        if paths.is_within(list.path, path) { some(Absence { path: path.bytes }) } else { none },
      )
    }
  }

  claim if succeeds { @journal.carries_absences(old @journal, :drop(path)) }

  taken = Taken {
    fields: @fields.filter((_, field) => paths.is_within(field.path, path)),
    lists: @lists.filter((_, list) => paths.is_within(list.path, path)),
  }

  @remove(path)
  @journal = @journal.after_drop(path, taken)
}

fn Layout.remove(edit self, path: Str) fails ChangeError {
  claim @is_without(path, old self)

  @check_exists(path)

  // A list that goes takes its fields along, since their paths are within its own.
  prove every _, field in @fields {
    every id, list in @lists {
      if field.list == id and paths.is_within(list.path, path) { paths.is_within(field.path, path) }
    }
  } by {
    paths.nesting_is_a_tree(field.path, list.path, path)
  }

  @fields.retain((_, field) => not paths.is_within(field.path, path))
  @lists.retain((_, list) => not paths.is_within(list.path, path))
  @list_ids = ids_by_path(@lists)
  @positions = positions_by_list(@fields)
}

spec fn Layout.is_without(self, path: Str, before: Layout) -> Bool {
  (every id, field in before.fields {
    identical(@fields.get(id), if paths.is_within(field.path, path) { none } else { some(field) })
  })
    and (every id, _ in @lists { before.lists.has(id) })
    and every id, list in before.lists {
      identical(@lists.get(id), if paths.is_within(list.path, path) { none } else { some(list) })
    }
}
