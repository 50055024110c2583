// How a restore alters a layout. Each thing that comes back needs a free path, as a new one does.

part of layouts

fn Layout.restore(edit self, path: Str, origin: Origin) fails ChangeError {
  claim if succeeds { @differs_only_in_drops(old self) }
  claim if succeeds { @journal.carries_absences(old @journal, :restore(path)) }
  claim if succeeds {
    every member: Member {
      (old @journal).drop_of(member) is not none or @journal.drop_of(member) is none
    }
  }

  drop = @journal.drop_to_undo(path) else fail :no_such_drop(path)
  if origin is :new { @check_enclosures(path, drop) }
  @journal = @journal.after_restore(path, drop)
  @put_back(drop.taken.value)
  @sort()
}

// Fails if a group or a list that enclosed the path has been renamed since its drop, and not back.
fn Layout.check_enclosures(self, path: Str, drop: DropToUndo) fails ChangeError {
  list = drop.taken.outer_list()
  moved = enclosures.outermost_moved(path, list, @journal.events_since(drop)) else return

  // The restore is refused either way, and this only chooses the error. Renaming back may not be
  // enough for a list that's no longer around the path, since it may have been dropped too.
  if list is not none and @list_around(path) != list { fail :outside_its_list(path) }
  fail :needs_renaming_back(path, moved.now, moved.then)
}

fn Layout.put_back(edit self, taken: Taken) fails ChangeError {
  proved require every id, _ in taken.lists {
    Int(id) < @fields_ever_added and not @lists.has(id) and @journal.drop_of(:list(id)) is none
  }

  proved require every id, _ in taken.fields {
    Int(id) < @fields_ever_added and not @fields.has(id) and @journal.drop_of(:field(id)) is none
  }

  claim if succeeds {
    every id: FieldId {
      identical(@lists.get(id), taken.lists.get(id) else (old @lists).get(id))
    }
  }

  claim if succeeds {
    every id: FieldId {
      identical(@fields.get(id), taken.fields.get(id) else (old @fields).get(id))
    }
  }

  for id, list in taken.lists {
    invariant every each: FieldId {
      identical(
        @lists.get(each),
        if taken.lists.has(each) and not _rest.has(each) {
          taken.lists.get(each)
        } else {
          (old @lists).get(each)
        },
      )
    }

    @put_back_list(id, list)
  }

  for id, field in taken.fields {
    invariant every each: FieldId {
      identical(
        @fields.get(each),
        if taken.fields.has(each) and not _rest.has(each) {
          taken.fields.get(each)
        } else {
          (old @fields).get(each)
        },
      )
    }

    @put_back_field(id, field)
  }
}

fn Layout.put_back_list(edit self, id: FieldId, list: ListLayout) fails ChangeError {
  proved require Int(id) < @fields_ever_added
    and not @lists.has(id)
    and @journal.drop_of(:list(id)) is none

  @check_free(list.path, none)
  @lists[id] = list
  @list_ids[list.path] = id
}

fn Layout.put_back_field(edit self, id: FieldId, field: Field) fails ChangeError {
  proved require Int(id) < @fields_ever_added
    and not @fields.has(id)
    and @journal.drop_of(:field(id)) is none

  // An item's field needs its own list. `check_enclosures` doesn't ensure that, since it lets a
  // list that was only dropped pass, and doesn't look at a saved history.
  if field.list is some(list) {
    outer = @lists.get(list) else fail :outside_its_list(field.path)
    if not paths.is_within(field.path, outer.path) { fail :outside_its_list(field.path) }
    if id != list and field.path == outer.path { fail :clashes_with_list(field.path, outer.path) }
  }

  @check_free(field.path, field.list)
  enter_field(edit @fields, edit @positions, id, field)
}

// Puts the fields and lists back in the order that they were added.
fn Layout.sort(edit self) {
  @lists = sorted_by_id(@lists)
  @fields = sorted_by_id(@fields)
  @positions = positions_by_list(@fields)
}

fn sorted_by_id<T: Copy + Owned>(items: Map<FieldId, T>) -> Map<FieldId, T> {
  claim every id: FieldId { identical(result.get(id), items.get(id)) }

  Map.of(items.keys().sorted_by(id => Int(id)), id => (id, items[id]))
}

internal proof fn restore_undoes_drop(
  before: Layout,
  after: Layout,
  past: [Change],
  path: Str,
  conversions: Map<Text, SharedConversion>,
) {
  spec all = past + [Change.drop(path)] + [Change.restore(path)]

  require before.agrees_with(past, conversions), after.descends_from(before)
  require after.agrees_with(past + [Change.drop(path)] + [Change.restore(path)], conversions)

  claim after.has_the_same_as(before)

  prove every id: FieldId {
    identical(lineage_of(Int(id), all, conversions), lineage_of(Int(id), past, conversions))
  } by {
    lineages.restore_undoes_drop(Int(id), past, path, conversions)
  }

  prove every id: FieldId {
    identical(list_lineage_of(Int(id), all), list_lineage_of(Int(id), past))
  } by {
    lineages.restore_undoes_drop(Int(id), past, path, conversions)
  }
}
