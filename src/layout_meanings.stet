// How a layout relates to earlier ones, and to the changes that made it, for the claims.

part of layouts

// The field with this id as it is here, or else as it was when it was dropped.
spec fn Layout.known_field(self, id: FieldId) -> Field? {
  @fields.get(id) else (try @journal.drop_of(:field(id))).taken.fields.get(id)
}

spec fn Layout.known_list(self, id: FieldId) -> ListLayout? {
  @lists.get(id) else (try @journal.drop_of(:list(id))).taken.lists.get(id)
}

// Every field or list that's known here was known to the earlier layout, or has an id that was
// unused then.
internal spec fn Layout.descends_from(self, earlier: Layout) -> Bool {
  @fields_ever_added >= earlier.fields_ever_added
    and (every id: FieldId {
      @known_list(id) is none
        or earlier.known_list(id) is not none
        or Int(id) >= earlier.fields_ever_added
    })
    and every id: FieldId {
      if @known_field(id) is some(field) {
        if earlier.known_field(id) is some(before) {
          field.descends_from(before)
        } else {
          Int(id) >= earlier.fields_ever_added
        }
      }
    }
}

// No change moves a field into a list or out of one, so this holds for any two of a history.
internal spec fn Layout.places_fields_as(self, other: Layout) -> Bool {
  every id, field in other.fields {
    if @fields.get(id) is some(same) { same.list == field.list }
  }
}

// What a drop or a restore does. It alters no field or list, but just which of them are gone.
spec fn Layout.differs_only_in_drops(self, before: Layout) -> Bool {
  @version == before.version
    and @fields_ever_added == before.fields_ever_added
    and (every id: FieldId { identical(@known_field(id), before.known_field(id)) })
    and every id: FieldId { identical(@known_list(id), before.known_list(id)) }
}

// Whether both have just the same fields and lists, whatever they have dropped.
pub spec fn Layout.has_the_same_as(self, other: Layout) -> Bool {
  (every id: FieldId { identical(@fields.get(id), other.fields.get(id)) })
    and every id: FieldId { identical(@lists.get(id), other.lists.get(id)) }
}

// What a change promises, given the layout before it.
internal spec fn Layout.results_from(self, change: Change, before: Layout) -> Bool {
  match change {
    :add(path, _, default) => @fields.get(FieldId(before.fields_ever_added)) is some(added)
      and added.path == path
      and identical(added.backfill, some(default))
    :rename(from, to) => every id, field in before.fields {
      @fields.has(id) and is_renamed(field, @fields[id], from, to)
    }
    :set_default(_, _) | :clear_default(_) => every id, field in before.fields {
      @fields.has(id) and @fields[id].differs_only_in_default(field)
    }
    :add_list(path, _) =>
      @lists.get(FieldId(before.fields_ever_added)) is some(added) and added.path == path
    :drop(_) | :restore(_) | :retype(_, _) | :convert(_, _, _) => true
  }
}

// Whether this has just the fields and lists that those changes leave, each as they leave it.
internal spec fn Layout.agrees_with(
  self,
  past: [Change],
  conversions: Map<Text, SharedConversion>,
) -> Bool {
  @fields_ever_added == past.count(is_add) and every id: FieldId {
    @agrees_on_field(id, lineage_of(Int(id), past, conversions))
      and @agrees_on_list(id, list_lineage_of(Int(id), past))
  }
}

// Whether the field with this id is as its lineage says, and is here or dropped as that says too.
spec fn Layout.agrees_on_field(self, id: FieldId, lineage: Lineage?) -> Bool {
  if @known_field(id) is some(field) {
    lineage is some(told)
      and field.agrees_with(told)
      and identical(@journal.absence_of(:field(id)), told.absence)
  } else {
    lineage is none
  }
}

spec fn Layout.agrees_on_list(self, id: FieldId, lineage: ListLineage?) -> Bool {
  if @known_list(id) is some(list) {
    lineage is some(told)
      and list.path.bytes == told.path
      and identical(@journal.absence_of(:list(id)), told.absence)
  } else {
    lineage is none
  }
}

internal spec fn Layout.continues(
  self,
  before: Layout,
  changes: [Change],
  conversions: Map<Text, SharedConversion>,
) -> Bool {
  every past: Past {
    if before.agrees_with(past.changes, conversions) {
      @agrees_with(past.changes + changes, conversions)
    }
  }
}

spec fn Layout.carries_lineages(
  self,
  before: Layout,
  change: Change,
  conversions: Map<Text, SharedConversion>,
) -> Bool {
  (every id: FieldId {
    every lineage: ListLineage {
      if before.agrees_on_list(id, lineage) { @agrees_on_list(id, lineage.after(change)) }
    }
  })
    and every id: FieldId {
      every lineage: Lineage {
        if before.agrees_on_field(id, lineage) {
          @agrees_on_field(id, lineage.after(change, conversions))
        }
      }
    }
}

spec fn Layout.adds_only(self, change: Change, before: Layout) -> Bool {
  unused = FieldId(before.fields_ever_added)
  if is_add(change) {
    @fields_ever_added == before.fields_ever_added + 1
      and @agrees_on_field(unused, Lineage.added_by(change))
      and @agrees_on_list(
        unused,
        if change is :add_list(path, _) { ListLineage { path: path.bytes } } else { none },
      )
  } else {
    @fields_ever_added == before.fields_ever_added
  }
}

proof fn one_change_keeps_agreement(
  before: Layout,
  after: Layout,
  past: [Change],
  change: Change,
  conversions: Map<Text, SharedConversion>,
) {
  require before.agrees_with(past, conversions), after.descends_from(before)
  require after.carries_lineages(before, change, conversions), after.adds_only(change, before)

  claim after.agrees_with(past + [change], conversions)
}
