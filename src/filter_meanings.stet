// What the two kinds of filter mean, for the claims. `values` are those of the item that's being
// tested, and `list` is the list that it's in. Outside a list, they're the row's own, and none.

part of filters

// The layout is the one that the row was read under.
pub spec fn Filter.picks(self, row: Row, layout: Layout) -> Bool {
  @is_met_by(row, row.values, layout)
}

spec fn Filter.is_met_by(self, row: Row, values: Values, layout: Layout) -> Bool {
  match self {
    :field(path, condition) =>
      values.get(path) is some(value) and meets(value, condition, path, layout)
    :all_of(parts) => every part in parts { part.is_met_by(row, values, layout) }
    :any_of(parts) => any part in parts { part.is_met_by(row, values, layout) }
    :negated(part) => not part.is_met_by(row, values, layout)
    :some_item(list, inner) => any item in items_at(row, list) {
      inner.is_met_by(row, item, layout)
    }
    :every_item(list, inner) => every item in items_at(row, list) {
      inner.is_met_by(row, item, layout)
    }
    :item_count(list, condition) => condition.accepts(:int(items_at(row, list).size))
  }
}

spec fn items_at(row: Row, list: Str) -> [Values] { row.items(list) else [] }

// Whether the value meets the condition, as a value of the layout's field at this path.
spec fn meets(value: Value, condition: Condition, path: Str, layout: Layout) -> Bool {
  layout.id_of(path) is some(id)
    and layout.fields.get(id) is some(field)
    and if field.field_type.kind() is :float32 {
      condition.for_float32().accepts(value)
    } else {
      condition.accepts(value)
    }
}

// This holds in a row or an item, and for a number of items too.
pub proof fn one_of_is_any_equals(
  path: Text,
  choices: List<Value>,
  row: Row,
  values: Values,
  layout: Layout,
) {
  claim Filter.field(path, :one_of(choices)).is_met_by(row, values, layout)
    == any choice in choices {
      Filter.field(path, :equals(choice)).is_met_by(row, values, layout)
    }

  claim Filter.item_count(path, :one_of(choices)).is_met_by(row, values, layout)
    == any choice in choices {
      Filter.item_count(path, :equals(choice)).is_met_by(row, values, layout)
    }
}

pub spec fn StoredFilter.picks(self, row: Row, values: Values) -> Bool {
  match self {
    :field(path, route, condition) => values.get(path) is some(stored)
      and along(route, stored) is some(value)
      and condition.accepts(value)
    :all_of(parts) => every part in parts { part.picks(row, values) }
    :any_of(parts) => any part in parts { part.picks(row, values) }
    :negated(part) => not part.picks(row, values)
    :constant(answer) => answer
    :some_item(list, inner) => any item in items_at(row, list) { inner.picks(row, item) }
    :every_item(list, inner) => every item in items_at(row, list) { inner.picks(row, item) }
    :item_count(list, condition) => condition.accepts(:int(items_at(row, list).size))
  }
}

// Whether each test is of something that the row or the item has, and makes sense for its type.
pub spec fn Filter.suits(self, layout: Layout) -> Bool { @suits_in(layout, none) }

spec fn Filter.suits_in(self, layout: Layout, list: FieldId?) -> Bool {
  match self {
    :field(path, condition) => layout.id_of(path) is some(id)
      and layout.fields.get(id) is some(field)
      and field.list == list
      and condition.suits(field.field_type)
    :all_of(parts) | :any_of(parts) => every part in parts { part.suits_in(layout, list) }
    :negated(part) => part.suits_in(layout, list)
    :some_item(path, inner) | :every_item(path, inner) =>
      list is none and layout.list_id_of(path) is some(id) and inner.suits_in(layout, id)
    :item_count(path, condition) =>
      list is none and layout.list_id_of(path) is not none and condition.suits(:required(:int64))
  }
}

// Whether each of the row's values that's tested gets to the end of its route.
pub spec fn StoredFilter.can_test(self, row: Row, values: Values) -> Bool {
  match self {
    :field(path, route, _) => values.get(path) is some(value) and along(route, value) is not none
    :all_of(parts) | :any_of(parts) => every part in parts { part.can_test(row, values) }
    :negated(part) => part.can_test(row, values)
    :constant(_) => true
    :item_count(list, _) => row.lists.has(list)
    :some_item(list, inner) | :every_item(list, inner) => row.lists.has(list)
      and every item in items_at(row, list) { inner.can_test(row, item) }
  }
}

// Whether the answer follows from just those values that do.
pub spec fn StoredFilter.is_settled_by(self, row: Row, values: Values) -> Bool {
  match self {
    :field(_, _, _) | :constant(_) | :item_count(_, _) => @can_test(row, values)
    :all_of(parts) => (every part in parts { part.is_settled_by(row, values) })
      or any part in parts {
        part.is_settled_by(row, values) and not part.picks(row, values)
      }
    :any_of(parts) => (every part in parts { part.is_settled_by(row, values) })
      or any part in parts { part.is_settled_by(row, values) and part.picks(row, values) }
    :negated(part) => part.is_settled_by(row, values)
    :some_item(list, inner) => (every item in items_at(row, list) {
      inner.is_settled_by(row, item)
    })
      or any item in items_at(row, list) {
        inner.is_settled_by(row, item) and inner.picks(row, item)
      }
    :every_item(list, inner) => (every item in items_at(row, list) {
      inner.is_settled_by(row, item)
    })
      or any item in items_at(row, list) {
        inner.is_settled_by(row, item) and not inner.picks(row, item)
      }
  }
}

pub spec fn Query.translates(self, filter: Filter, plan: Plan) -> Bool {
  identical(@layout, plan.from)
    and never_guesses(@filter, filter, plan, none)
    and every stored: Row {
      every reading: Row {
        if plan.reads_as(stored, reading) {
          @filter.can_test(stored, stored.values)
            and @filter.picks(stored, stored.values) == filter.picks(reading, plan.to.value)
        }
      }
    }
}

// Whether a stored row is sure of this answer, from just those of its values that can be read.
pub spec fn Filter.is_sure(self, answer: Bool, row: Row, values: Values, plan: Plan) -> Bool {
  match self {
    :field(path, condition) => plan.value_at(path, values) is some(value)
      and meets(value, condition, path, plan.to.value) == answer
    :all_of(parts) => if answer {
      every part in parts { part.is_sure(true, row, values, plan) }
    } else {
      any part in parts { part.is_sure(false, row, values, plan) }
    }
    :any_of(parts) => if answer {
      any part in parts { part.is_sure(true, row, values, plan) }
    } else {
      every part in parts { part.is_sure(false, row, values, plan) }
    }
    :negated(part) => part.is_sure(not answer, row, values, plan)
    :some_item(list, inner) => if answer {
      any item in plan.items_at(list, row) { inner.is_sure(true, row, item, plan) }
    } else {
      every item in plan.items_at(list, row) { inner.is_sure(false, row, item, plan) }
    }
    :every_item(list, inner) => if answer {
      every item in plan.items_at(list, row) { inner.is_sure(true, row, item, plan) }
    } else {
      any item in plan.items_at(list, row) { inner.is_sure(false, row, item, plan) }
    }
    :item_count(list, condition) => condition.accepts(:int(plan.items_at(list, row).size)) == answer
  }
}

pub spec fn is_translation(
  translated: StoredFilter,
  filter: Filter,
  plan: Plan,
  list: FieldId?,
) -> Bool {
  every stored: Row {
    every reading: Row {
      every before: Values {
        every after: Values {
          if plan.reads_as(stored, reading)
              and plan.from.can_hold(list)
              and plan.gives(before, after, list) {
            translated.can_test(stored, before)
              and translated.picks(stored, before)
                == filter.is_met_by(reading, after, plan.to.value)
          }
        }
      }
    }
  }
}

// This covers the rows that can't be read, which `is_translation` leaves out.
pub spec fn never_guesses(
  translated: StoredFilter,
  filter: Filter,
  plan: Plan,
  list: FieldId?,
) -> Bool {
  every row: Row {
    every values: Values {
      if plan.from.describes(row)
          and plan.from.can_hold(list)
          and plan.from.fits(values, list)
          and translated.is_settled_by(row, values) {
        filter.is_sure(translated.picks(row, values), row, values, plan)
      }
    }
  }
}
