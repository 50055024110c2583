// Runs a translated filter on stored rows.

part of filters

// A path means another field in another layout, so a translated filter is kept with its own.
pub type Query {
  pub readonly layout: Frozen<Layout>,
  pub readonly filter: StoredFilter,
  lookup: Lookup,
}
  claim @lookup.is_for(@filter)

internal fn Query.new(plan: Plan, filter: Filter) -> Query fails FilterError {
  claim succeeds == filter.suits(plan.to.value)
  claim if succeeds { result.translates(filter, plan) }

  translated = translate(filter, plan, none)
  Query { layout: plan.from, lookup: Lookup(translated), filter: translated }
}

// Converts only the fields and items that the filter has to test.
pub fn Query.matches(self, row: Row) -> Bool fails RowError {
  claim if succeeds {
    @layout.describes(row) and result == @filter.picks(row, row.values)
  }

  claim if succeeds { @filter.is_settled_by(row, row.values) }
  claim if @layout.describes(row) and @filter.can_test(row, row.values) { succeeds }

  @layout.validate(row)
  @filter.matches(row, row.values, @lookup)
}

// Here and below, `values` are those of the item that's being tested, or else the row's own.
fn StoredFilter.matches(self, row: Row, values: Values, lookup: Lookup) -> Bool fails RowError {
  proved require lookup.is_for(self)

  claim if succeeds {
    result == @picks(row, values) and @is_settled_by(row, values)
  }

  claim if @can_test(row, values) { succeeds }

  match self {
    :field(path, route, condition) => lookup.accepts(condition, follow(route, path, values))
    :all_of(parts) => {
      lookups = lookup.of_parts()
      for at, part in parts {
        if not part.matches(row, values, lookups[at]) { return false }
      }

      true
    }
    :any_of(parts) => {
      lookups = lookup.of_parts()
      for at, part in parts {
        if part.matches(row, values, lookups[at]) { return true }
      }

      false
    }
    :negated(part) => not part.matches(row, values, lookup)
    :constant(answer) => answer
    :some_item(list, inner) => inner.gives_for_some_item(true, row, list, lookup)
    :every_item(list, inner) => not inner.gives_for_some_item(false, row, list, lookup)
    :item_count(list, condition) => lookup.accepts(condition, :int(tested_items(row, list).size))
  }
}

// Tries the items in order, and stops at the first that gets this answer or can't be tested.
fn StoredFilter.gives_for_some_item(self, answer: Bool, row: Row, list: Str, lookup: Lookup) -> Bool
    fails RowError {
  spec items = items_at(row, list)

  proved require lookup.is_for(self)

  claim if succeeds and result {
    any item in items { @is_settled_by(row, item) and @picks(row, item) == answer }
  }

  claim if succeeds and not result {
    every item in items { @is_settled_by(row, item) and @picks(row, item) != answer }
  }

  claim if row.lists.has(list) and every item in items { @can_test(row, item) } { succeeds }

  for at, item in tested_items(row, list) {
    found = @matches(row, item, lookup) catch error { fail :in_item(at, error) }
    if found == answer { return true }
  }

  false
}

fn tested_items(row: Row, list: Str) -> [Values] fails RowError {
  row.items(list) else fail :missing_field(list)
}
