// Translates a filter on one layout's fields into one that runs on the stored rows of another.

part of filters

const count_type = FieldType.required(:int64)

// Here and below, `list` is the one whose items the filter is about, or none if it's about the row.
fn translate(filter: Filter, plan: Plan, list: FieldId?) -> StoredFilter fails FilterError {
  claim succeeds == filter.suits_in(plan.to.value, list)
  claim if succeeds { is_translation(result, filter, plan, list) }
  claim if succeeds { never_guesses(result, filter, plan, list) }

  match filter {
    :field(path, condition) => translate_field(path, condition, plan, list)
    :all_of(parts) => folded_parts(:every_one, translate_each(parts, plan, list))
    :any_of(parts) => folded_parts(:at_least_one, translate_each(parts, plan, list))
    :negated(part) => negated(translate(part, plan, list))
    :some_item(path, inner) => translate_items(:at_least_one, path, inner, plan, list)
    :every_item(path, inner) => translate_items(:every_one, path, inner, plan, list)
    :item_count(path, condition) => translate_count(path, condition, plan, list)
  }
}

fn translate_each(parts: [Filter], plan: Plan, list: FieldId?) -> List<StoredFilter>
    fails FilterError {
  claim succeeds == every part in parts { part.suits_in(plan.to.value, list) }
  claim if succeeds { is_translation(:all_of(result), :all_of(parts), plan, list) }
  claim if succeeds { is_translation(:any_of(result), :any_of(parts), plan, list) }
  claim if succeeds { never_guesses(:all_of(result), :all_of(parts), plan, list) }
  claim if succeeds { never_guesses(:any_of(result), :any_of(parts), plan, list) }

  parts.map(part => translate(part, plan, list))
}

fn translate_items(
  quantifier: Quantifier,
  path: Str,
  inner: Filter,
  plan: Plan,
  list: FieldId?,
) -> StoredFilter fails FilterError {
  spec filter = match quantifier {
    :at_least_one => Filter.some_item(path, inner)
    :every_one => Filter.every_item(path, inner)
  }

  claim succeeds == filter.suits_in(plan.to.value, list)
  claim if succeeds { is_translation(result, filter, plan, list) } by { cases quantifier }
  claim if succeeds { never_guesses(result, filter, plan, list) } by { cases quantifier }

  id = tested_list(path, plan, list)
  translated = translate(inner, plan, id)

  // If no item can decide the answer, every row has the same one.
  otherwise = not quantifier.deciding_answer
  stored = plan.from.lists.get(id) else return :constant(otherwise)
  if translated.is_always(otherwise) {
    translated
  } else {
    quantifier.of_items(stored.path, translated)
  }
}

fn translate_count(path: Str, condition: Condition, plan: Plan, list: FieldId?) -> StoredFilter
    fails FilterError {
  claim succeeds == Filter.item_count(path, condition).suits_in(plan.to.value, list)
  claim if succeeds {
    is_translation(result, :item_count(path, condition), plan, list)
  }

  claim if succeeds {
    never_guesses(result, :item_count(path, condition), plan, list)
  }

  id = tested_list(path, plan, list)
  if not condition.suits(count_type) { fail :unsuited(path, count_type) }
  stored = plan.from.lists.get(id) else return :constant(condition.accepts(:int(0)))
  :item_count(stored.path, condition)
}

// An item has no lists, so only a filter about the row can test one.
fn tested_list(path: Str, plan: Plan, list: FieldId?) -> FieldId fails FilterError {
  id = plan.to.list_id_of(path) else fail :no_such_list(path)
  if list is not none { fail :not_in_item(path) }
  id
}

fn translate_field(path: Str, condition: Condition, plan: Plan, list: FieldId?) -> StoredFilter
    fails FilterError {
  claim succeeds == Filter.field(path, condition).suits_in(plan.to.value, list)
  claim if succeeds { is_translation(result, :field(path, condition), plan, list) }
  claim if succeeds { never_guesses(result, :field(path, condition), plan, list) }

  field = plan.wanted_field(path) else fail :no_such_field(path)
  if field.list != list {
    if list is none { fail :needs_item(path) } else { fail :not_in_item(path) }
  }

  if not condition.suits(field.field_type) { fail :unsuited(path, field.field_type) }
  source = plan.sources[path]
  if field.field_type.kind() is :float32 {
    test_of(source, condition.for_float32())
  } else {
    test_of(source, condition)
  }
}

// This is a function of its own so that it takes less stack at each level of a deep filter.
fn test_of(source: Source, condition: Condition) -> StoredFilter {
  match source {
    :stored(path, route) => :field(path, route, condition)
    :constant(value, _) => :constant(condition.accepts(value))
    :no_items => :constant(false)  // There's no value to meet it.
  }
}
