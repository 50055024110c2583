test "each comparison accepts its own side of the limit" {
  limit = each(Value.int(2), Value.float(2.0))
  (condition, expected) = each(
    (Condition.below(limit), [true, false, false]),
    (Condition.at_most(limit), [true, true, false]),
    (Condition.equals(limit), [false, true, false]),
    (Condition.at_least(limit), [false, true, true]),
    (Condition.above(limit), [false, false, true]),
    (Condition.one_of([:int(3), limit]), [false, true, true]),
  )

  for at, number in [1, 2, 3] { expect condition.accepts(:int(number)) == expected[at] }
  expect not condition.accepts(:null) and not condition.accepts(:float(F64.nan()))
}

expect Condition.is_null.accepts(:null) and not Condition.is_null.accepts(:text(""))
expect Condition.starts_with("Os").accepts(:text("Oslo"))
expect not Condition.starts_with("lo").accepts(:text("Oslo"))
expect not Condition.one_of([]).accepts(:int(1))

test "a condition suits just the kinds that it can be true of" {
  kind = each(Kind.all)
  field_type = each(FieldType.required(kind), FieldType.optional(kind))
  is_number = kind is not :bool | :text
  expect Condition.is_null.suits(field_type)
  expect Condition.equals(:bool(true)).suits(field_type) == (kind is :bool)
  expect Condition.at_least(:text("a")).suits(field_type) == (kind is :text)
  expect Condition.starts_with("a").suits(field_type) == (kind is :text)
  expect Condition.one_of([:int(300), :float(0.5)]).suits(field_type) == is_number
  expect not Condition.below(:null).suits(field_type)
}

expect Condition.one_of([]).suits(:required(each(Kind.all)))

test "texts are compared by their bytes, with no regard for case, spaces or size" {
  ladder: List<Text> = ["", " a", "A", "B", "a", "a ", "aa", "b", "z", "é"]
  at = each(0..ladder.size)
  value = Value.text(ladder[at])
  for rung, text in ladder {
    expect Condition.below(:text(text)).accepts(value) == (at < rung)
    expect Condition.equals(:text(text)).accepts(value) == (at == rung)
    expect Condition.above(:text(text)).accepts(value) == (at > rung)
  }
}

expect Condition.starts_with(each("", "Oslo")).accepts(:text("Oslo"))
expect not Condition.starts_with(each("os", " Os", "Oslo ")).accepts(:text("Oslo"))
