test "each comparison accepts its own side of the limit" {
  limit = each(Value.int(2), Value.float(2.0))
  (condition, expected) = each(
    (Condition.below(limit), [true, false, false]),
    (Condition.at_most(limit), [true, true, false]),
    (Condition.equals(limit), [false, true, false]),
    (Condition.at_least(limit), [false, true, true]),
    (Condition.above(limit), [false, false, true]),
    (Condition.one_of([:int(3), limit]), [false, true, true]),
  )

  for at, number in [1, 2, 3] { expect condition.accepts(:int(number)) == expected[at] }
  expect not condition.accepts(:null) and not condition.accepts(:float(F64.nan()))
}

expect Condition.is_null.accepts(:null) and not Condition.is_null.accepts(:text(""))
expect Condition.starts_with("Os").accepts(:text("Oslo"))
expect not Condition.starts_with("lo").accepts(:text("Oslo"))
expect not Condition.one_of([]).accepts(:int(1))
