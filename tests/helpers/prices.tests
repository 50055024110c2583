// A history that several tests share, in which a price changes its type and its unit.

import oldrows { Conversion, History, Value }

fn parse_number(value: Value) -> Value? {
  :text(text) = value else panic("only text is parsed")
  :int(try text.to_int())
}

fn print_number(value: Value) -> Value? { :text("{value}") }

fn scale(value: Value, times: Int, over: Int) -> Value? {
  :int(number) = value else panic("only a number is scaled")
  :int(number * times / over)
}

fn zero_for_null(value: Value) -> Value? {
  if value is :null { :int(0) } else { value }
}

pub fn conversions() -> Map<Text, Conversion> {
  Map.of_pairs([
    ("parse", Conversion { forward: :exact(parse_number), backward: :exact(print_number) }),
    ("cents", Conversion { forward: :exact(scale(_, 100, 1)), backward: :lossy(scale(_, 1, 100)) }),
    ("dollars", Conversion { forward: :lossy(scale(_, 1, 100)), backward: none }),
    ("fill", Conversion { forward: :exact(zero_for_null), backward: none }),
  ])
}

// Layouts 1 to 3 have "price" in dollars, and layout 4 has it in cents as "cost.cents".
pub fn price_history() -> History {
  var history = History(conversions())
  history.record([:add("price", :optional(:text), :text("5"))])
  history.record([:convert("price", :optional(:int16), "parse")])
  history.record([:retype("price", :optional(:int32)), :set_default("price", :int(9))])
  history.record([:convert("price", :optional(:int64), "cents"), :rename("price", "cost.cents")])
  history
}
