// Writes rows whose JSON is around the most that can be read. This takes about 4 GB.

import oldrows { History, Row }

type Form = tagged | untagged

fn Form.encode(self, history: History, row: Row) -> Text {
  match self {
    :tagged => history.encode_row(row)
    :untagged => history.latest().encode_untagged(row)
  }
}

fn Form.decode(self, history: History, source: Str) -> Row {
  match self {
    :tagged => history.decode_row(source)
    :untagged => history.latest().decode_untagged(source)
  }
}

fn Form.check_reads_back(self, history: History, take text: Text) {
  row = history.latest().row([("note", :text(text))])
  if @decode(history, @encode(history, row)) != row { panic("the row changed") }
}

fn Form.check_is_refused(self, history: History, take text: Text) {
  row = history.latest().row([("note", :text(text))])
  _ = @encode(history, row) catch error {
    if not "{error}".contains("under 1 GiB") { panic("the error doesn't give the limit") }
    return
  }

  panic("a row that can't be read was written")
}

fn main() {
  var history = History()
  history.record([:add("note", :required(:text), :text(""))])
  for form in Form.all {
    // Each of these characters takes six bytes in JSON.
    form.check_reads_back(history, "\u{1}".repeat(1_000_000))
    form.check_is_refused(history, "\u{1}".repeat(180_000_000))

    // The largest row is one byte short of 1 GiB, counting its tag if it has one.
    room = (1 << 30) - 1 - form.encode(history, history.latest().row([])).size
    form.check_reads_back(history, "a".repeat(room))
    form.check_is_refused(history, "a".repeat(room + 1))
  }
}
