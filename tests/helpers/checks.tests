// The two questions that many tests ask: how a stored row reads, and why some changes are refused.

import oldrows { Change, ChangeError, History }

// Takes a stored row with its tag, and returns the JSON that it reads as under a layout.
pub fn shown(history: History, stored: Str, version: Int, allow_loss: [Text] = []) -> Text {
  row = history.decode_row(stored)
  expect history.decode_row(history.encode_row(row)) == row
  reading = history.reader(version, allow_loss).read(row)
  expect history.plan(row.version, version, allow_loss).read(row) == reading
  history.layout(version).encode_untagged(reading)
}

// Returns none if the changes are accepted.
pub fn refusal(history: History, changes: [Change]) -> ChangeError? {
  var tried = copy history
  _ = tried.record(changes) catch error {
    // Nothing is recorded, even of a good change that comes first in the list.
    expect tried.record([Change.add_list("spare", :records)] + changes) fails error
    expect tried == history
    return error
  }

  none
}

pub fn refusal_text(history: History, changes: [Change]) -> Text? {
  "{try refusal(history, changes)}"
}
