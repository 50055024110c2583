// A hyphen sorts just before a dot, and a slash just after it.
table Piece | text: Str {
  a         | "a"
  b         | "b"
  hyphen    | "-"
  dot       | "."
  slash     | "/"
}

test "a search of sorted paths finds just those in a group" (spellings: List<List<Piece>>) {
  texts = spellings.map(pieces => pieces.map(piece => piece.text).join(""))
  sorted = texts.map(text => text[..]).sorted()
  group = each("a", "b", "a-", "a.b", "")
  expect in_group(sorted, group) == sorted.filter(path => is_within(path, group) and path != group)
}
