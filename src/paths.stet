// A field's path is its name, after the names of the groups that it's nested in, as in
// "address.city". A group has no identity of its own, and exists while something is in it.

internal fn is_valid(path: Str) -> Bool { path.split('.').all(name => not name.is_empty()) }

// Whether the path is `outer` itself, or is nested in it.
internal fn is_within(path: Str, outer: Str) -> Bool {
  path.starts_with(outer) and (path.size == outer.size or path[outer.size] == '.')
}

internal fn is_nested_in(path: Str, outer: Str) -> Bool { is_within(path, outer) and path != outer }

// Returns the groups, and any list, that a path is nested in, outermost first.
internal fn around(path: Str) -> List<Str> {
  var outers = List<Str>()
  for at, byte in path.bytes {
    if byte == '.' { outers.push(path[..at]) }
  }

  outers
}

// Returns the paths that are nested in a group. Sorting has put them next to each other.
internal fn in_group(sorted: [Str], group: Str) -> [Str] {
  prefix = group + "."
  rest = sorted[sorted.partition_point(path => path < prefix)..]
  rest[..rest.partition_point(path => path.starts_with(prefix))]
}

// Two fields can't share a path, and a name can't be both a field and a group.
internal fn clash(a: Str, b: Str) -> Bool { is_within(a, b) or is_within(b, a) }

// Where a path within `from` ends up when that's renamed.
internal fn renamed(path: Str, from: Str, to: Str) -> Text { to + path.trim_prefix(from) }

internal spec fn is_renamed(before: Str, after: Str, from: Str, to: Str) -> Bool {
  if is_within(before, from) { after == to + before[from.size..] } else { after == before }
}

internal proof fn renaming_keeps_apart(a: Str, b: Str, from: Str, to: Str) {
  claim if is_within(a, from) and is_within(b, from) and a != b {
    to + a[from.size..] != to + b[from.size..]
  }

  // Each old path can be worked out from its new one.
  if is_within(a, from) and is_within(b, from) {
    prove a == from + (to + a[from.size..])[to.size..]
    prove b == from + (to + b[from.size..])[to.size..]
  }
}

internal proof fn nesting_is_a_tree(path: Str, a: Str, b: Str) {
  claim if is_within(path, a) and is_within(a, b) { is_within(path, b) }
  claim if is_within(path, a) and is_within(path, b) { is_within(a, b) or is_nested_in(b, a) }
}

expect is_valid("address.city") and not is_valid(each("", ".a", "a.", "a..b"))
expect is_within("address.city", "address") and not is_within("addressee", "address")
expect clash("a", each("a", "a.b")) and clash("a.b", "a") and not clash("a.b", "a.c")
expect around("a.b.c") == ["a", "a.b"] and around("a").is_empty()
