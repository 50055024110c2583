# Old Rows New Fields

This Stet package is for programs whose stored rows outlive their format. You record each change to
your fields, such as a rename or a wider type. The package can then read and search rows of any age in
today's format, or in an older one, and you never have to rewrite them.

It uses five terms:
- A **layout** is one version of your record: its fields, with their names, types and defaults. A field
  goes by its path, so `address.city` is the field `city` in the group `address`.
- A **history** is the changes that you've recorded, and the numbered layouts that they lead to. It
  gives each field a permanent identity, so a renamed field keeps its data, and a new field with an old
  name inherits none.
- A **tag** is the number of the layout that a row was written under. It's stored with the row.
- A **plan** says how to read the rows of one layout under another.
- A **reader** has a plan from every layout to the one that you want.

## Reading an old row
Run `stet add DIR local/oldrows` in your project, where DIR is this folder. Then put this in
src/main.stet, and run it with `stet run src/main.stet`.

```stet
import local/oldrows { History }

fn main() {
  var history = History()
  first = history.record([
    :add("name", :required(:text), :text("")),
    :add("city", :optional(:text), :null),
    :add("visits", :required(:int16), :int(0)),
  ])

  // This prints the JSON to store: {"layout":1,"row":{"name":"Ann","city":"Oslo","visits":0}}.
  ann = history.layout(first).row([("name", :text("Ann")), ("city", :text("Oslo"))])
  stored = history.encode_row(ann)
  Console.print(stored)

  second = history.record([
    :rename("city", "address.city"),
    :retype("visits", :required(:int64)),
    :add("tier", :required(:text), :text("legacy")),
    :set_default("tier", :text("free")),
  ])

  // This prints {"name":"Ann","address":{"city":"Oslo"},"visits":0,"tier":"legacy"}.
  row = history.decode_row(stored)
  reader = history.reader(second)
  Console.print(history.layout(second).encode_untagged(reader.read(row)))

  // A filter uses today's names, and runs on the rows as they're stored. This prints 1.
  found = reader.select([row], :field("address.city", :equals(:text("Oslo"))))
  Console.print("{found.size}")
}
```

Ann's tier is "legacy", because a row that lacks a field reads as the field's first default, the one
that it was added with. Only new rows get "free". [demo/main.stet](demo/main.stet) goes on to a change
of unit, a reused name and a refused plan.

Each call of `history.record` makes the next layout, and returns its number. Tags refer to those numbers,
so **only ever add to the end of a history.** Keep the calls in your code, or save them with
`history.encode()` and load them with `History.decode`.

You can also drop a field and restore it, change its type or unit by a function of your own (a
conversion), and keep lists in a row. A plan that could lose precision is refused, unless you name the
field in its `allow_loss` argument. [REFERENCE.md](REFERENCE.md) describes every change, call and filter.

## Limits to know first
- A tag doesn't say which history it's from. Two copies of a history that record different changes
  misread each other's rows, with no error if the fields happen to fit.
- Loading a history can't tell that a conversion has changed, so never change what one does.
- A row that's read under an older layout, and stored there, loses its newer fields. That needs no
  permission.
- Permission to lose precision covers only reading a stored row. A change of type or a lossy conversion
  rounds the default for new rows without it, and reading JSON rounds a float to its field's type.
- A float32, or a large float64, that looks whole in JSON has to be given to a filter as a `:float`. The
  float64 2^60 shows as 1152921504606847000, and that `:int` doesn't equal it.
- Short JSON can take gigabytes to decode, and you can't limit the number of items in a list. 900 KB of
  empty items with 100 fields each took over 3 GB.
- A row's JSON has to be under 1 GiB.

REFERENCE.md has the finer limits of [lists](REFERENCE.md#limits-of-lists),
[restores](REFERENCE.md#limits-of-restores) and
[a database's own queries](REFERENCE.md#using-your-stores-own-queries), and what each job
[costs](REFERENCE.md#time-and-memory).

## What's proved
These rules hold for every history and row, between any two layouts, in either direction. What they
say of a field holds in each item of a list too. They're about a `Row` in memory, and **writing or
reading a row's JSON is only tested.**

**Histories**
- Each layout has just the fields and lists that the changes before it leave, with the paths, types
  and defaults that they give them. The identity of one that's dropped never goes to another.
- A restore undoes the latest drop of its path that's still in force. It brings back just what that
  drop took, with the identities, paths, types, defaults and conversions that it had then.
- A field is in just the list that its path says, and never moves into a list or out of one.
- Recording changes alters no earlier layout or plan. If one is refused, the history stays as it was.
- A history that's saved, and loaded with the same conversions, comes back identical, so each stored
  tag names the layout that it did.
- A row that `layout.row` makes has the values that it was given, and the layout's defaults for the
  rest. It has just the items that it was given, in order, and each is filled in the same way.
- Once a default is cleared, `layout.row` needs a value for that field, until a `:set_default`.

**Reading**
- Under any layout that has the same list, a row has the same items in the same order, and none gets
  another's values.
- If a row's layout lacks a list, the row has no items there, whatever used to have that name. That
  needs no permission.
- A field keeps its data when it's renamed or nested. A stored value reads as itself if it fits the
  field's new type and no conversion came between.
- A value goes through each conversion between the two layouts, in order. Under an earlier layout,
  it's taken back through them in reverse.
- A row that lacks a field reads as the field's first default, the one that it was added with, taken
  to its present type and unit. A later default, or what used to have its name, makes no difference.
- If a field has the same type in two layouts, and wasn't converted between them, a row has the same
  value for it under both.
- If a drop and then its restore are recorded with nothing between them, each row has the same values
  and items after them as before, and one that couldn't be read still can't.
- A plan between recorded layouts is refused in these cases, and no others:
  - It has to undo a conversion that has no `backward`.
  - `allow_loss` has a path that isn't a field.
  - A field that isn't in `allow_loss` is narrowed, or goes through a `:lossy` conversion.
  - The rows lack a field that isn't in `allow_loss`, and its first default was rounded or went
    through a `:lossy` conversion.
- A value that goes through no conversion, and whose field isn't in `allow_loss`, never fails its row.
  It's unchanged, unless it's an integer that's read as a float with enough digits for it.
- A plan fails a row exactly if the row doesn't fit the layout that the plan is from, or a value that's
  needed can't be taken to its new type. **That a number out of range, or a null for a required field,
  fails the row and isn't replaced, is only tested.**
- A row that's been read has the new layout's tag and just its fields, each with a value of its type.

**Filters and readers**
- A filter is accepted exactly if each test names a field or a list of the row, and suits its type.
  Inside `:some_item` or `:every_item`, each has to name a field of the item.
- For every row that can be read, a translated filter gives the answer that reading and then filtering
  would. For any other row it fails, unless the values that can be read settle the answer.
- Two integers compare by their values, a text or a bool equals only itself, and a null meets only
  `:is_null`.
- `:one_of` picks a row or an item exactly if `:equals` picks it for one of the values.
- `:equals(:float(x))` picks a float exactly if it's x. In a float32 field, it also picks the float32
  that x rounds to, unless that's zero or an infinity. A float that it picks meets `:at_most` and
  `:at_least` of x too, and not `:below` or `:above`.
- `reader.read` gives what the plan from the row's layout does, and fails if that does.
- `reader.select` gives the rows that reading and then filtering would, in their order. It passes over
  a row that can't be read only if the filter rules that row out, and otherwise fails. It fails too for
  a refused filter, or a row that has no plan or can't be tested, and for nothing else.

The proofs say nothing of how long a call takes, or of one that panics or never ends, as your conversion
might. They say when a call fails, but not with which error. They take on trust the few lines that look
up a row's value or list, and that call your conversion.

[proved.stet](proved.stet) has the main proofs. They rest on [src/lineages.stet](src/lineages.stet),
which says what each change means, and [src/readings.stet](src/readings.stet), which says what a value
should read as.

## What's only tested
- The tests check which values a type holds, how numbers round, which values fail a narrowing, and that
  an integer equals the float that it's widened to.
- They check whether a first default counts as rounded, and that no harmless change of type counts as a
  narrowing.
- They check which conditions suit a type, and every comparison that isn't listed above. That includes a
  float with an integer or an unequal float, the order of texts and bools, and `:starts_with`.
- They check which changes `record` accepts, including that a drop can always be undone at once, and that
  a restore is refused while its group or list is renamed. They check that `layout.row` accepts good values.
- They check which error is reported, such as that of the first bad row in `select`, and a bad item's
  position. They check that a filter tries items in order, and isn't failed by one after its answer.
- They check rows as JSON, including that the number shown for a float32 finds it, and that what's restored
  goes back to its old place. They check that a saved history's spelling stays the same in each release.

Four of the files in [tests/](tests) compare random histories with plain models, of names, types, lists
and moving groups. The scripts in [test/](test) run large inputs, most of them under limits on time and
memory. To run it all, use `stet prove --thorough` and `stet test --thorough --scripts`.

Three rules are checked at run time: that a stored row fits the layout in its tag, that a conversion
returns a value of its type, and that a row's JSON is small enough to read back. That a conversion is
`:exact` is taken on your word.
