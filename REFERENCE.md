# Reference
This page has every change, call and filter, with their limits. [README.md](README.md) explains the
terms, and says what's proved. [NOTES.md](NOTES.md) has the rules for rare cases.

## Recording changes
`history.record(changes)` takes a list of these.

| Change | What it does |
|-|-|
| `:add(path, type, default)` | Adds a field with a new identity. A row whose layout lacks the field always reads as this default. |
| `:add_list(path, items)` | Adds a list with a new identity, of `:values(type)` or of `:records`. |
| `:rename(from, to)` | Renames a field, or a whole group or list. A path such as `address.city` nests it. |
| `:drop(path)` | Drops a field, or a whole group or list. |
| `:restore(path)` | [Undoes the latest drop](#undoing-a-drop) of that path, so older rows have their values again. |
| `:set_default(path, value)`, `:clear_default(path)` | Sets what new rows get if they leave the field out, or makes them give it. |
| `:retype(path, type)` | Widens or narrows a number, or makes a field optional or required. |
| `:convert(path, type, name)` | Changes a type or a unit by one of the conversions given to `History(conversions)`. |

A type is `:required(kind)` or `:optional(kind)`, and the kinds are `bool`, `text`, `int8`, `int16`,
`int32`, `int64`, `float32` and `float64`. There are no decimals or bytes.

A `Conversion` has a function for each direction, and you mark each `:exact` or `:lossy`. If
`backward` is none, a plan that needs it is refused. A function is given a null only if the type
that it converts to is required. So `forward` fills the nulls of a field that's no longer optional, and
`backward` has to fill those of one that became optional. To load a saved history, give it the same
conversions, as in `History.decode(saved, conversions)`.

## Reading rows
| Call | What it does |
|-|-|
| `layout.row(values, lists)` | Makes a tagged row, with that layout's defaults. You can leave out `lists`. |
| `history.encode_row(row)`, `decode_row(json)` | Write and read a row as JSON, with its tag. |
| `layout.encode_untagged(row)`, `decode_untagged(json)` | The same, if you keep the tag elsewhere. For other formats, build a `Row { version, values, lists }`. |
| `history.plan(from, to, allow_loss)` | Composes a plan between any two layouts, in either direction. `plan.sources` shows where each field comes from. |
| `plan.read(row)` | Reads one row. |
| `plan.translate(filter)` | Returns a query, whose `matches(row)` runs on a stored row. |
| `history.reader(to, allow_loss)` | Has a plan from every layout, for `read(row)` and `select(rows, filter)`. Make it once and keep it. |

A row's JSON has to be under 1 GiB (1,073,741,824 bytes), counting its tag if it has one. A larger one
couldn't be read back, so `encode_row` and `encode_untagged` refuse it with `:too_large`. A control
character takes up to six bytes there.

### Losing precision
A plan is refused if a field could lose precision, unless `allow_loss` lists that field's path in
`to`. Numbers are then rounded, but a row with one that's out of range still fails.

That rule is about reading a stored row under another layout. Three other roundings need no permission:
- A `:retype` rounds the default for new rows. A default of 0.5 becomes 0 as an int8, and stays 0 if the
  field is widened again.
- A lossy `:convert` does so too. If it divides by 100, a default of 250 becomes 2.
- Reading JSON gives a float field its nearest value. As a float32, 16777217 reads as 16777216, and
  1e-60 as 0.

## Filters
A filter is a `:field(path, condition)`, or an `:all_of`, `:any_of` or `:negated` of filters. The
conditions are `:equals`, `:one_of`, `:below`, `:at_most`, `:at_least`, `:above`, `:starts_with` and
`:is_null`. A null or a NaN fails every comparison, and so passes its negation. [Lists](#lists) have
three more filters.

### Floats in a filter
If a field is a float32 in the layout that rows are read under, a float in its condition stands for
the nearest float32, and the even one in a tie. So `:equals(:float(59.9))` picks a row that shows 59.9,
with no need for `allow_loss`. A float that would round to zero or an infinity is compared as it's
given. So is any number for a field of another kind, and so is an `:int`.

Give a float's number as a `:float` even if it looks whole. JSON shows the float32 123456792 as
123456790, and the float64 1152921504606846976 as 1152921504606847000.

`condition.accepts(value)` knows of no field, and so rounds nothing.

### Using your store's own queries
`query.filter` is plain data with the old layout's names. If it's `:constant(false)`, you needn't fetch
that layout's rows at all.

Turn one of its `:field(path, route, condition)` tests into your store's own query only if the route is
empty. Otherwise the condition is in the new type and unit, such as cents where the store has dollars, so
leave that test to `query.matches`. Even then, your query misses rows unless it does all of these:
- It has to use the default for a field that a row's JSON leaves out. That's the default of the row's own
  layout, which is the field's `default` in `query.layout`. It isn't for a field that's null, or in a null
  group. A list that's left out or null has no items. The JSON that this package writes leaves nothing out.
- It has to make each comparison false for a null or a NaN, before any negation. Such a row passes a
  `:negated` comparison, but SQL's `NOT (city = 'Oslo')` is unknown for a null, and skips it. So write each
  comparison as `(…) IS TRUE`. A NaN is stored as a quoted text, so rule that out too.
- It has to compare with a float32 itself, and not with the 59.9 in its JSON, since `query.filter` has the
  rounded number, such as 59.900001525878906.

If `city` has the default "Oslo", this is the negation of "the city is Oslo" in SQLite:

```sql
NOT ((CASE WHEN json_type(row, '$.city') IS NULL THEN 'Oslo' ELSE json_extract(row, '$.city') END
  = 'Oslo') IS TRUE)
```

## Lists
A list holds plain values of one type, or records.

```stet
import local/oldrows { Filter, History }

fn main() {
  var history = History()
  first = history.record([
    :add_list("tags", :values(:required(:text))),
    :add_list("lines", :records),
    :add("lines.sku", :required(:text), :text("")),
    :add("lines.qty", :required(:int16), :int(1)),
  ])

  order = history.layout(first).row([], lists: [
    ("tags", :values([:text("gift")])),
    ("lines", :records([[("lines.sku", :text("A"))], [("lines.qty", :int(3))]])),
  ])

  second = history.record([:rename("lines", "items"), :rename("items.sku", "items.code")])
  reader = history.reader(second)
  now = reader.read(order)

  // This prints {"tags":["gift"],"items":[{"code":"A","qty":1},{"code":"","qty":3}]}.
  Console.print(history.layout(second).encode_untagged(now))

  // An item has its values by full path. This prints "gift", and then 1 and 3.
  for tag in now.lists["tags"] { Console.print("{tag["tags"]}") }
  for item in now.lists["items"] { Console.print("{item["items.qty"]}") }

  // This prints 1.
  in_bulk = Filter.some_item("items", :field("items.qty", :at_least(:int(2))))
  Console.print("{reader.select([order], in_bulk).size}")
}
```

Every change works on a record's fields as on any others, and retyping or converting a plain list applies
to each value. In JSON a list is an array, and a record is an object. Everywhere else, an item's field
goes by its full path, and a plain list's value by the list's path. That includes filters and `allow_loss`.

Under another layout, each item reads as a row would. A row whose layout lacks the list has no items.
One bad value fails the whole row with `:in_item(position, error)`, where the position counts from 0,
and the inner error has the path. `row.items(path)` is like `row.lists[path]`, but gives none if
there's no such list.

| Filter | What it asks |
|-|-|
| `:some_item(list, filter)` | Whether one item meets the whole inner filter. With no items, it's false. |
| `:every_item(list, filter)` | Whether each item does. With no items, it's true. |
| `:item_count(list, condition)` | Whether the number of items meets the condition. |

Items are tried in order until the answer is settled, and one that can't be tested before then fails
the row. `query.filter` has the same three cases, or a `:constant` if the old layout lacks the list.

If you look into a layout, `layout.lists` has its lists, and `layout.list_id_of(path)` finds one.
`layout.fields` and `plan.sources` include the items' fields, and `field.list` says whose they are. A
plain list is there as a field too, with no `default` or `backfill`.

### Limits of lists
- A list can be in a group, but not in another list. A plain list has no fields.
- A rename can't move anything into a list, out of one or between two, or merge a list with anything.
- A list is never null, and has no default. One that's left out, or is null in JSON, has no items.
- A list of records can't be retyped, converted or named in `allow_loss`. Name its fields.
- A list's values and fields can be tested only inside `:some_item` or `:every_item`, and nothing else
  can be tested there.
- A list's length has no limit but memory, and the 1 GiB of a row's JSON.

## Undoing a drop
Adding a dropped name again makes a new field, which inherits nothing. To get the old one back, restore it.

```stet
import local/oldrows { History }

fn main() {
  var history = History()
  history.record([:add("phone", :required(:text), :text("none"))])
  older = history.latest().row([("phone", :text("555"))])

  history.record([:drop("phone")])
  in_between = history.latest().row([])

  // This prints {"phone":"555"}, and then {"phone":"none"}.
  restored = history.record([:restore("phone")])
  reader = history.reader(restored)
  for row in [older, in_between] {
    Console.print(history.layout(restored).encode_untagged(reader.read(row)))
  }
}
```

Give `:restore` the path that you gave the drop, whether of a field, an item's field, a group or a
list. It undoes the latest drop of that path that hasn't been undone, even in the same list of changes.
All that the drop took comes back with the paths, types and defaults that it had then, and you can
change or drop it again. Rows from before the drop have their values, with the usual conversions,
permissions and filters. What's restored goes back to its old place in a row's JSON.

### Limits of restores
- Rows from in between have nothing to get back. They read as the default that the field was added
  with, or as having no items, and their layouts stay as they were. That includes an older row that
  you read and stored again under one of those layouts.
- A drop is undone whole, and only by its own path. After a drop of `address`, restoring `address.city`
  fails with `:no_such_drop(path)`. Restore the group, and drop what you don't want.
- Nothing is overwritten. If a path is in use by now, the restore fails with `:path_taken(path, other)`
  or `:clashes_with_list(path, list)`, so rename what's there first. Dropping that by the same path won't
  help, since the restore would then undo the newer drop.
- A restore never follows a rename. It fails with `:needs_renaming_back(path, from, to)` while a group
  or a list that held the path has been renamed since the drop, and not renamed back. Rename it back,
  restore, and rename it again, in one list of changes if you like. Renaming fields one by one doesn't
  count. A history that an older release saved with such a restore still loads, and reads as it did.
- An item's field needs its own list. If that was dropped, or renamed so that the path is no longer in it,
  the error is `:outside_its_list(path)`. Restore it or rename it back first. A new list of that name
  won't do.
- A group is followed by its name, so a reused name can be taken for it:
  - Groups that were merged count as one. So does a group that was emptied or dropped, with the next to
    take its name. A restore can then put a field beside that one's data, or ask for that one to be
    renamed back. To rename an empty group back, first put a field in it.
  - But a group that's dropped and restored is just where it was, whatever had its name in between. One
    that was renamed and then dropped has to be restored before it can be renamed back.
  - An outer group that has ended up in an inner one needn't be renamed back. So renaming `a.b` to `a`
    is undone by renaming `a` to `a.b`.
- An older release of this package can't load a history that has a restore.

## Time and memory
These times are on one core, and [bench/main.stet](bench/main.stet) measures the first two.
- Reading a million rows of ten fields takes 0.4 to 1 s.
- Making a reader for 1,000 layouts of 1,000 fields takes about 0.2 s. Each layout and each plan lists all
  its fields, so that history and reader take about 350 MB.
- A long `:one_of` costs no more for each row than a short one, so picking 50,000 ids from a million rows
  takes about 0.1 s. Its values are put in a set when the filter is translated, which takes about 2 ms and
  4 MB for that many. So translate once and keep the query. `select` does that once for each layout that
  its rows have. `condition.accepts(value)` goes through a `:one_of` on each call.
- A row's lists are held whole in memory, where each value takes about 130 bytes, even if it's a default.
  So short JSON can take gigabytes to decode, if it has many empty items with many fields.
- A history keeps what each drop took, at about 350 bytes for a drop of one field. A restore searches
  back to its drop, which takes up to about 10 ms for each 100,000 drops, restores and renames since.
