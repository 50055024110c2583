# Old Rows New Fields

A Stet package that remembers every change to a record layout by permanent field identity, so that
rows written under any layout can be read under any other without being rewritten.

Add it to your program with `stet add DIR local/oldrows`, where DIR is this folder.

```stet
import local/oldrows { History }

fn main() {
  var history = History()
  first = history.record([
    :add("name", :required(:text), :text("")),
    :add("city", :optional(:text), :null),
    :add("visits", :required(:int16), :int(0)),
  ])

  ann = history.layout(first).row([("name", :text("Ann")), ("city", :text("Oslo"))])
  stored = history.encode_row(ann)  // {"layout":1,"row":{"name":"Ann","city":"Oslo","visits":0}}

  second = history.record([
    :rename("city", "address.city"),
    :retype("visits", :required(:int64)),
    :add("tier", :required(:text), :text("legacy")),
    :set_default("tier", :text("free")),
  ])

  // This prints {"name":"Ann","address":{"city":"Oslo"},"visits":0,"tier":"legacy"}.
  row = history.decode_row(stored)
  reader = history.reader(second)
  Console.print(history.layout(second).encode_untagged(reader.read(row)))

  // A filter uses today's names, and runs on the rows as they're stored. This prints 1.
  found = reader.select([row], :field("address.city", :equals(:text("Oslo"))))
  Console.print("{found.size}")
}
```

[demo/main.stet](demo/main.stet) goes on to a conversion, a reused name and a refused plan.

## Recording changes
Each call of `history.record` makes the next layout, and returns its number. Stored rows refer to
those numbers, so **only ever add to the end of a history, and never change what a conversion does.**
Keep the calls in your code, or save them with `history.encode()` and load them with
`History.decode(saved, conversions)`.

| Change | What it does |
|-|-|
| `:add(path, type, default)` | Adds a field with a new identity. A row whose layout lacks the field always reads as this default. |
| `:rename(from, to)` | Renames a field or a whole group. A path such as `address.city` nests it. |
| `:drop(path)` | Drops a field or a whole group. |
| `:set_default(path, value)`, `:clear_default(path)` | Sets what new rows get if they leave the field out, or makes them give it. |
| `:retype(path, type)` | Widens or narrows a number, or makes a field optional or required. |
| `:convert(path, type, name)` | Changes a type or a unit by one of the conversions given to `History(conversions)`. |

A type is `:required(kind)` or `:optional(kind)`, and the kinds are `bool`, `text`, `int8`, `int16`,
`int32`, `int64`, `float32` and `float64`.

A `Conversion` has a function for each direction, and you mark each `:exact` or `:lossy`. If
`backward` is none, a plan that needs it is refused. Your function is given a null only if the new
type is required, which is how to fill the nulls of a field that's no longer optional.

## Reading rows
| Call | What it does |
|-|-|
| `layout.row(values)` | Makes a tagged row, with that layout's defaults. |
| `history.encode_row(row)`, `decode_row(json)` | Write and read a row as JSON, with its tag. |
| `layout.encode_untagged(row)`, `decode_untagged(json)` | The same, if you keep the tag elsewhere. For other formats, build a `Row { version, values }`. |
| `history.plan(from, to, allow_loss)` | Composes a plan between any two layouts, in either direction. `plan.sources` shows where each field comes from. |
| `plan.read(row)` | Reads one row. |
| `plan.translate(filter)` | Returns a query, whose `matches(row)` runs on a stored row. |
| `history.reader(to, allow_loss)` | Has a plan from every layout, for `read(row)` and `select(rows, filter)`. Make it once and keep it. |

A plan is refused if a field could lose precision, unless `allow_loss` lists that field's path in
`to`. Numbers are then rounded, but a row with one that's out of range still fails.

A filter is a `:field(path, condition)`, or an `:all_of`, `:any_of` or `:negated` of filters. The
conditions are `:equals`, `:one_of`, `:below`, `:at_most`, `:at_least`, `:above`, `:starts_with` and
`:is_null`. `query.filter` is plain data with the old layout's names, which you can turn into your
store's own query. If it's `:constant(false)`, you needn't fetch that layout's rows at all.

On one core, [bench/main.stet](bench/main.stet) reads a million rows of ten fields in about 0.4 s,
and makes a reader for 1,000 layouts of 1,000 fields in about 0.2 s.

## What's proved
These hold for every history and row, whenever the calls succeed. [proved.stet](proved.stet) states
most of them.
- A field keeps its data when it's renamed or nested. Across any changes, a stored value reads as
  itself if it fits the field's new type and no conversion came between.
- A new field reads as the default it was added with in every earlier row, whatever used to have its
  name. A dropped field's identity is never used again.
- Recording changes alters no earlier layout or plan, and an old row reads the same before and after
  a `:set_default`.
- Without `allow_loss`, a value that goes through no conversion is unchanged, unless it's an integer
  that's read as a float with enough digits for it. That the float equals it is only tested.
- A translated filter picks a stored row exactly if the filter picks that row once it's read. The
  comparisons themselves are only tested.
- A row that a plan reads has its new layout's tag, and a value of the right type for each field.
- A refused list of changes leaves the history as it was.

**Only tested:** that good changes, rows and filters are accepted; that the right conversions run in
the right order, on rows and on defaults; that a lossy conversion or a rounded default is refused;
how numbers round; the reader; and JSON. [tests/model.tests](tests/model.tests) compares random
histories with a plain model, between every pair of their layouts.

**Checked at run time:** that a stored row fits the layout in its tag, and that a conversion returns
a value of its type. That a conversion is `:exact` is taken on your word.
