# Notes

## Open questions
None.

## Rules that must always hold
What these say of a field holds for a list too, and for the fields of its items.

1. A field that's renamed or nested keeps its data.
2. A new field never inherits data, even if it reuses the name of a dropped one.
3. Nothing that I record later, such as a new default, alters how my old rows read.
4. When a stored row is read under another layout, I never lose precision unless I allowed it for
   that field.
5. A translated filter picks exactly the old rows that the filter would pick once they were read.
6. A row that I'm given fits the layout that I asked for.
7. A list of changes is recorded whole or not at all.
8. After I save and load a history, even one with restores, each stored tag names the same layout, and
   every row reads the same.
9. If I filter a float32 field by the float that a row's JSON shows for it under that layout,
   `:equals`, `:at_most` and `:at_least` pick the row, and `:below` and `:above` don't. Only a NaN is
   never picked.
10. Under any layout that has the same list, my row has the same items in the same order. None is
    lost, made up or given another's values.
11. If I drop something and restore it straight away, every earlier row reads just as it did before the
    drop.
12. A restore that I record never puts a field beside another group's data just because its own group
    or list was renamed.
13. `:one_of` picks a row exactly if `:equals` picks it for one of the values.
14. Any row that's written as JSON without an error can be read back.

## Other rules

### Names and changes
- Layout 0 has no fields. Changing just a default makes a new layout too, and so does an empty list
  of changes.
- A name can't be empty or have a dot, and can't be both a field and a group. Case matters.
- A group exists only while it has a field or a list. One that's renamed or restored onto another merges
  with it, if nothing clashes. A restore's error for a clash gives the path of the field or list that
  can't come back, such as `address.city`.
- Renaming an item's group or field to its own list's path is refused as a clash with the list. So
  `lines.product` can't be renamed to `lines`, though `lines.product.code` can be to `lines.code`.
- A list can be nested under its own name, as a field can. Renaming `lines` to `lines.old` moves the
  whole list.
- A plain list never becomes a list of records, or the other way round.
- A change of type carries the field's first and present defaults with it. It's refused if either has no
  counterpart, so a field added with a null default needs a conversion to become required. If both are
  in the way, the error is about the first, and gives it as any conversions have left it.

### Restores
- A rename isn't a drop, so the name that it leaves can't be restored.
- If the latest drop of a path can't be undone, the restore is refused, and no earlier drop is tried.
- If several groups around a dropped path were renamed, the restore's error names the outermost. It's
  given before any clash.
- Loading doesn't refuse a restore for a renamed group or list, even in a history that's written by hand.
  What it brings back has the full path that it had, even if its list has moved from `a.b` to `a`.

### Reading
- Optional to required counts as a loss, as do int32 to float32 and int64 to either float.
- Rounding is to the nearest value, and to the even one in a tie.
- A narrowing that was later undone rounds nothing. A float64 that went to int8 and back reads as it
  was stored, or as its first default if the row lacks it. So reading by way of a third layout can lose
  more than reading directly.
- A reader reports a refused plan when it's given a row of that layout. It knows only the layouts
  that were recorded before it was made.
- A `Row` that I build myself has to have each of its layout's lists, as it has to have each field.
  Only `layout.row` and JSON fill in one that's left out.

### Filters
- `select` fails at the first row that it can't test or read. It converts no more of a row than the
  filter needs, until the row is picked.
- An item that doesn't fit the row's own layout fails every filter, even one that's settled before it.
- Comparing a field with a null, or a number with a text, is refused. Texts are ordered by their bytes.
- A filter's depth has no limit but the stack, which in an optimized build holds at least 100,000
  levels.

### Rows as JSON
- A name beside "layout" and "row" is ignored, but one in the row that's not a field, a list or a group
  is refused. So is an item's field outside its array, even by a dotted name.
- A null group has a null in each field.
- An integer field takes 41.0 as 41, up to 15 digits, but refuses 41.000 and 1e2. An integer from 2^53
  up may be in quotes.
- NaN and the infinities are in quotes, and half of a surrogate pair reads as U+FFFD.
- A float32 field takes 16777217 or 1e-60 only from JSON. `layout.row` refuses both.
- A dotted name stands for a nested field, which is how one is written past 4,096 levels. Objects that
  nest deeper than that aren't read. A list is written that way two levels sooner, to leave room for its
  items.
