# Notes

## Open questions
- **Do rows need lists, decimals or bytes?** The spec names no types. A field holds a bool, a number
  or a text, and can be nested in groups.
- **Should a narrowing that was later undone still round old rows?** It doesn't. A float64 that went
  to int8 and back reads as it was stored, since no row was rewritten. So reading by way of a third
  layout can lose more than reading directly.
- **What does a dropped field read as, for a row written after the drop?** It reads as the default
  that the field was added with. That's why every field needs one, even in the first layout.
- **Does allowing a loss cover a value that doesn't fit at all?** No. A number that's out of range,
  or a null for a required field, fails that row.
- **Should rounding the default for new rows need permission?** It doesn't, since no stored value is
  harmed. A default of 0.5 that went to int8 and back stays 0, though rows that lack the field read
  as 0.5 again. Refusing or restoring it would change how a history that's already saved loads.
- **Should reading JSON round a number without permission?** A float field takes its nearest value,
  so as a float32, 16777217 reads as 16777216 and 1e-60 as 0, though `layout.row` refuses both. Refusing
  every inexact number would refuse 0.1 too.
- **Should reading JSON refuse what it now passes over?** A name beside "layout" and "row" is ignored,
  whether it's a store's `_id` or a misplaced field. Half of a surrogate pair is read as U+FFFD.
  Refusing either would make some rows from other programs unreadable.
- **Should a filter's depth have a limit?** It has none. A program has stack for 400,000 levels, and
  panics at a million. A limit would make that a failure, but refuse filters that work today.

## Rules that must always hold
1. A field that's renamed or nested keeps its data.
2. A new field never inherits data, even if it reuses the name of a dropped one.
3. Nothing that I record later, such as a new default, alters how my old rows read.
4. I never lose precision unless I allowed it for that field.
5. A translated filter picks exactly the old rows that the filter would pick once they were read.
6. A row that I'm given fits the layout that I asked for.
7. A list of changes is recorded whole or not at all.
8. A stored tag names the same layout after I save and load the history.
9. If I filter a float32 field by the float that a row's JSON shows for it under that layout,
   `:equals`, `:at_most` and `:at_least` pick the row, and `:below` and `:above` don't. Only a NaN is
   never picked.

## Other rules
- Layout 0 has no fields. Changing just a default makes a new layout too, and so does an empty list.
- A default that was cleared stays cleared through a change of type or a conversion.
- A tag is only a number, so a row of another history is refused only if its fields don't fit.
- A name can't be empty or have a dot, and can't be both a field and a group. Case matters.
- A group exists only while it has a field. Renaming one onto another merges them, if nothing clashes.
- Optional to required counts as a loss, as do int32 to float32 and int64 to either float. Leaving
  out a field that the layout to read under lacks doesn't.
- Rounding is to the nearest value, and to the even one in a tie.
- A change of type carries the field's first and present defaults with it, rounding them if it must.
  It's refused if either has no counterpart, so a field added with a null default needs a conversion
  to become required.
- For rows that lack a field, a plan needs permission only if the field's first default was rounded,
  or went through a lossy conversion.
- A reader reports a refused plan when it's given a row of that layout. It knows only the layouts
  that were recorded before it was made.
- `select` fails at the first row that it can't test or read. It converts no more of a row than the
  filter needs, until the row is picked.
- In a filter, a null or a NaN fails every comparison, and so passes its negation, unlike in SQL.
  Comparing a field with a null, or a number with a text, is refused. Texts are ordered by their bytes.
- In JSON, a field that's left out gets the default of the row's own layout, a null group has a null
  in each field, and a name that's neither a field nor a group is refused.
- In JSON, an integer field takes 41.0 as 41, up to 15 digits, but refuses 41.000 and 1e2. An integer
  from 2^53 up may be in quotes. A row of 1 GiB or more isn't read.
- In JSON, NaN and the infinities are in quotes. A dotted name stands for a nested field, which is
  how one is written past 4,096 levels. Objects that nest deeper than that aren't read.
