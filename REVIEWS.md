# Reviews

## 2027-01-08, of 5d24840
One bug, which is about speed. I found no wrong answer, lost data or panic.

### Bug: a filter with a long `:one_of` takes minutes
**Input.** Picking rows by a list of ids, in a store of the size that README.md gives times for:

```stet
var history = History()
history.record([:add("id", :required(:int64), :int(0))])
history.record([:rename("id", "key")])
rows = List.filled_by(1_000_000, at => history.layout(1).row([("id", Value.int(at))]))
ids = List.filled_by(50_000, at => Value.int(at * 20))
found = history.reader(2).select(rows, :field("key", :one_of(ids)))
```

**The right answer** is the 50,000 rows, in about a second. A filter is there to spare reading every
row, yet reading them all and looking each key up in a `Set` takes 0.14 s. Neither README.md nor
NOTES.md gives a limit or a cost for `:one_of`.

**What it did.** It gave the right number of rows, after 134 s. These times are for a million rows, by
`stet build`:

| Values in `:one_of` | `select` | Reading every row, and using a `Set` |
|-|-|-|
| 100 integers | 0.3 s | 0.07 s |
| 1,000 integers | 2.9 s | 0.07 s |
| 50,000 integers | 134 s | 0.14 s |
| 10,000 texts, such as `user0000100` | 59 s | 0.08 s |

### For the owner to decide
These follow from the ticket, README.md or NOTES.md, so they aren't bugs. But I saw each happen with no
error, and each could hurt a user.

1. **A restored field can land in the wrong group.** Drop `home.zip`, rename `home` to `former` and
   `work` to `home`, and restore `home.zip`. A row with a home in Oslo and work in Rome reads as
   `{"former":{"city":"Oslo"},"home":{"zip":"0150","city":"Rome"}}`, with Oslo's zip beside Rome. The
   same is refused for a list. Should it be for a group?
2. **An item's field can come back a level deeper.** Drop `order.lines.qty`, rename the list
   `order.lines` to `order`, and restore. An item then has `{"lines":{"qty":"2"}}`. Other renames of
   the list refuse the restore. This bears on the open question in NOTES.md.
3. **A restore can bring back the wrong field.** Drop `phone` by mistake, add `phone` again, and then
   drop that and restore `phone`. The restore succeeds, and old rows still read as the default.
   Renaming the new field before dropping it works.
4. **A row that's read and stored again while a field is dropped loses that value for good.** Its
   phone reads as "none" after the restore.
5. **A tag doesn't say which history it's from.** Two copies of a history each record their own layout
   2, as two branches of a program might. One renames `name` to `nick` and adds a new `name`. It reads
   the other's `{"name":"Ann"}` as `{"nick":"none","name":"Ann"}`, so the new field inherits data.
6. **Loading doesn't notice that a conversion has changed.** Given one of the same name that multiplies
   by 1,000 and not 100, a stored price of 5 reads as 5000.
7. **Some roundings need no permission.** A default of 0.5 becomes 0 for new rows after a `:retype` to
   int8. It does after a `:lossy` `:convert` too, which README.md doesn't list. JSON's 1e-400 reads as 0.
8. **A float that looks whole in JSON can be missed by that integer.** README.md warns of this for a
   float32. It's so for a large float64 too: 2^60 shows as 1152921504606847000, and `:equals` of that
   `:int` picks nothing.

### What I tried
- 3,000 random histories of adds, lists, renames, drops and restores, with names that clash, share a
  prefix or need escaping, against a separate model in Python. All 135,000 changes were accepted or
  refused as it said. After saving and loading, 120,000 readings between random layouts had the same
  JSON, in the same order.
- Numbers at the edges of their types, ties, NaN, the infinities and negative zero, in casts, JSON and
  saved defaults. Odd texts. Saved histories that were malformed, or cut short at each byte.
- Changes to every field of a wide layout. Renaming each takes 0.08 s for 1,000 fields, 2 s for 5,000
  and 10 s for 10,000. Restoring each takes about half that, and loading the history pays it all again.
  I don't count that as a bug, since few records are so wide. A million drops and restores of one field
  are recorded, saved and loaded in 1.2 s.
- The three examples in README.md, which print what they say.
- Two slips, planted in a copy: a number that's out of range, or a null, reads as 0 in place of failing
  its row, and a null default counts as rounded. Every claim was still proved.

## 2027-01-08, of 19286b7
A second look at the same code, where the first didn't. I found no new bug. The slow `:one_of` above is
still open.

### For the owner to decide
These follow from README.md or NOTES.md too, and go on from the list above. I saw each happen.

9. **A store's own query can miss rows, even if the route is empty.** README.md lets a user turn such a
   test into their store's query, and warns of neither case here. Give `city` the default "Oslo", and
   store `{"id":1}`, `{"id":2,"city":null}`, `{"id":3,"city":"Oslo"}` and `{"id":4,"city":"Rome"}`. For
   "the city is Oslo", `select` picks 1 and 3, but SQLite picks only 3, since it knows no default. For
   the negation, `select` picks 2 and 4, but SQLite picks only 4. Rows from `encode_row` have every
   field, so only the second case touches them. Should README.md warn of both?
10. **A row can be written that can't be read back.** `encode_row` and `encode_untagged` give no error
    for JSON of 1 GiB or more, so the limit shows only when the row is loaded. A text of 180 MB gets
    there if it's all control characters. Should writing refuse it?
11. **A small row can take gigabytes to decode.** With 100 fields in an item, 300,000 items of `{}` are
    900 KB of JSON, and `decode_row` takes 3.2 GB and 4 s. A caller can't limit the number of items,
    which matters if the JSON comes from a stranger.
12. **A row that goes back a layout and is stored there loses its newer fields, with no permission.**
    Add `email` in layout 2, read a row that has one under layout 1, and read that under layout 2
    again. Its email is now the default. An older program that edits a newer row would do this.
13. **A first default can block a change of type long after it was replaced.** Add an int32 `qty` with
    the default 1000, set the default to 1, and retype it to int8. That's refused with "qty has the
    default 1000, which doesn't fit int8", which doesn't say that it means the first default.

### What I tried
- 6,000 random histories of types, defaults and conversions, with renames, drops, restores and both
  kinds of list, against a separate model in Python that rounds by exact fractions. About 200,000 lists
  of changes were accepted or refused as it said. So were 360,000 rows, each with a random `allow_loss`
  and a nested filter, and those that could be read had the same values and the same verdict. About
  half of the histories were saved and loaded first.
- Every finite float32 from zero up. Each comes back from JSON, and the number that's shown for it
  rounds to it by way of a float64, as a filter's does.
- 500 histories without lists or restores, in the code from before restores (7852600), before lists
  (ac5e7b5) and as first built (aad9153). All saved, read and refused exactly as today's does.
- About 70 odd JSON rows, such as other spellings of numbers, escaped and repeated names, null groups
  around lists, a row inside a row, and bad UTF-8. None was misread.
- A program that gets the package by `stet add`, which builds and releases. One reader shared by four
  cores, filters of 100,000 levels inside tasks, and a history of 300,000 drops returned from a task.
- Sizes. Three are costly, but need too unusual a record to count as bugs:
  - Refusing a row for one unknown field takes 1.6 ms with 1,000 fields, where making a good one takes
    0.1 ms. With 100 fields it takes 0.03 ms.
  - A million rows of `{"id":1,"lines":[]}` decode in 1.2 s if an item has one field, and 20 s if it
    has 200.
  - A history and a reader for 5,000 layouts, each converting one of 100 fields, take 1.7 GB. For 1,000
    layouts they take 100 MB.
