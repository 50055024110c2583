import json { Json }
import ./changes { Change, ChangeError }
import ./layouts { Layout, Origin }
import ./lineages { Lineage, lineage_of, list_lineage_of }
import ./plans { Plan, PlanError, is_permitted }
import ./readers { Reader }
import ./row_json
import ./rows { Row, RowError }
import ./steps { Conversion, SharedConversion }

// Every layout that a record has had. Layout 0 has no fields, and each call of `record` adds one.
pub type History {
  pub readonly layouts: List<Frozen<Layout>>,
  // The changes at position n lead from layout n to the next.
  pub readonly changes: List<List<Change>> = [],
  conversions: Map<Text, SharedConversion>,
}
  claim @layouts.size == @changes.size + 1
  claim every version, layout in @layouts { layout.version == version }

  // Only the changes are saved, so they have to account for every layout.
  claim every version, layout in @layouts {
    identical(replayed(@changes[..version], @conversions), some(layout.value))
  }

  // Each field is as the changes say, when they're followed by name.
  claim every version, layout in @layouts {
    layout.agrees_with(joined(@changes[..version]), @conversions)
  }

  // An id is only ever that of one field, which may be dropped and restored.
  claim every later in 0..@layouts.size {
    every earlier in 0..later { @layouts[later].descends_from(@layouts[earlier].value) }
  }

// Ids aren't saved, since replaying the changes gives each field the same one again.
data SavedHistory { changes: List<List<Change>> }
SavedHistory is Json { is_saved = true }

pub data UnknownLayout { version: Int }

pub UnknownLayout is Shown {
  fn text(self) -> Text { "layout {@version} hasn't been recorded" }
}

// A `:convert` change names one of these conversions.
pub fn History.new(conversions: Map<Text, Conversion> = Map()) -> History {
  claim result.changes.is_empty() and result.was_given(conversions)

  History.empty(shared(conversions))
}

fn History.empty(take conversions: Map<Text, SharedConversion>) -> History {
  History { layouts: [Frozen.of(Layout.empty())], conversions }
}

fn shared(conversions: Map<Text, Conversion>) -> Map<Text, SharedConversion> {
  claim every name: Text { result.has(name) == conversions.has(name) }
  claim every name, conversion in conversions { identical(result[name], conversion.shared()) }

  var found = Map<Text, SharedConversion>()
  for name, conversion in conversions { found[name] = conversion.shared() }
  found
}

// Applies the changes in order to the latest layout, and returns the new layout's version.
pub fn History.record(edit self, changes: [Change]) -> ignorable Int fails ChangeError {
  claim identical(@conversions, old @conversions)
  claim if fails { identical(self, old self) }
  claim if succeeds {
    result == @layouts.size - 1 and identical(@layouts[..result], old @layouts)
  }

  claim if succeeds {
    identical(@changes[..result - 1], old @changes) and identical(@changes[result - 1][..], changes)
  }

  @append(changes, :new)
  @latest().version
}

fn History.append(edit self, changes: [Change], origin: Origin) fails ChangeError {
  claim identical(@conversions, old @conversions)
  claim if succeeds { identical(@changes[..], (old @changes)[..] + [changes]) }
  claim if origin is :saved and (old self).latest().after(changes, @conversions) is not none {
    succeeds
  }

  @layouts.push(Frozen.of(@latest().next(changes, @conversions, origin)))
  @changes.push(changes)
}

pub fn History.latest(self) -> read Frozen<Layout> {
  claim identical(result, @layouts[@changes.size])

  @layouts[@layouts.size - 1]
}

pub fn History.layout(self, version: Int) -> read Frozen<Layout> fails UnknownLayout {
  claim succeeds == (0 <= version <= @changes.size)
  claim if succeeds { result.version == version }

  @layouts.get(version) else fail UnknownLayout { version }
}

// Composes the changes between two layouts into a plan. Either layout may be the earlier one.
// If some row could lose precision in a field, the plan is refused unless `allow_loss` has that
// field's path in `to`.
pub fn History.plan(self, from: Int, to: Int, allow_loss: [Text] = []) -> Plan
    fails UnknownLayout | PlanError {
  claim if succeeds { result.loses_only(allow_loss) }
  claim if succeeds {
    identical(result.from, @layouts[from]) and identical(result.to, @layouts[to])
  }

  claim succeeds == @permits(from, to, allow_loss)

  Plan(@layout(from), @layout(to), allow_loss)
}

// Returns a reader that takes rows of every layout recorded so far, and reads them under `to`.
pub fn History.reader(self, to: Int, allow_loss: [Text] = []) -> Reader
    fails UnknownLayout | PlanError {
  Reader(self, to, allow_loss)
}

// Writes a row with its tag, as in {"layout":2,"row":{"home":{"city":"Oslo"}}}.
pub fn History.encode_row(self, row: Row) -> Text fails UnknownLayout | RowError {
  claim if succeeds { result.size <= json.max_size }

  row_json.encode_tagged(self, row)
}

// Returns the row as it was written, under the layout that its tag names.
pub fn History.decode_row(self, source: [u8]) -> Row
    fails json.Error | UnknownLayout | RowError | TooDeep {
  row_json.decode_tagged(self, source)
}

// Writes every recorded change as JSON. A conversion is written as its name.
pub fn History.encode(self) -> Text { json.encode(SavedHistory { changes: @changes }) }

// Reads what `encode` wrote. Each conversion that it names has to be given, and to do what it did.
pub fn History.decode(source: [u8], conversions: Map<Text, Conversion> = Map()) -> History
    fails json.Error | ChangeError {
  History.replay(json.decode_saved<SavedHistory>(source).changes, shared(conversions))
}

fn History.replay(saved: [List<Change>], conversions: Map<Text, SharedConversion>) -> History
    fails ChangeError {
  claim if replayed(saved, conversions) is not none { succeeds }
  claim if succeeds {
    identical(result.changes[..], saved) and identical(result.conversions, conversions)
  }

  var history = History.empty(conversions)
  for done, changes in saved {
    invariant identical(history.changes[..], saved[..done])
    invariant identical(history.conversions, conversions)

    prove if replayed(saved, conversions) is not none {
      replayed(saved[..done + 1], conversions) is not none
    }

    history.append(changes, :saved)
  }

  history
}

// The layout that these lists lead to from layout 0, or none if one of them is refused.
spec fn replayed(lists: [List<Change>], conversions: Map<Text, SharedConversion>) -> Layout? {
  claim if result is not none {
    every count in 0..lists.size { replayed(lists[..count], conversions) is not none }
  }

  changes = lists.last() else return Layout.empty()
  (try replayed(lists[..lists.size - 1], conversions)).after(changes, conversions)
}

// What the changes up to a layout have made of a field, if they leave it there. Serials count
// fields and lists from 0.
pub spec fn lineage_in(history: History, version: Int, serial: Int) -> Lineage? {
  if version < 0 or version > history.changes.size { return none }
  lineage = try lineage_of(serial, joined(history.changes[..version]), history.conversions)
  if lineage.absence is none { lineage } else { none }
}

pub spec fn list_path_in(history: History, version: Int, serial: Int) -> [u8]? {
  if version < 0 or version > history.changes.size { return none }
  lineage = try list_lineage_of(serial, joined(history.changes[..version]))
  if lineage.absence is none { lineage.path[..] } else { none }
}

// However they're shared among lists, a drop and then its restore leave a layout as it was.
pub proof fn History.restore_undoes_drop(self, before: Int, after: Int, path: Str) {
  require 0 <= before < after <= @changes.size
  require identical(
    joined(@changes[..after]),
    joined(@changes[..before]) + [Change.drop(path)] + [Change.restore(path)],
  )

  claim @layouts[after].has_the_same_as(@layouts[before].value)

  layouts.restore_undoes_drop(
    @layouts[before].value,
    @layouts[after].value,
    joined(@changes[..before]),
    path,
    @conversions,
  )
}

spec fn joined(lists: [List<Change>]) -> [Change] { lists.flat_map(changes => changes) }

pub spec fn History.was_given(self, conversions: Map<Text, Conversion>) -> Bool {
  identical(@conversions, shared(conversions))
}

pub spec fn History.permits(self, from: Int, to: Int, allow_loss: [Text]) -> Bool {
  @layouts.get(from) is some(stored)
    and @layouts.get(to) is some(wanted)
    and is_permitted(stored.value, wanted.value, allow_loss)
}
