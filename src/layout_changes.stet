// How a list of changes leads from one layout to the next. `next` takes the whole list, and `apply`
// hands each change to the part for its kind. `after` and `with_change` are only for the claims.

part of layouts

// A saved history may have a restore that would be refused as a new change, and still has to load.
internal type Origin = new | saved

// Returns the layout that follows this one. Each change sees the paths that the one before it left.
internal fn Layout.next(
  self,
  changes: [Change],
  conversions: Map<Text, SharedConversion>,
  origin: Origin,
) -> Layout fails ChangeError {
  claim if succeeds {
    result.version == @version + 1 and result.descends_from(self)
  }

  claim if succeeds and changes is [change] { result.results_from(change, self) }
  claim if succeeds { result.continues(self, changes, conversions) }

  // Whatever is recorded gives the same layout when it's loaded.
  claim if succeeds { identical(@after(changes, conversions), some(result)) }
  claim if origin is :saved and @after(changes, conversions) is not none { succeeds }

  var next = Layout { ..self, version: @version + 1 }
  for at, change in changes {
    // The first change is applied to this layout's own fields.
    invariant at != 0 or identical(next, Layout { ..self, version: next.version })

    // The layout so far is what the changes so far say that it is.
    invariant next.continues(self, changes[..at], conversions)

    invariant identical(@after(changes[..at], conversions), some(next))

    spec before = next
    next.apply(change, conversions, origin)

    // A new change is only checked more strictly, so loading it has the same effect.
    prove before.with_change(change, conversions) returns loaded and identical(loaded, next)
    prove every past: Past {
      if @agrees_with(past.changes, conversions) {
        next.agrees_with(past.changes + changes[..at + 1], conversions)
      }
    } by {
      one_change_keeps_agreement(before, next, past.changes + changes[..at], change, conversions)
    }
  }

  next
}

fn Layout.apply(edit self, change: Change, conversions: Map<Text, SharedConversion>, origin: Origin)
    fails ChangeError {
  claim if succeeds { @version == old @version and @descends_from(old self) }
  claim if succeeds { @results_from(change, old self) }
  claim if succeeds { @carries_lineages(old self, change, conversions) }
  claim if succeeds { @adds_only(change, old self) }

  match change {
    :add(path, field_type, default) => @add(path, field_type, default)
    :add_list(path, item_type) => @add_list(path, item_type)
    :rename(from, to) => @rename(from, to)
    :drop(path) => @drop(path)
    :restore(path) => @restore(path, origin)
    :set_default(path, default) => @set_default(path, default)
    :clear_default(path) => @set_default(path, none)
    :retype(path, to) => @retype(path, to)
    :convert(path, to, name) => @convert(path, to, name, conversions)
  }
}

// The layout that these changes lead to when they're loaded, or none if one of them is refused.
internal spec fn Layout.after(
  self,
  changes: [Change],
  conversions: Map<Text, SharedConversion>,
) -> Layout? {
  claim if result is not none {
    every count in 0..changes.size { @after(changes[..count], conversions) is not none }
  }

  last = changes.last() else return Layout { ..self, version: try Int.of(@version + 1) }
  before = try @after(changes[..changes.size - 1], conversions)
  if before.with_change(last, conversions) returns next { next } else { none }
}

// This is `apply` on a copy. `after` needs it because the prover lets a spec function assume that a
// call returns only if the call edits no argument.
fn Layout.with_change(take self, change: Change, conversions: Map<Text, SharedConversion>) -> Layout
    fails ChangeError {
  var next = self
  next.apply(change, conversions, :saved)
  next
}
