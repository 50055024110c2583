// Reads rows of any mix of layouts under one, with a plan for each that's made once.

import ./filters { Filter, FilterError, Query }
import ./history { History, UnknownLayout }
import ./plans { Plan, PlanError }
import ./rows { Row, RowError }

// A refusal is kept until a row needs that plan, since a store may have no rows of its layout.
type Planned = ready(Plan) | refused(PlanError)

pub type Reader { pub readonly version: Int, plans: List<Planned> }
  // Every plan reads under the same layout, so a filter means the same for every row.
  claim @plans.get(@version) is some(:ready(own)) and every planned in @plans {
    if planned is :ready(plan) { identical(plan.to, own.to) }
  }

internal fn Reader.new(history: History, version: Int, allow_loss: [Text]) -> Reader
    fails UnknownLayout | PlanError {
  claim succeeds == history.permits(version, version, allow_loss)
  claim if succeeds {
    result.version == version and result.has_plans_of(history, allow_loss)
  }

  // This plan is refused only for a mistake in allow_loss, which shouldn't wait for a row.
  own = history.plan(version, version, allow_loss)
  plans = history.layouts.map(from => Planned.ready(Plan(from, own.to, allow_loss)) catch refusal {
    :refused(refusal)
  })

  Reader { version, plans }
}

pub fn Reader.plan(self, from: Int) -> read Plan fails UnknownLayout | PlanError {
  claim if @ready_plan(from) is some(plan) { succeeds and identical(result, plan) } else { fails }

  planned = @plans.get(from) else fail UnknownLayout { version: from }
  match planned {
    :ready(plan) => plan
    :refused(refusal) => fail refusal
  }
}

pub fn Reader.read(self, row: Row) -> Row fails UnknownLayout | PlanError | RowError {
  @plan(row.version).read(row)
}

// Runs the filter on the rows as they're stored, and reads just those that it picks.
pub fn Reader.select(self, rows: [Row], filter: Filter) -> List<Row>
    fails UnknownLayout | PlanError | FilterError | RowError {
  // No row is passed over because it couldn't be tested, or because it couldn't then be read.
  claim succeeds
    == (@ready_plan(@version) is some(own) and filter.suits(own.to.value) and every row in rows {
      @verdict(row, filter) is some(is_picked) and (not is_picked or @reading(row) is not none)
    })

  claim if succeeds { identical(result[..], @read_then_filtered(rows, filter)) }

  // Starting with this query refuses a mistaken filter even if there are no rows.
  var queries = Map<Int, Query>()
  queries[@version] = @plan(@version).translate(filter)

  var picked = List<Row>()
  for done, row in rows {
    invariant every from, kept in queries {
      @ready_plan(from) is some(ready)
        and ready.translate(filter) returns fresh
        and identical(kept, fresh)
    }

    invariant every earlier in rows[..done] {
      @verdict(earlier, filter) is some(is_picked)
        and (not is_picked or @reading(earlier) is not none)
    }

    invariant identical(picked[..], @read_then_filtered(rows[..done], filter))

    plan = @plan(row.version)
    query = queries.get_or_insert_by(row.version, () => plan.translate(filter))
    if query.matches(row) { picked.push(plan.read(row)) }
  }

  picked
}

// What a reader does, for the claims. Each of these gives none where the code fails.

pub spec fn Reader.ready_plan(self, from: Int) -> Plan? {
  if @plans.get(from) is some(:ready(plan)) { plan } else { none }
}

// This isn't a spec function, since a recursive one has to call it.
fn Reader.reading(self, row: Row) -> Row? {
  claim if result is some(reading) {
    @ready_plan(row.version) is some(plan) and plan.reads_as(row, reading)
  }

  some(@read(row)) catch _ { none }
}

pub spec fn Reader.verdict(self, row: Row, filter: Filter) -> Bool? {
  plan = try @ready_plan(row.version)
  if plan.translate(filter) returns query and query.matches(row) returns is_picked {
    is_picked
  } else {
    none
  }
}

// Reads each row that can be read, and keeps the readings that the filter picks, in their order.
pub spec fn Reader.read_then_filtered(self, rows: [Row], filter: Filter) -> [Row] {
  last = rows.last() else return []
  earlier = @read_then_filtered(rows[..rows.size - 1], filter)
  if @reading(last) is some(reading)
      and @ready_plan(@version) is some(own)
      and filter.picks(reading, own.to.value) {
    earlier + [reading]
  } else {
    earlier
  }
}

// Whether this has the history's plan from each layout, and none where the history would refuse.
pub spec fn Reader.has_plans_of(self, history: History, allow_loss: [Text]) -> Bool {
  every from: Int {
    if @ready_plan(from) is some(plan) {
      history.plan(from, @version, allow_loss) returns fresh and identical(plan, fresh)
    } else {
      not history.permits(from, @version, allow_loss)
    }
  }
}
