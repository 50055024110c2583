// Reads rows of any mix of layouts under one, with a plan for each that's made once.

import ./filters { Filter, FilterError, Query }
import ./history { History, UnknownLayout }
import ./plans { Plan, PlanError }
import ./rows { Row, RowError }

// A refusal is kept until a row needs that plan, since a store may have no rows of its layout.
type Planned = ready(Plan) | refused(PlanError)

pub type Reader { pub readonly version: Int, plans: List<Planned> }

internal fn Reader.new(history: History, version: Int, allow_loss: [Text]) -> Reader
    fails UnknownLayout | PlanError {
  // This plan is refused only for a mistake in allow_loss, which shouldn't wait for a row.
  own = history.plan(version, version, allow_loss)
  plans = history.layouts.map(from => Planned.ready(Plan(from, own.to, allow_loss)) catch refusal {
    :refused(refusal)
  })

  Reader { version, plans }
}

pub fn Reader.plan(self, from: Int) -> read Plan fails UnknownLayout | PlanError {
  planned = @plans.get(from) else fail UnknownLayout { version: from }
  match planned {
    :ready(plan) => plan
    :refused(refusal) => fail refusal
  }
}

pub fn Reader.read(self, row: Row) -> Row fails UnknownLayout | PlanError | RowError {
  @plan(row.version).read(row)
}

// Runs the filter on the rows as they're stored, and reads just those that it picks.
pub fn Reader.select(self, rows: [Row], filter: Filter) -> List<Row>
    fails UnknownLayout | PlanError | FilterError | RowError {
  // Starting with this query refuses a mistaken filter even if there are no rows.
  var queries = Map<Int, Query>()
  queries[@version] = @plan(@version).translate(filter)

  var picked = List<Row>()
  for row in rows {
    plan = @plan(row.version)
    query = queries.get_or_insert_by(row.version, () => plan.translate(filter))
    if query.matches(row) { picked.push(plan.read(row)) }
  }

  picked
}
