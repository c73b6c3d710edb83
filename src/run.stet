// A maker's side of a production day: its run sheet.
import time { Date }
import server/backend { Now, Staff }
import ../share/recipe { Tint, Trace }
import ./day { Day }
import ./days { DaySummary }
import ./schedule { Lot, Step }
import ./state { State }

// This is batch `number` of the `count` that its flavor has.
pub data Batch { name: Text, tint: Tint, traces: List<Trace>, tubs: Int, number: Int, count: Int }

pub type Work = churn(Batch) | wash(clears: List<Trace>)
pub data SheetLine { key position: Int, starts_after: Int, minutes: Int, work: Work }
pub data RunSheet { day: DaySummary, lines: List<SheetLine>, has_orders: Bool }

export query sheet(_: Staff, db: State, now: Now, date: Date) -> RunSheet {
  planned = db.day(date)
  RunSheet {
    day: days.summary(date, planned, now),
    lines: lines_of(db, planned),
    has_orders: db.orders.count_under(date) > 0,
  }
}

fn lines_of(db: State, planned: Day) -> List<SheetLine> {
  steps = planned.steps()
  var lines = List<SheetLine>(), starts_after = 0
  for position, step in steps {
    work: Work = match step {
      :batch(lot) => :churn(batch_at(db, steps, position, lot))
      :wash => :wash(traces_to_clear(steps[position - 1], steps[position + 1]))
    }

    minutes = planned.minutes_for(step)
    lines.push(SheetLine { position, starts_after, minutes, work })
    starts_after += minutes
  }

  lines
}

fn batch_at(db: State, steps: [Step], position: Int, lot: Lot) -> Batch {
  flavor = db.flavor(lot.flavor_id)
  Batch {
    name: flavor.recipe.name,
    tint: flavor.recipe.tint,
    traces: lot.traces,
    tubs: lot.tubs,
    number: steps[..position].count(step => step.churns(lot.flavor_id)) + 1,
    count: steps.count(step => step.churns(lot.flavor_id)),
  }
}

fn traces_to_clear(before: Step, after: Step) -> List<Trace> {
  (:batch(first), :batch(second)) = (before, after) else panic("a wash is between two batches")
  first.traces.filter(trace => not second.traces.has(trace))
}
