// A maker's side of a production day: its run sheet.
import calls { Seen }
import time { Date }
import server/backend { Now, Staff }
import ../share/recipe { Tint, Trace }
import ./day { Day }
import ./days { DaySummary }
import ./schedule { Lot, Step }
import ./state { State }

// This is batch `number` of the `count` that its flavor has.
pub data Batch { name: Text, tint: Tint, traces: List<Trace>, tubs: Int, number: Int, count: Int }

pub type Work = churn(Batch) | wash(clears: List<Trace>)
pub data SheetLine { key position: Int, starts_after: Int, minutes: Int, work: Work }

pub data RunSheet {
  day: DaySummary,
  lines: List<SheetLine>,
  steps_done: Int,
  has_orders: Bool,
  may_reopen: Bool,
}

export query sheet(_: Staff, db: State, now: Now, date: Date) -> RunSheet {
  planned = db.day(date)
  RunSheet {
    day: days.summary(date, planned, now),
    lines: lines_of(db, planned),
    steps_done: planned.steps_done,
    has_orders: db.orders.count_under(date) > 0,
    may_reopen: planned.is_closed and reopening_refusal(planned, now) is none,
  }
}

export mutation close_orders(_: Staff, edit db: State, date: Date) {
  db.save_day(date, Day { ..db.day(date), is_closed: true })
}

export mutation reopen_orders(_: Staff, edit db: State, now: Now, date: Date) {
  planned = db.day(date)
  if reopening_refusal(planned, now) is some(reason) { fail calls.invalid(reason) }
  db.save_day(date, Day { ..planned, is_closed: false })
}

fn reopening_refusal(planned: Day, now: Moment) -> Text? {
  if planned.steps_done > 0 { return "Churning has begun, so orders can't be reopened." }
  if now >= planned.starts {
    return "The day's start has passed, so orders can't be reopened."
  }

  none
}

// If two makers tick the same step, the second changes nothing.
export mutation set_done(
  _: Staff,
  edit db: State,
  now: Now,
  position: Int,
  date: Date,
  seen: Seen<Work>,
  is_done: Bool,
) {
  planned = db.day(date)
  if planned.takes_orders(now) {
    fail calls.invalid("Close orders before you start churning.")
  }

  lines = lines_of(db, planned)
  line = lines.get(position) else fail calls.invalid("That step is no longer on the run sheet.")
  seen.check_unchanged(line.work)

  done = planned.steps_done
  if is_done == (position < done) { return }
  if position > done { fail calls.invalid("Tick the steps before that one first.") }
  if position < done - 1 { fail calls.invalid("Only the last tick can be taken back.") }
  if not db.has_current_traces(planned) {
    fail calls.invalid(
      "A flavor's traces have changed since this run finished, so it can't be unticked."
    )
  }

  steps_done = if is_done { done + 1 } else { done - 1 }
  db.save_day(date, Day { ..planned, is_closed: true, steps_done })
}

fn lines_of(db: State, planned: Day) -> List<SheetLine> {
  steps = planned.steps()
  var lines = List<SheetLine>(), starts_after = 0
  for position, step in steps {
    work: Work = match step {
      :batch(lot) => :churn(batch_at(db, steps, position, lot))
      :wash => :wash(traces_to_clear(steps[position - 1], steps[position + 1]))
    }

    minutes = planned.minutes_for(step)
    lines.push(SheetLine { position, starts_after, minutes, work })
    starts_after += minutes
  }

  lines
}

fn batch_at(db: State, steps: [Step], position: Int, lot: Lot) -> Batch {
  flavor = db.flavor(lot.flavor_id)
  Batch {
    name: flavor.recipe.name,
    tint: flavor.recipe.tint,
    traces: lot.traces,
    tubs: lot.tubs,
    number: steps[..position].count(step => step.churns(lot.flavor_id)) + 1,
    count: steps.count(step => step.churns(lot.flavor_id)),
  }
}

fn traces_to_clear(before: Step, after: Step) -> List<Trace> {
  (:batch(first), :batch(second)) = (before, after) else panic("a wash is between two batches")
  first.traces.filter(trace => not second.traces.has(trace))
}
