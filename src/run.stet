// A maker's side of a production day: its run sheet.
part run_proofs

import calls { Seen }
import time { Date }
import server/backend { Now, Staff }
import ../share/recipe { Tint }
import ../share/trace { Trace }
import ./day { Day }
import ./days { DaySummary }
import ./schedule { Lot, Step, has_allergen }
import ./state { State }

// This is batch `number` of the `count` that its flavor has.
pub data Batch { name: Text, tint: Tint, traces: List<Trace>, tubs: Int, number: Int, count: Int }

// A wash that clears nothing was kept to be safe.
pub type Work = churn(Batch) | wash(clears: List<Trace>)
pub data SheetLine { key position: Int, starts_after: Int, minutes: Int, work: Work }

pub data RunSheet {
  day: DaySummary,
  lines: List<SheetLine>,
  steps_done: Int,
  has_orders: Bool,
  may_reopen: Bool,
  allergens: List<Trace>,
  at_risk: List<Text>,  // The names of the flavors to warn of.
}

export query sheet(_: Staff, db: State, now: Now, date: Date) -> RunSheet {
  claim if succeeds {
    db.days.row(date) is some(saved)
      and shows_steps(result.lines, db, saved, saved.steps())
      and ends_with_steps(result.lines, saved, saved.steps())
      and result.steps_done == saved.steps_done
      and result.day.date == date
      and result.day.setup == saved.setup
  }

  // follow.stet relies on this, to prove that a restaurant is sent the same.
  claim if succeeds and db.days.row(date) is some(saved) {
    result.day == days.summary(date, saved, now) and result.lines == lines_of(db, saved)
  }

  claim if succeeds { is_safe_to_follow(result.lines) }
  claim if succeeds {
    result.allergens == db.allergens
      and warns_of_each(result.at_risk, result.lines, result.steps_done, db.allergens)
  }

  claim if succeeds
      and db.days.row(date) is some(saved)
      and schedule.runs_allergens_last(saved.lots, db.allergens) {
    lists_allergens_last(result.lines, db.allergens)
  }

  claim if succeeds {
    ends_after(result.lines) + result.day.minutes_free == result.day.setup.minutes
  }

  planned = db.day(date)
  lines = lines_of(db, planned)
  RunSheet {
    day: days.summary(date, planned, now),
    lines,
    steps_done: planned.steps_done,
    has_orders: db.orders.count_under(date) > 0,
    may_reopen: planned.is_closed and reopening_refusal(planned, now) is none,
    allergens: db.allergens,
    at_risk: flavors_at_risk(lines, planned.steps_done, db.allergens),
  }
}

export mutation close_orders(_: Staff, edit db: State, date: Date) {
  db.save_day(date, Day { ..db.day(date), is_closed: true })
}

export mutation reopen_orders(_: Staff, edit db: State, now: Now, date: Date) {
  planned = db.day(date)
  if reopening_refusal(planned, now) is some(reason) { fail calls.invalid(reason) }
  db.save_day(date, planned.reopened(db.allergens))
}

fn reopening_refusal(planned: Day, now: Moment) -> Text? {
  if planned.was_ever_ticked() { return "Churning has begun, so orders can't be reopened." }
  if now >= planned.starts {
    return "The day's start has passed, so orders can't be reopened."
  }

  none
}

// If two makers tick the same step, the second changes nothing.
export mutation set_done(
  _: Staff,
  edit db: State,
  now: Now,
  position: Int,
  date: Date,
  seen: Seen<Work>,
  is_done: Bool,
) {
  // A tick is for the step that the maker saw, and it changes no other step's.
  claim if succeeds {
    (old db).days.row(date) is some(was)
      and db.days.row(date) is some(saved)
      and not was.takes_orders(now)
      and shows_step(seen.value, old db, was, was.steps(), position)
      and (position < saved.steps_done) == is_done
      and every other: Int {
        other == position or (other < saved.steps_done) == (other < was.steps_done)
      }
  }

  planned = db.day(date)
  if planned.takes_orders(now) {
    fail calls.invalid("Close orders before you start churning.")
  }

  lines = lines_of(db, planned)
  line = lines.get(position) else fail calls.invalid("That step is no longer on the run sheet.")
  seen.check_unchanged(line.work)

  done = planned.steps_done
  if is_done == (position < done) { return }
  if position > done { fail calls.invalid("Tick the steps before that one first.") }
  if position < done - 1 { fail calls.invalid("Only the last tick can be taken back.") }
  if not db.has_current_traces(planned) {
    fail calls.invalid(
      "A flavor's traces have changed since this run finished, so it can't be unticked."
    )
  }

  db.save_day(date, planned.with_ticks(if is_done { done + 1 } else { done - 1 }))
}

pub fn lines_of(db: State, planned: Day) -> List<SheetLine> {
  claim if succeeds { shows_steps(result, db, planned, planned.steps()) }
  claim if succeeds { ends_after(result) == planned.minutes_used() }
  claim if succeeds { ends_with_steps(result, planned, planned.steps()) }

  steps = planned.steps()
  var lines = List<SheetLine>(), starts_after = 0
  for position, step in steps {
    work: Work = match step {
      :batch(lot) => :churn(batch_at(db, steps, position, lot))
      :wash => :wash(planned.clears_at(steps, position))
    }

    minutes = planned.minutes_for(step)
    lines.push(SheetLine { position, starts_after, minutes, work })
    starts_after += minutes
  }

  lines
}

fn batch_at(db: State, steps: [Step], position: Int, lot: Lot) -> Batch {
  flavor = db.flavor(lot.flavor_id)
  Batch {
    name: flavor.recipe.name,
    tint: flavor.recipe.tint,
    traces: lot.traces,
    tubs: lot.tubs,
    number: steps[..position].count(step => step.churns(lot.flavor_id)) + 1,
    count: steps.count(step => step.churns(lot.flavor_id)),
  }
}

// A closed day keeps its order, so new allergens or traces can leave a flavor without any to be
// churned after one with some.
fn flavors_at_risk(lines: [SheetLine], steps_done: Int, allergens: [Trace]) -> List<Text> {
  claim warns_of_each(result, lines, steps_done, allergens)

  var names = List<Text>(), follows_allergen = false
  for position, line in lines {
    invariant follows_allergen == any i in 0..position { churns_allergen(lines[i], allergens) }
    invariant warns_of_each(names, lines[..position], steps_done, allergens)

    :churn(batch) = line.work else continue
    if has_allergen(batch.traces, allergens) {
      follows_allergen = true
    } else if follows_allergen and position >= steps_done and not names.has(batch.name) {
      names.push(batch.name)
    }
  }

  names
}
