// The makers' list of the traces that are allergens.
import calls { Edit }
import time { Date }
import server/backend { Staff, Tx }
import ../share/trace { Trace, Traces, traces_to_save }
import ./day { Day }
import ./line_up
import ./state { State }

export query list(_: Staff, db: State) -> Traces { db.allergens }

// If any open day would overrun with the new list, nothing is saved.
export mutation update(_: Staff, edit db: State, edit tx: Tx, change: Edit<Traces>) -> Traces {
  listed = traces_to_save(change.over(db.allergens))
  if listed == db.allergens { return listed }
  db.allergens = listed
  line_up_open_days(edit db, tx.now)
  listed
}

fn line_up_open_days(edit db: State, now: Moment) {
  claim if succeeds {
    every date: Date {
      is_lined_up((old db).days.row(date), db.days.row(date), db.allergens, now)
    }
  }

  dates = db.days.all().keys()
  for done, date in dates {
    invariant every other: Date {
      if dates[..done].has(other) {
        is_lined_up((old db).days.row(other), db.days.row(other), db.allergens, now)
      } else {
        identical(db.days.row(other), (old db).days.row(other))
      }
    }

    planned = db.day(date)
    if planned.takes_orders(now) { db.save_day(date, planned.lined_up(db.allergens)) }
  }
}

// An open day has the best line for the same lots, and still fits. Any other is as it was.
spec fn is_lined_up(before: Day?, after: Day?, allergens: [Trace], at: Moment) -> Bool {
  was = before else return after is none
  now = after else return false
  if not was.takes_orders(at) { return identical(now, was) }
  identical(now, Day { ..was, lots: now.lots })
    and line_up.is_best_line(now.lots, allergens)
    and now.has_same_tubs(was)
    and (every lot in now.lots { was.lots.has(lot) })
    and now.fits()
}
