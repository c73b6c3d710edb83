// The makers' list of the traces that are allergens.
part allergens_proofs

import calls { Edit }
import time { Date }
import server/backend { Staff, Tx }
import ../share/trace { Traces, traces_to_save }
import ./state { State }

export query list(_: Staff, db: State) -> Traces { db.allergens }

// If any open day would overrun with the new list, nothing is saved.
export mutation update(_: Staff, edit db: State, edit tx: Tx, change: Edit<Traces>) -> Traces {
  listed = traces_to_save(change.over(db.allergens))
  if listed == db.allergens { return listed }
  db.allergens = listed
  line_up_open_days(edit db, tx.now)
  listed
}

fn line_up_open_days(edit db: State, now: Moment) {
  claim if succeeds {
    every date: Date {
      is_lined_up((old db).days.row(date), db.days.row(date), db.allergens, now)
    }
  }

  dates = db.days.all().keys()
  for done, date in dates {
    invariant every other: Date {
      if dates[..done].has(other) {
        is_lined_up((old db).days.row(other), db.days.row(other), db.allergens, now)
      } else {
        identical(db.days.row(other), (old db).days.row(other))
      }
    }

    planned = db.day(date)
    if planned.takes_orders(now) { db.save_day(date, planned.lined_up(db.allergens)) }
  }
}
