// The makers' list of the traces that are allergens.
import calls { Edit }
import server/backend { Staff, Tx }
import ../share/recipe { Traces }
import ./flavors { tidy_traces }
import ./state { State }

export query list(_: Staff, db: State) -> Traces { db.allergens }

// If any open day would overrun with the new list, nothing is saved.
export mutation update(_: Staff, edit db: State, edit tx: Tx, change: Edit<Traces>) -> Traces {
  tidy = tidy_traces(change.over(db.allergens))
  if tidy == db.allergens { return tidy }
  db.allergens = tidy
  for date in db.days.all().keys() {
    planned = db.day(date)
    if planned.takes_orders(tx.now) { db.save_day(date, planned.lined_up(tidy)) }
  }

  tidy
}
