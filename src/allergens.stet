// The makers' list of the traces that are allergens.
import calls { Edit }
import server/backend { Staff }
import ../share/recipe { Traces }
import ./flavors { tidy_traces }
import ./state { State }

export query list(_: Staff, db: State) -> Traces { db.allergens }

export mutation update(_: Staff, edit db: State, change: Edit<Traces>) -> Traces {
  tidy = tidy_traces(change.over(db.allergens))
  db.allergens = tidy
  tidy
}
