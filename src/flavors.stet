// The makers' list of flavors.
part flavors_proofs

import calls { Edit }
import time { Date }
import unicode
import server/backend { Staff, Tx }
import ../share/recipe { FlavorName, Recipe }
import ../share/trace { Traces, respelled, traces_to_save }
import ./access
import ./day { Day }
import ./schedule { Lot }
import ./state { Flavor, State }

pub data ListedFlavor { key id: Text, recipe: Recipe, is_on_menu: Bool }

export query list(_: Staff, db: State) -> List<ListedFlavor> {
  db.flavors_by_name().map(((id, flavor)) => ListedFlavor {
    id,
    recipe: flavor.recipe,
    is_on_menu: flavor.is_on_menu,
  })
}

export mutation add(_: Staff, edit db: State, edit tx: Tx, typed: Recipe) -> Text {
  (id, recipe) = (tx.new_id(), recipe_to_save(typed))
  check_name_is_free(db, recipe.name, id)
  db.flavors.insert(id, Flavor { recipe })
  id
}

export mutation update(
  staff: Staff,
  edit db: State,
  edit tx: Tx,
  id: Text,
  change: Edit<Recipe>,
) -> Recipe {
  saved = db.flavor(id)
  recipe = recipe_to_save(change.over(saved.recipe))
  is_renamed = respelled(recipe.name) != respelled(saved.recipe.name)
  if is_renamed and access.has_been_ordered(db, staff, id) {
    fail calls.invalid(
      "{saved.recipe.name} has been ordered, so it can't be renamed. Add a new flavor instead."
    )
  }

  if recipe.name != saved.recipe.name { check_name_is_free(db, recipe.name, id) }
  db.flavors.put(id, Flavor { ..saved, recipe })
  if recipe.traces != saved.recipe.traces { replan_days(edit db, id, recipe.traces, tx.now) }
  recipe
}

// New traces can add washes, and move a flavor on a day that takes orders. If any day can't take
// that, nothing is saved.
fn replan_days(edit db: State, flavor_id: Str, traces: Traces, now: Moment) {
  claim only_replanned(old db, db, flavor_id, traces, now)
  claim if succeeds {
    every date: Date {
      has_new_traces((old db).days.row(date), db.days.row(date), flavor_id, traces)
    }
  }

  dates = db.days.all().keys()
  for done, date in dates {
    invariant only_replanned(old db, db, flavor_id, traces, now)
    invariant every i in 0..done {
      has_new_traces((old db).days.row(dates[i]), db.days.row(dates[i]), flavor_id, traces)
    }

    invariant every i in done..dates.size {
      identical(db.days.row(dates[i]), (old db).days.row(dates[i]))
    }

    planned = db.day(date)
    tubs = planned.tubs_of(flavor_id)
    if not has_other_traces(planned, flavor_id, traces) or planned.is_finished() { continue }
    if planned.steps_done > 0 {
      fail calls.invalid(
        "This flavor is on the run sheet for {state.in_words(date)}. Finish or untick that before you change its traces."
      )
    }

    replanned = if planned.takes_orders(now) {
      planned.with_lot_in_place(Lot { flavor_id, traces: copy traces, tubs }).lined_up(db.allergens)
    } else {
      planned.with_traces(flavor_id, traces)
    }

    db.save_day(date, replanned)
  }
}

fn has_other_traces(planned: Day, flavor_id: Str, traces: Traces) -> Bool {
  planned.lots.any(lot => lot.flavor_id == flavor_id and lot.traces != traces)
}

export mutation set_on_menu(_: Staff, edit db: State, id: Text, is_on_menu: Bool) {
  db.flavors.put(id, Flavor { ..db.flavor(id), is_on_menu })
}

// The index of names only ignores case, so it would miss one that's spaced differently.
fn check_name_is_free(db: State, name: Str, id: Str) {
  spelling = respelled(name)
  for (other_id, other) in db.flavors_by_name() {
    if other_id != id and respelled(other.recipe.name) == spelling {
      fail calls.invalid("There's already a flavor called {other.recipe.name}.")
    }
  }
}

fn recipe_to_save(typed: Recipe) -> Recipe {
  name = FlavorName.of(unicode.trim(typed.name)) else fail calls.invalid("Enter a name.")
  if respelled(name).is_empty() { fail calls.invalid("Enter a name.") }
  Recipe { ..typed, name, traces: traces_to_save(typed.traces) }
}
