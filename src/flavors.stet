// The makers' list of flavors.
import calls { Edit }
import unicode
import server/backend { Staff, Tx }
import ../share/recipe { FlavorName, Recipe, Trace, Traces }
import ./state { Flavor, State }

pub data ListedFlavor { key id: Text, recipe: Recipe, is_on_menu: Bool }

export query list(_: Staff, db: State) -> List<ListedFlavor> {
  db.flavors_by_name().map(((id, flavor)) => ListedFlavor {
    id,
    recipe: flavor.recipe,
    is_on_menu: flavor.is_on_menu,
  })
}

export mutation add(_: Staff, edit db: State, edit tx: Tx, typed: Recipe) -> Text {
  (id, tidy) = (tx.new_id(), tidied(typed))
  check_name_is_free(db, tidy.name, id)
  db.flavors.insert(id, Flavor { recipe: tidy })
  id
}

export mutation update(_: Staff, edit db: State, id: Text, change: Edit<Recipe>) -> Recipe {
  saved = db.flavor(id)
  tidy = tidied(change.over(saved.recipe))
  check_name_is_free(db, tidy.name, id)
  db.flavors.put(id, Flavor { ..saved, recipe: tidy })
  tidy
}

export mutation set_on_menu(_: Staff, edit db: State, id: Text, is_on_menu: Bool) {
  db.flavors.put(id, Flavor { ..db.flavor(id), is_on_menu })
}

fn check_name_is_free(db: State, name: Str, id: Str) {
  (other_id, other) = db.flavors.find(it => it.name, unicode.name_key(name)) else return
  if other_id != id {
    fail calls.invalid("There's already a flavor called {other.recipe.name}.")
  }
}

// The schedule counts and compares traces, so each is saved once, in one spelling.
fn tidied(typed: Recipe) -> Recipe {
  name = FlavorName.of(unicode.trim(typed.name)) else fail calls.invalid("Enter a name.")
  var distinct = List<Trace>()
  for trace in typed.traces {
    spelling = trace_spelling(trace)
    if not distinct.has(spelling) { distinct.push(spelling) }
  }

  traces = Traces.of(distinct.sorted()) else panic("tidying adds no traces")
  Recipe { ..typed, name, traces }
}

fn trace_spelling(typed: Str) -> Trace {
  Trace.of(unicode.name_key(typed).words().list().join(" "))
    else fail calls.invalid("“{typed}” can't be used as a trace.")
}
