// The makers' list of flavors.
import server/backend { Staff }
import ../share/recipe { Recipe }
import ./state { State }

pub data ListedFlavor { key id: Text, recipe: Recipe, is_on_menu: Bool }

export query list(_: Staff, db: State) -> List<ListedFlavor> {
  db.flavors_by_name().map(((id, flavor)) => ListedFlavor {
    id,
    recipe: flavor.recipe,
    is_on_menu: flavor.is_on_menu,
  })
}
