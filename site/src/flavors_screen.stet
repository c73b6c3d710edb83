// The makers' list of flavors.
import icons { Icon }
import ../../src/flavors { ListedFlavor }
import ./flavor_forms { FlavorEditor, NewFlavorDialog }
import ./flavor_parts { FlavorHeading }
import ./layout { Shell }

view FlavorsScreen() at "/flavors" in Shell {
  live listed = await Server.flavors.list()
  live known_traces = traces_in_use(@listed)
  var is_adding = false

  <title>"Flavors"</title>
  <header>
    <hgroup>
      <h1>"Flavors"</h1>
      <p>"A flavor can follow another without a wash if it has all of that one's traces."</p>
    </hgroup>
    <button class="primary" on.click={@is_adding = true}>
      <Icon name={icons.plus}/>"New flavor"
    </button>
  </header>
  if @listed.is_empty() {
    <p class="empty">
      "There are no flavors yet. Add one, with the traces that it leaves in the machine."
    </p>
  }
  <ul class="cards">
    for flavor in @listed {
      <FlavorCard flavor={flavor} known_traces={@known_traces}/>
    }
  </ul>
  if @is_adding {
    <NewFlavorDialog known_traces={@known_traces} on.close={@is_adding = false}/>
  }
}

fn traces_in_use(listed: [ListedFlavor]) -> List<Text> {
  var known = List<Text>()
  for flavor in listed {
    for trace in flavor.recipe.traces {
      if not known.has(trace) { known.push(trace) }
    }
  }

  known.sorted()
}

view FlavorCard(flavor: ListedFlavor, known_traces: List<Text>) {
  live name = flavor.recipe.name
  live is_on_menu =
    Server.flavors.set_on_menu.pending_for(flavor.id)?.is_on_menu else flavor.is_on_menu
  var is_editing = false

  <li class="card">
    <FlavorHeading recipe={flavor.recipe}/>
    <footer class="row">
      <label>
        <input
          type="checkbox"
          role="switch"
          aria-label="{@name} is on the menu"
          checked={@is_on_menu}
          on.change={Server.flavors.set_on_menu(flavor.id, checked)}
        />
        "On the menu"
      </label>
      <button class="small end" aria-label="Edit {@name}" on.click={@is_editing = true}>
        "Edit"
      </button>
      if @is_editing {
        <FlavorEditor flavor={flavor} known_traces={known_traces} on.close={@is_editing = false}/>
      }
    </footer>
  </li>
}
