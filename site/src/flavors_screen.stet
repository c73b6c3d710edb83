// The makers' list of flavors.
import icons { Icon }
import ../../share/trace { Traces }
import ../../src/allergens
import ../../src/flavors { ListedFlavor }
import ./flavor_forms { AllergensEditor, FlavorEditor, NewFlavorDialog }
import ./flavor_parts { FlavorHeading, TraceList }
import ./layout { Shell }

view FlavorsScreen() at "/flavors" in Shell {
  live listed = await Server.flavors.list()
  live listed_allergens = await Server.allergens.list()
  live known_traces = traces_in_use(@listed, @listed_allergens)
  var is_adding = false

  <title>"Flavors"</title>
  <header>
    <hgroup>
      <h1>"Flavors"</h1>
      <p>"A flavor can follow another without a wash if it has all of that one's traces."</p>
    </hgroup>
    <button class="primary" on.click={@is_adding = true}>
      <Icon name={icons.plus}/>"New flavor"
    </button>
  </header>
  <AllergenList listed={@listed_allergens} known_traces={@known_traces}/>
  if @listed.is_empty() {
    <p class="empty">
      "There are no flavors yet. Add one, with the traces that it leaves in the machine."
    </p>
  }
  <ul class="cards">
    for flavor in @listed {
      <FlavorCard
        flavor={flavor}
        listed_allergens={@listed_allergens}
        known_traces={@known_traces}
      />
    }
  </ul>
  if @is_adding {
    <NewFlavorDialog known_traces={@known_traces} on.close={@is_adding = false}/>
  }
}

view AllergenList(listed: Traces, known_traces: List<Text>) {
  var is_editing = false

  <div class="card stack allergen-list">
    <div class="row">
      <hgroup>
        <h2>"Allergens"</h2>
        <p>"Flavors with any of these traces run last. Restaurants don't see this list."</p>
      </hgroup>
      <button class="small end" on.click={@is_editing = true}>"Edit allergens"</button>
    </div>
    if listed.is_empty() {
      <small class="muted">"None are listed."</small>
    } else {
      <TraceList traces={listed} allergens={listed}/>
    }
    if @is_editing {
      <AllergensEditor listed={listed} known_traces={known_traces} on.close={@is_editing = false}/>
    }
  </div>
}

// An allergen is offered before any flavor has it, so that the first one spells it the same way.
fn traces_in_use(listed: [ListedFlavor], listed_allergens: Traces) -> List<Text> {
  var known = listed_allergens.map(trace => Text(trace))
  for flavor in listed {
    for trace in flavor.recipe.traces {
      if not known.has(trace) { known.push(trace) }
    }
  }

  known.sorted()
}

view FlavorCard(flavor: ListedFlavor, listed_allergens: Traces, known_traces: List<Text>) {
  live name = flavor.recipe.name
  live is_on_menu =
    Server.flavors.set_on_menu.pending_for(flavor.id)?.is_on_menu else flavor.is_on_menu
  var is_editing = false

  <li class="card">
    <FlavorHeading recipe={flavor.recipe} allergens={listed_allergens}/>
    <footer class="row">
      <label>
        <input
          type="checkbox"
          role="switch"
          aria-label="{@name} is on the menu"
          checked={@is_on_menu}
          on.change={Server.flavors.set_on_menu(flavor.id, checked)}
        />
        "On the menu"
      </label>
      <button class="small end" aria-label="Edit {@name}" on.click={@is_editing = true}>
        "Edit"
      </button>
      if @is_editing {
        <FlavorEditor flavor={flavor} known_traces={known_traces} on.close={@is_editing = false}/>
      }
    </footer>
  </li>
}
