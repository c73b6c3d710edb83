// The makers' list of flavors.
import ../../src/flavors
import ./layout { Shell }

view FlavorsScreen() at "/flavors" in Shell {
  live listed = await Server.flavors.list()

  <title>"Flavors"</title>
  <h1>"Flavors"</h1>
  if @listed.is_empty() { <p class="empty">"There are no flavors yet."</p> }
  <ul class="list">
    for flavor in @listed { <li>{flavor.recipe.name}</li> }
  </ul>
}
