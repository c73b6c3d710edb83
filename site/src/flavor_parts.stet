// How a flavor looks, wherever it's shown.
import icons { Icon }
import ../../share/recipe { Recipe, Tint }
import ../../share/trace { Trace }

// A tub with a scoop in it. Set --scoop-size to resize it.
pub view Scoop(tint: Tint) {
  <svg class="scoop" viewBox="0 0 48 48" aria-hidden="true" style.color={tint.color}>
    <path class="tub" d="M8 27h32l-3.6 16a2.5 2.5 0 0 1-2.4 2H14a2.5 2.5 0 0 1-2.4-2z"/>
    <path class="stripes" d="M17 33l1 9M24 33v9M31 33l-1 9"/>
    <path
      class="ice"
      d="M9.5 21a14.6 15.5 0 1 1 29 0a4.5 4.5 0 1 1-5 7a6 6 0 0 1-9.5 0a6 6 0 0 1-9.5 0a4.5 4.5 0 1 1-5-7z"
    />
    <path class="shine" d="M15 16a10 10 0 0 1 6-7"/>
  </svg>
}

pub view TraceList(traces: [Trace], allergens: [Trace] = []) {
  <span class="traces">
    if traces.is_empty() { <small class="muted">"No traces"</small> }
    for trace in traces {
      if allergens.has(trace) {
        <Allergen trace={trace}/>
      } else {
        <span class="badge">{trace}</span>
      }
    }
  </span>
}

// The sign, the border and the bold type still show on paper, or to someone who can't tell colors.
pub view Allergen(trace: Str) {
  <span class="badge warning allergen">
    <Icon name={icons.triangle_alert}/>{trace}<span class="sr-only">" (allergen)"</span>
  </span>
}

// The top of a flavor's card.
pub view FlavorHeading(recipe: Recipe, allergens: [Trace] = []) {
  <div class="titled">
    <Scoop tint={recipe.tint}/>
    <div><h3>{recipe.name}</h3><small class="muted">{recipe.description}</small></div>
  </div>
  <TraceList traces={recipe.traces} allergens={allergens}/>
}
