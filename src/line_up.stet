// Chooses the order in which a day's flavors run.
//
// Fewer traces go first, which leaves only the ties to settle. Call a set of traces a kind, and the
// kinds of one size a tier. Two kinds in a tier always need a wash between them, so the only washes
// that can be saved are where one tier ends and the next begins. The search therefore goes a tier
// at a time, and keeps the best route that ends in each of its kinds.
import ../share/recipe { Traces }
import ./schedule { Lot, taints }

pub fn arrange(lots: [Lot]) -> List<Lot> {
  claim is_permutation(result, lots)
  claim schedule.has_fewer_traces_first(result)

  route = best_route(kinds_in(lots))
  lots.sorted_by(lot => (lot.traces.size, route.place_of(lot.traces), lot.flavor_id[..]))
}

// These are sorted, so that the line doesn't depend on who ordered first.
fn kinds_in(lots: [Lot]) -> List<Traces> {
  var kinds = List<Traces>()
  for lot in lots {
    if not kinds.has(lot.traces) { kinds.push(lot.traces) }
  }

  kinds.sorted()
}

type Route { kinds: List<Traces> = [], washes: Int = 0 }

fn best_route(kinds: [Traces]) -> Route {
  var routes: List<Route> = [Route {}]
  for size in 0..=recipe.max_traces {
    tier = kinds.filter(kind => kind.size == size)
    if tier.is_empty() { continue }
    begun = tier.map(first => best_way_in(routes, first))
    routes = if tier.size == 1 {
      begun
    } else {
      tier.map(last => best_way_through(begun, tier, last))
    }
  }

  routes.min_by(route => route.washes) else panic("there's always a route")
}

// Adds `first` to whichever route then has the fewest washes.
fn best_way_in(routes: [Route], first: Traces) -> Route {
  var best = routes.min_by(route => route.washes_with(first)) else panic("there's always a route")
  best.add(first)
  best
}

// Each of `begun` has entered the tier by a different kind. This takes the best that has left
// `last` free, and adds the rest of the tier so that it ends there.
fn best_way_through(begun: [Route], tier: [Traces], last: Traces) -> Route {
  var best = begun.min_by(route => (route.kinds.last() == last, route.washes))
    else panic("a tier isn't empty")
  for kind in tier {
    if kind != last and not best.kinds.has(kind) { best.add(kind) }
  }

  best.add(last)
  best
}

fn Route.washes_with(self, next: Traces) -> Int {
  if @kinds.last() is some(last) and taints(last, next) { @washes + 1 } else { @washes }
}

fn Route.add(edit self, next: Traces) {
  @washes = @washes_with(next)
  @kinds.push(next)
}

fn Route.place_of(self, kind: Traces) -> Int {
  @kinds.find(kind) else panic("a route has every kind")
}
