// Chooses the order in which a day's flavors run.
//
// Call a set of traces a kind. One kind can be linked to the next, with no wash, if that has all of
// its traces. Linked kinds make a run, and there's a wash between runs, so the line with the fewest
// washes is the one with the most links. Finding those is a maximum bipartite matching.
import ../share/recipe { Traces }
import ./schedule { Lot, taints }

pub fn arrange(lots: [Lot]) -> List<Lot> {
  claim is_permutation(result, lots)

  kinds = kinds_in(lots)
  route = most_links(kinds).runs().sorted_by(run => run.last() else 0).flat_map(run => run)
  places = Map.of(List.filled_by(route.size, i => i), i => (kinds[route[i]], i))

  // A flavor with no traces never needs a wash after it, so it can leave its run to open the day.
  lots.sorted_by(
    lot => (
      not lot.traces.is_empty(),
      places.get(lot.traces) else panic("a route has every kind"),
      lot.flavor_id[..],
    )
  )
}

// These are sorted, so that the line doesn't depend on who ordered first. Fewer traces come first,
// so a kind can only be linked to a later one.
fn kinds_in(lots: [Lot]) -> List<Traces> {
  var kinds = List<Traces>()
  for kind in Set.of(lots.map(lot => lot.traces)) { kinds.push(kind) }
  kinds.sorted_by(kind => (kind.size, kind[..]))
}

fn most_links(kinds: [Traces]) -> Links {
  followers = List.filled_by(kinds.size, from => {
    var later = List<Size>()
    for to in from + 1..kinds.size {
      if not taints(kinds[from], kinds[to]) { later.push(to) }
    }

    later
  })

  var links = Links(kinds.size)
  for kind in 0..kinds.size { _ = links.add(kind, followers) }
  links
}

// Kinds go by their numbers here.
type Links {
  next: List<Size?>,
  previous: List<Size?>,
  // Where searches that failed have been, and from which kind. No later one can succeed through
  // those.
  dead_ends: List<Size?>,
}

fn Links.new(count: Size) -> Links {
  blank: List<Size?> = List.filled(count, none)
  Links { next: blank, previous: blank, dead_ends: blank }
}

// Tries to give `start` a next kind. It may take another's, if that one can be given a new one in
// the same way.
fn Links.add(edit self, start: Size, followers: [List<Size>]) -> Bool {
  var reached_from = copy @dead_ends, seekers = Deque<Size>()
  seekers.push_back(start)
  while seekers.pop_front() is some(seeker) {
    for wanted in followers[seeker] {
      if reached_from[wanted] is not none { continue }
      reached_from[wanted] = seeker
      holder = @previous[wanted] else {
        @hand_over(wanted, reached_from)
        return true
      }

      seekers.push_back(holder)
    }
  }

  @dead_ends = reached_from
  false
}

// Gives `free` to the kind that reached it, and so on with whichever that one lets go.
fn Links.hand_over(edit self, free: Size, reached_from: [Size?]) {
  var let_go: Size? = free
  while let_go is some(kind) {
    seeker = reached_from[kind] else panic("the search came this way")
    @previous[kind] = seeker
    let_go = replace(edit @next[seeker], kind)
  }
}

fn Links.runs(self) -> List<List<Size>> {
  var runs = List<List<Size>>()
  for first, previous in @previous {
    if previous is not none { continue }
    var run: List<Size> = [first]
    while @next[run[run.size - 1]] is some(next) { run.push(next) }
    runs.push(run)
  }

  runs
}
