// Chooses the order in which a day's flavors run.
//
// Call a set of traces a kind. One kind can be linked to the next, with no wash, if that has all of
// its traces. Linked kinds make a run, and there's a wash between runs, so the line with the fewest
// washes is the one with the most links. Finding those is a maximum bipartite matching.
//
// Allergens run last, so only one run can go from a kind without any to a kind with one. That link
// is the bridge, and its run goes between the others.
part line_up_proofs

import ../share/trace { Trace, Traces }
import ./schedule { Lot, has_allergen, runs_allergens_last, taints, washes_between }

pub fn arrange(lots: [Lot], allergens: [Trace]) -> List<Lot> {
  claim is_permutation(result, lots)
  claim is_best_line(result, allergens)

  kinds = kinds_in(lots)
  is_late = kinds.map(kind => has_allergen(kind, allergens))
  Search { links, apart, is_bridged } = most_links(kinds, is_late)
  runs = links.runs().sorted_by(run => {
    last = run[run.size - 1]
    (is_late[run[0]], is_late[last], last)
  })

  var places = Map<Traces, Size>()
  for place, kind in runs.flat_map(run => run) { places[kinds[kind]] = place }

  // A flavor with no traces never needs a wash after it, so it can leave its run to open the day.
  line = lots.sorted_by(
    lot => (
      has_allergen(lot.traces, allergens),
      not lot.traces.is_empty(),
      places.get(lot.traces) else panic("each kind is in a run"),
      lot.flavor_id[..],
    )
  )

  // The search isn't proved, so it has to show that no line could do better.
  is_best = has_every_kind(line, apart)
    and are_apart(apart, allergens, is_bridged)
    and schedule.count_washes(line) <= max(apart.size - 1 - Int(is_bridged), 0)
  if not is_best { panic("the search finds the fewest washes") }
  proof no_line_is_better(line, apart, allergens, is_bridged)
  line
}

fn has_every_kind(line: [Lot], kinds: [Traces]) -> Bool {
  kinds.all(kind => line.any(lot => lot.traces == kind))
}

// Whether any line needs a wash, or else the bridge, between each two of these.
fn are_apart(kinds: [Traces], allergens: [Trace], is_bridged: Bool) -> Bool {
  every i in 0..kinds.size {
    every j in 0..kinds.size {
      i == j or not leads_to(kinds[i], kinds[j], allergens, is_bridged)
    }
  }
}

fn leads_to(first: [Trace], second: [Trace], allergens: [Trace], is_bridged: Bool) -> Bool {
  not taints(first, second)
    and not (is_bridged and has_allergen(first, allergens) != has_allergen(second, allergens))
}

// These are sorted, so that the line doesn't depend on who ordered first. Fewer traces come first,
// so a kind can only be linked to a later one.
fn kinds_in(lots: [Lot]) -> List<Traces> {
  var kinds = List<Traces>()
  for kind in Set.of(lots.map(lot => lot.traces)) { kinds.push(kind) }
  kinds.sorted_by(kind => (kind.size, kind[..]))
}

// `apart` has one kind from each run, or two from the bridge's.
data Search { links: Links, apart: List<Traces>, is_bridged: Bool }

// `is_late` says which kinds have an allergen.
fn most_links(kinds: [Traces], is_late: [Bool]) -> Search {
  followers = List.filled_by(kinds.size, from => {
    var later = List<Size>()
    for to in from + 1..kinds.size {
      if not taints(kinds[from], kinds[to]) { later.push(to) }
    }

    later
  })

  on_same_side =
    List.filled_by(kinds.size, from => followers[from].filter(to => is_late[to] == is_late[from]))
  var links = Links(kinds.size)
  for kind in 0..kinds.size { _ = links.add(kind, on_same_side) }
  apart_on_each_side = links.kinds_apart(kinds)

  // Neither side can gain a link of its own now, so one more has to bridge them. It does that only
  // once, since a search that has reached the late kinds stays among them.
  links.dead_ends.fill(none)
  for kind in 0..kinds.size {
    if links.next[kind] is none and links.add(kind, followers) {
      return Search { links, apart: apart_on_each_side, is_bridged: true }
    }
  }

  apart = links.kinds_apart(kinds)
  Search { links, apart, is_bridged: false }
}

// Kinds go by their numbers here.
type Links {
  next: List<Size?>,
  previous: List<Size?>,
  // Where searches that failed have been, and from which kind. No later one can succeed through
  // those.
  dead_ends: List<Size?>,
}

fn Links.new(count: Size) -> Links {
  blank: List<Size?> = List.filled(count, none)
  Links { next: blank, previous: blank, dead_ends: blank }
}

// Tries to give `start` a next kind. It may take another's, if that one can be given a new one in
// the same way.
fn Links.add(edit self, start: Size, followers: [List<Size>]) -> Bool {
  var reached_from = copy @dead_ends, seekers = Deque<Size>()
  seekers.push_back(start)
  while seekers.pop_front() is some(seeker) {
    for wanted in followers[seeker] {
      if reached_from[wanted] is not none { continue }
      reached_from[wanted] = seeker
      holder = @previous[wanted] else {
        @hand_over(wanted, reached_from)
        return true
      }

      seekers.push_back(holder)
    }
  }

  @dead_ends = reached_from
  false
}

// Gives `free` to the kind that reached it, and so on with whichever that one lets go.
fn Links.hand_over(edit self, free: Size, reached_from: [Size?]) {
  var let_go: Size? = free
  while let_go is some(kind) {
    seeker = reached_from[kind] else panic("the search came this way")
    @previous[kind] = seeker
    let_go = replace(edit @next[seeker], kind)
  }
}

// The kinds that a failed search went on from, and that none of them could be linked to. Once no
// link can be added, each run has one, by the theorems of König and Dilworth.
fn Links.kinds_apart(self, kinds: [Traces]) -> List<Traces> {
  var apart = List<Traces>()
  for kind, next in @next {
    was_seeker = next.map(it => @dead_ends[it] is not none) else true
    if was_seeker and @dead_ends[kind] is none { apart.push(kinds[kind]) }
  }

  apart
}

fn Links.runs(self) -> List<List<Size>> {
  var runs = List<List<Size>>()
  for first, previous in @previous {
    if previous is not none { continue }
    var run: List<Size> = [first]
    while @next[run[run.size - 1]] is some(next) { run.push(next) }
    runs.push(run)
  }

  runs
}
