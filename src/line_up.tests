import ./schedule { lot }

fn order_of(lots: [Lot]) -> Text { arrange(lots).map(it => it.flavor_id).join(" ") }

test "flavors with fewer traces run first" {
  lots = [lot("chip", "cocoa green mint"), lot("plain", ""), lot("mint", "green mint")]
  expect order_of(lots) == "plain mint chip"
  expect order_of([]) == ""
}

test "a tie goes to the order that saves a wash" {
  lots = [
    lot("cocoa", "cocoa"), lot("mint", "mint"), lot("berry", "pink seeds"),
    lot("rocky", "cocoa nuts"),
  ]
  expect order_of(lots) == "mint cocoa rocky berry"
}

test "a tie of three begins with the one that needs no wash, though it sorts last" {
  lots = [
    lot("a", "cocoa nuts"), lot("b", "coffee rum"), lot("fresh", "green mint"), lot("mint", "mint"),
  ]
  expect order_of(lots).starts_with("mint fresh")
}

test "flavors with the same traces stay together" {
  expect order_of([lot("a", "mint"), lot("b", "coffee"), lot("c", "mint")]) == "a c b"
}

// Each bit stands for one trace. With so few, flavors often share them.
pub type TraceBits = Int where 0 <= it < 16

pub fn lot_from_bits(id: Int, bits: TraceBits, tubs: Size = 1) -> Lot {
  var traces = ""
  for bit, trace in ["coffee", "green", "mint", "nuts"] {
    if (bits >> bit) & 1 == 1 { traces.add("{trace} ") }
  }

  lot("{id}", traces, tubs)
}

type FewFlavors = List<TraceBits> where it.size <= 7

fn lots_from(flavors: FewFlavors) -> List<Lot> {
  List.filled_by(flavors.size, i => lot_from_bits(i, flavors[i]))
}

// Tries every order in which the count of traces never goes down. It's none if there's no such
// order.
pub fn fewest_washes(previous: Lot, rest: [Lot]) -> Int? {
  if rest.is_empty() { return 0 }
  if rest.any(it => it.traces.size < previous.traces.size) { return none }
  totals = rest.filter_map(next => {
    later = try fewest_washes(next, rest.filter(it => it.flavor_id != next.flavor_id))
    some(later + if previous.traces.all(trace => next.traces.has(trace)) { 0 } else { 1 })
  })

  totals.min()
}

test "no order that runs fewer traces first has fewer washes" (flavors: FewFlavors) {
  lots = lots_from(flavors)
  washes = schedule.steps(arrange(lots), 1).count(step => step is :wash)
  expect fewest_washes(lot("clean", ""), lots) == washes
}

test "the line doesn't depend on who ordered first" (flavors: FewFlavors) {
  lots = lots_from(flavors)
  expect arrange(lots) == arrange(lots.reversed())
}
