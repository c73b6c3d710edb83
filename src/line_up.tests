import random
import ./samples { lot }

fn order_of(lots: [Lot], allergens: [Trace] = []) -> Text {
  arrange(lots, allergens).map(it => it.flavor_id).join(" ")
}

test "between washes, flavors with fewer traces run first" {
  lots = [lot("chip", "cocoa green mint"), lot("plain", ""), lot("mint", "green mint")]
  expect order_of(lots) == "plain mint chip"
  expect order_of([]) == ""
}

test "a tie goes to the order that saves a wash" {
  lots = [
    lot("cocoa", "cocoa"), lot("mint", "mint"), lot("berry", "pink seeds"),
    lot("rocky", "cocoa nuts"),
  ]
  expect order_of(lots) == "mint cocoa rocky berry"
}

test "a flavor runs just before the one that saves it a wash, though that sorts last" {
  lots = [
    lot("a", "cocoa nuts"), lot("b", "coffee rum"), lot("fresh", "green mint"), lot("mint", "mint"),
  ]
  expect order_of(lots) == "a b mint fresh"
}

test "flavors with the same traces stay together" {
  expect order_of([lot("a", "mint"), lot("b", "coffee"), lot("c", "mint")]) == "b a c"
}

test "a flavor gives up its follower to one that has no other" {
  lots = [
    lot("cocoa", "cocoa"), lot("coffee", "coffee"), lot("mocha", "cocoa coffee"),
    lot("rocky", "cocoa nuts"),
  ]
  expect order_of(lots) == "coffee mocha cocoa rocky"
}

test "flavors give up their followers so that no wash is needed before the allergens" {
  lots = [
    lot("cocoa", "cocoa"), lot("coffee", "coffee"), lot("mocha", "cocoa coffee"), lot("plain", ""),
    lot("pecan", "nuts"), lot("praline", "nuts salt"), lot("rocky", "cocoa nuts"),
  ]
  expect order_of(lots, ["nuts"]) == "plain coffee mocha cocoa rocky pecan praline"
}

// Each bit stands for one trace. With so few, flavors often share them.
pub type TraceBits = Int where 0 <= it < 16

// There are more than one flavor may have, so that even two with twelve can differ. They're sorted,
// as a saved flavor's are.
const trace_names: List<Text> = [
  "coffee", "green", "mint", "nuts", "oats", "pink", "rum", "salt", "seeds", "tea", "violet",
  "wine", "yuzu", "zest",
]

expect trace_names.size == recipe.max_traces + 2

type WideBits = Int where 0 <= it < 1 << 14

pub fn lot_from_bits(id: Int, bits: WideBits, tubs: Size = 1) -> Lot {
  var traces = ""
  for bit, trace in trace_names {
    if (bits >> bit) & 1 == 1 { traces.add("{trace} ") }
  }

  lot("{id}", traces, tubs)
}

type FewFlavors = List<TraceBits> where it.size <= 10

fn lots_from(flavors: FewFlavors) -> List<Lot> {
  List.filled_by(flavors.size, i => lot_from_bits(i, flavors[i]))
}

pub fn traces_from(bits: WideBits) -> Traces { lot_from_bits(0, bits).traces }

// Goes through every order that runs allergens last. `fewest[made][last]` is the fewest washes for
// the lots whose bits are in `made`, if `last` is the last of them.
pub fn fewest_washes(lots: [Lot], allergens: [Trace] = []) -> Int {
  is_listed = lots.map(it => allergens.any(allergen => it.traces.has(allergen)))
  washes = lots.map(last => lots.map(next => Int(last.traces.any(it => not next.traces.has(it)))))
  var fewest = List.filled(1 << lots.size, List.filled(lots.size, Int(lots.size)))
  for first in 0..lots.size { fewest[1 << first][first] = 0 }
  for made in 0..fewest.size {
    for last in 0..lots.size {
      for next in 0..lots.size {
        more = made | (1 << next)
        if more == made or (is_listed[last] and not is_listed[next]) { continue }
        fewest[more][next] = min(fewest[more][next], fewest[made][last] + washes[last][next])
      }
    }
  }

  fewest[fewest.size - 1].min() else 0
}

fn expect_best_line(lots: [Lot], allergens: [Trace]) {
  line = arrange(lots, allergens)
  expect line.is_sorted_by(it => allergens.any(allergen => it.traces.has(allergen)))
  expect washes_for(lots, allergens) == fewest_washes(lots, allergens)
}

test "allergens run last, and no order that does so has fewer washes" (flavors: FewFlavors) {
  expect_best_line(lots_from(flavors), traces_from(each(0, 1, 2, 8, 9, 14, 15)))
}

test "the line doesn't depend on who ordered first" (flavors: FewFlavors, listed: TraceBits) {
  (lots, allergens) = (lots_from(flavors), traces_from(listed))
  expect arrange(lots, allergens) == arrange(lots.reversed(), allergens)
}

test "flavors with no traces open the day, and like ones stay together, however many tubs" (
  flavors: FewFlavors,
  listed: TraceBits,
  tubs: [u8; 10],
) {
  line = arrange(lots_from(flavors), traces_from(listed))
  expect line.is_sorted_by(it => not it.traces.is_empty())
  for i, it in line {
    expect line[..i].all(other => other.traces != it.traces) or line[i - 1].traces == it.traces
  }

  resized = List.filled_by(flavors.size, i => lot_from_bits(i, flavors[i], Int(tubs[i]) + 1))
  expect arrange(resized, traces_from(listed)).map(it => it.flavor_id)
    == line.map(it => it.flavor_id)
}

// ## With up to twelve traces

// Two flavors that are drawn freely from twelve traces seldom tie, or follow each other without a
// wash. So a flavor can also be like an earlier one, with a few traces added or taken out.
pub type DrawnFlavor =
  | free(WideBits)
  | first_traces(TraceCount)
  | like(earlier: u8, but_for: FewTraces)

type TraceCount = Int where 0 <= it <= recipe.max_traces
pub type FewTraces = List<TraceNumber> where it.size <= 3
type TraceNumber = Int where 0 <= it < 14

pub fn drawn_lots(flavors: [DrawnFlavor]) -> List<Lot> {
  var drawn = List<WideBits>()
  for flavor in flavors {
    var bits: Int = match flavor {
      :free(any_bits) => any_bits
      :first_traces(count) => (1 << count) - 1
      :like(earlier, but_for) => {
        var varied: Int = if drawn.is_empty() { 0xff } else { drawn[earlier % drawn.size] }
        for trace in but_for { varied ^= 1 << trace }
        varied
      }
    }

    while bits.count_ones() > recipe.max_traces { bits &= bits - 1 }  // This drops a trace.
    drawn.push(bits)
  }

  List.filled_by(drawn.size, i => lot_from_bits(i, drawn[i]))
}

pub fn drawn_allergens(listed: FewTraces) -> Traces {
  var bits = 0
  for trace in listed { bits |= 1 << trace }
  traces_from(bits)
}

fn washes_for(lots: [Lot], allergens: [Trace] = []) -> Int {
  schedule.steps(arrange(lots, allergens), 1).count(step => step is :wash)
}

type RichFlavors = List<DrawnFlavor> where 3 <= it.size <= 10

test "with up to twelve traces, the line has the fewest washes, whoever ordered first" (
  flavors: RichFlavors,
  listed: FewTraces,
) {
  (lots, allergens) = (drawn_lots(flavors), drawn_allergens(listed))
  expect_best_line(lots, allergens)
  expect arrange(lots, allergens) == arrange(lots.reversed(), allergens)
}

// Three traces make eight flavors. This tries every choice of those, on top of from none to eleven
// traces that they all share, so that there are ties to settle at every size.
test "ties are settled for the fewest washes at every count of traces" {
  shared_bits = ((1 << each(0..=11)) - 1) << 3
  allergens = traces_from(each(0, 1, 6))
  for choice in 0..256 {
    var lots = List<Lot>()
    for bits in 0..8 {
      all_bits = shared_bits | bits
      if (choice >> bits) & 1 == 1 and all_bits.count_ones() <= recipe.max_traces {
        lots.push(lot_from_bits(bits, all_bits))
      }
    }

    expect_best_line(lots, allergens)
  }
}

test "thirteen flavors that each add a trace need no wash" {
  lots = List.filled_by(13, i => lot_from_bits(i, 0xfff >> i))
  expect order_of(lots) == "12 11 10 9 8 7 6 5 4 3 2 1 0" and washes_for(lots) == 0
}

// ## With too many flavors to go through every order

// `arrange` panics unless it can show that its line is the best.
test "the search finds the best line for up to three hundred flavors" (
  seed: u32,
  listed: FewTraces,
) {
  var rng = random.new(seed)
  lots = List.filled_by(rng.below(300) + 1, i => {
    lot_from_bits(i, rng.below(1 << 12) & rng.below(1 << 12))
  })

  expect arrange(lots, drawn_allergens(listed)).size == lots.size
}

// Each flavor with one trace could lead into two others, and takes the first. But the last can only
// lead into the very first, so all the rest have to move along.
test "a wash is saved even if two hundred flavors have to move for it" {
  var lots: List<Lot> = [lot("last", "999"), lot("first", "100 999")]
  for i in 100..300 {
    lots.extend([lot("one {i}", "{i}"), lot("three {i}", "{i} {i + 1} salt")])
  }

  expect washes_for(lots) == 200
}
