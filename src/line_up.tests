import random
import ../share/trace { max_traces }
import ./drawn {
  DrawnFlavor, FewTraces, TraceBits, drawn_allergens, drawn_lots, lot_from_bits, traces_from,
}
import ./plain_line { fewest_washes }
import ./samples { lot }

fn order_of(lots: [Lot], allergens: [Trace] = []) -> Text {
  arrange(lots, allergens).map(it => it.flavor_id).join(" ")
}

test "between washes, flavors with fewer traces run first" {
  lots = [lot("chip", "cocoa green mint"), lot("plain", ""), lot("mint", "green mint")]
  expect order_of(lots) == "plain mint chip"
  expect order_of([]) == ""
}

test "a tie goes to the order that saves a wash" {
  lots = [
    lot("cocoa", "cocoa"), lot("mint", "mint"), lot("berry", "pink seeds"),
    lot("rocky", "cocoa nuts"),
  ]
  expect order_of(lots) == "mint cocoa rocky berry"
}

test "a flavor runs just before the one that saves it a wash, though that sorts last" {
  lots = [
    lot("a", "cocoa nuts"), lot("b", "coffee rum"), lot("fresh", "green mint"), lot("mint", "mint"),
  ]
  expect order_of(lots) == "a b mint fresh"
}

test "flavors with the same traces stay together" {
  expect order_of([lot("a", "mint"), lot("b", "coffee"), lot("c", "mint")]) == "b a c"
}

test "a flavor gives up its follower to one that has no other" {
  lots = [
    lot("cocoa", "cocoa"), lot("coffee", "coffee"), lot("mocha", "cocoa coffee"),
    lot("rocky", "cocoa nuts"),
  ]
  expect order_of(lots) == "coffee mocha cocoa rocky"
}

test "flavors give up their followers so that no wash is needed before the allergens" {
  lots = [
    lot("cocoa", "cocoa"), lot("coffee", "coffee"), lot("mocha", "cocoa coffee"), lot("plain", ""),
    lot("pecan", "nuts"), lot("praline", "nuts salt"), lot("rocky", "cocoa nuts"),
  ]
  expect order_of(lots, ["nuts"]) == "plain coffee mocha cocoa rocky pecan praline"
}

type FewFlavors = List<TraceBits> where it.size <= 10

fn lots_from(flavors: FewFlavors) -> List<Lot> {
  List.filled_by(flavors.size, i => lot_from_bits(i, flavors[i]))
}

fn expect_best_line(lots: [Lot], allergens: [Trace]) {
  line = arrange(lots, allergens)
  expect line.is_sorted_by(it => allergens.any(allergen => it.traces.has(allergen)))
  expect washes_for(lots, allergens) == fewest_washes(lots, allergens)
}

test "allergens run last, and no order that does so has fewer washes" (flavors: FewFlavors) {
  expect_best_line(lots_from(flavors), traces_from(each(0, 1, 2, 8, 9, 14, 15)))
}

test "the line doesn't depend on who ordered first" (flavors: FewFlavors, listed: TraceBits) {
  (lots, allergens) = (lots_from(flavors), traces_from(listed))
  expect arrange(lots, allergens) == arrange(lots.reversed(), allergens)
}

test "flavors with no traces open the day, and like ones stay together, however many tubs" (
  flavors: FewFlavors,
  listed: TraceBits,
  tubs: [u8; 10],
) {
  line = arrange(lots_from(flavors), traces_from(listed))
  expect line.is_sorted_by(it => not it.traces.is_empty())
  for i, it in line {
    expect line[..i].all(other => other.traces != it.traces) or line[i - 1].traces == it.traces
  }

  resized = List.filled_by(flavors.size, i => lot_from_bits(i, flavors[i], Int(tubs[i]) + 1))
  expect arrange(resized, traces_from(listed)).map(it => it.flavor_id)
    == line.map(it => it.flavor_id)
}

// ## With up to twelve traces

fn washes_for(lots: [Lot], allergens: [Trace] = []) -> Int {
  schedule.steps(arrange(lots, allergens), 1).count(step => step is :wash)
}

type RichFlavors = List<DrawnFlavor> where 3 <= it.size <= 10

test "with up to twelve traces, the line has the fewest washes, whoever ordered first" (
  flavors: RichFlavors,
  listed: FewTraces,
) {
  (lots, allergens) = (drawn_lots(flavors), drawn_allergens(listed))
  expect_best_line(lots, allergens)
  expect arrange(lots, allergens) == arrange(lots.reversed(), allergens)
}

// Three traces make eight flavors. This tries every choice of those, on top of from none to eleven
// traces that they all share, so that there are ties to settle at every size.
test "ties are settled for the fewest washes at every count of traces" {
  shared_bits = ((1 << each(0..=11)) - 1) << 3
  allergens = traces_from(each(0, 1, 6))
  for choice in 0..256 {
    var lots = List<Lot>()
    for bits in 0..8 {
      all_bits = shared_bits | bits
      if (choice >> bits) & 1 == 1 and all_bits.count_ones() <= max_traces {
        lots.push(lot_from_bits(bits, all_bits))
      }
    }

    expect_best_line(lots, allergens)
  }
}

test "thirteen flavors that each add a trace need no wash" {
  lots = List.filled_by(13, i => lot_from_bits(i, 0xfff >> i))
  expect order_of(lots) == "12 11 10 9 8 7 6 5 4 3 2 1 0" and washes_for(lots) == 0
}

// ## With too many flavors to go through every order

// `arrange` panics unless it can show that its line is the best.
test "the search finds the best line for up to three hundred flavors" (
  seed: u32,
  listed: FewTraces,
) {
  var rng = random.new(seed)
  lots = List.filled_by(rng.below(300) + 1, i => {
    lot_from_bits(i, rng.below(1 << 12) & rng.below(1 << 12))
  })

  expect arrange(lots, drawn_allergens(listed)).size == lots.size
}

// Each flavor with one trace could lead into two others, and takes the first. But the last can only
// lead into the very first, so all the rest have to move along.
test "a wash is saved even if two hundred flavors have to move for it" {
  var lots: List<Lot> = [lot("last", "999"), lot("first", "100 999")]
  for i in 100..300 {
    lots.extend([lot("one {i}", "{i}"), lot("three {i}", "{i} {i + 1} salt")])
  }

  expect washes_for(lots) == 200
}
