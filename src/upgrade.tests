// Starting on traces that an earlier release saved.
import calls { Edit }
import test_tabs { css }
import server/scenarios { wait }
import ../share/recipe { Recipe }
import ../share/trace { Trace, Traces }
import ./creamery { Creamery, open_creamery }
import ./days
import ./earlier_release { add_as_pasted, play_before_upgrade, upgrade }
import ./orders
import ./flavors
import ./plain_line { plain_minutes }
import ./plain_sheet { steps_on }
import ./run { RunSheet }
import ./samples { chocolate, raspberry, setup_of, tuesday, tuesdays_run, wednesday }
import ./schedule { Lot, Step }

with scenarios, test_tabs

// The bistro has 4 Almond and 4 Raspberry on Tuesday, which is open, and on Wednesday, which isn't.
fn almond_creamery(trace: Trace) -> Creamery {
  var shop = open_creamery(240)
  shop.maker.send(Server.days.open(wednesday, setup_of(240)))
  for flavor in [Recipe { name: "Almond", traces: [trace] }, raspberry] {
    add_as_pasted(edit shop, flavor)
    for date in [tuesday, wednesday] { shop.order(shop.bistro, 4, flavor, date: date) }
  }

  shop.maker.send(Server.run.close_orders(wednesday))
  expect shop.sheet_in_words() == "Almond, wash, Raspberry: 55"
  shop
}

test "a pasted trace is an allergen, whether that's listed before an upgrade or after it" {
  play_before_upgrade(() => {
    shop = almond_creamery(each("tree\u{a0}nuts", "tree nuts\u{200b}"))
    was_listed = each(false, true)
    if was_listed { shop.list_allergens(["tree nuts"]) }
    upgrade()
    if not was_listed { shop.list_allergens(["tree nuts"]) }

    tab = shop.maker.open_tab("/flavors")
    expect tab.texts(css(".cards .allergen")) == ["tree nuts (allergen)"]
    tab.visit(tuesdays_run)
    expect tab.texts(css(".step .what strong")) == ["Raspberry", "Wash", "Almond"]
    expect tab.texts(css(".step time")) == ["8:00 AM", "8:20 AM", "8:35 AM"]
    expect tab.count(css(".alert")) == 0
    tab.visit("/days/{wednesday}/run")
    expect tab.texts(css(".step .what strong")) == ["Almond", "Wash", "Raspberry"]
    expect tab.has_text(css(".alert"), "with none of their own: Raspberry.")
    for date in [tuesday, wednesday] {
      expect shop.bistro.send(Server.orders.menu(date)).items.sum(it => it.ordered) == 8
    }
  })
}

test "a day with no time to run a pasted allergen last keeps its line, until an order leaves time" {
  play_before_upgrade(() => {
    var shop = open_creamery(115, allergens: ["tree nuts"])
    for (tubs, flavor) in [
      (8, chocolate),
      (4, Recipe { name: "Rocky Road", traces: ["cocoa", "tree\u{a0}nuts"] }),
      (4, Recipe { name: "Ripple", traces: ["pink", "seeds", "tree\u{a0}nuts"] }),
      (4, raspberry),
    ] {
      add_as_pasted(edit shop, flavor)
      shop.order(shop.bistro, tubs, flavor)
    }

    old_line = "Chocolate, Chocolate, Rocky Road, wash, Raspberry, Ripple: 115"
    expect shop.sheet_in_words() == old_line
    upgrade()
    expect shop.sheet_in_words() == old_line and sheet_of(shop).at_risk == ["Raspberry"]
    shop.order(shop.bistro, 7, chocolate, had: 8)
    expect shop.sheet_in_words() == old_line
    expect shop.bistro.send(shop.ordering(8, chocolate, had: 7)) fails e
      and e.message == "The day has no time left for more Chocolate."
    shop.order(shop.bistro, 4, chocolate, had: 7)
    expect shop.sheet_in_words() == "Raspberry, wash, Chocolate, Rocky Road, wash, Ripple: 110"
    expect sheet_of(shop).at_risk.is_empty()
  })
}

// ## Any traces that an earlier release could save

table Word | plain: Str {
  nuts     | "tree nuts"
  cocoa    | "dark cocoa"
  green    | "pale green"
  nothing  | ""
}

table Pasting | space: Str | hidden: Str {
  clean       | " "        | ""
  no_break    | "\u{a0}"   | ""
  wide        | "\u{3000}" | "\u{ad}"
  zero_width  | " "        | "\u{200b}"
}

type Pasted = List<(Word, Pasting)> where it.size <= 3
type Ticks = Int where 1 <= it <= 7
type Progress = open | closed | started | ticked(Ticks)

fn as_pasted(word: Word, pasting: Pasting) -> Trace {
  if word is :nothing { return "\u{200e}{pasting.hidden}" }
  "{word.plain.replace(" ", pasting.space)}{pasting.hidden}"
}

fn as_typed(words: [Word]) -> Traces {
  Word.all.filter(it => words.has(it)).filter_map(it => Trace.of(it.plain)).sorted()
}

// The words that some pasted traces stand for.
fn words_in(traces: [Trace]) -> Traces {
  as_typed(Word.all.filter(word => Pasting.all.any(it => traces.has(as_pasted(word, it)))))
}

fn in_words(step: Step) -> Step {
  :batch(lot) = step else return :wash
  :batch(Lot { ..lot, traces: words_in(lot.traces) })
}

fn sheet_of(shop: Creamery) -> RunSheet { shop.maker.send(Server.run.sheet(tuesday)) }

fn flavors_in(steps: [Step]) -> List<Text> {
  steps.filter_map(step => if step is :batch(lot) { lot.flavor_id } else { none })
}

// The bistro has a batch of each flavor. With `is_full`, the day has no minute to spare.
fn expect_safe_upgrade(pasted: [Pasted], listed: [Word], progress: Progress, is_full: Bool) {
  play_before_upgrade(() => {
    var shop = open_creamery(240), recipes = List<Recipe>()
    shop.list_allergens(as_typed(listed))
    for i, words in pasted {
      var traces = List<Trace>()
      for trace in Set.of(words.map(it => as_pasted(it.0, it.1))) { traces.push(trace) }
      flavor = Recipe { name: "Old {i}", traces: traces.sorted() }
      add_as_pasted(edit shop, flavor)
      shop.order(shop.bistro, 4, flavor)
      recipes.push(Recipe { ..flavor, traces: as_typed(words.map(it => it.0)) })
    }

    setup = setup_of(if is_full { 240 - shop.minutes_free() } else { 240 })
    _ = shop.maker.send(Server.days.update(tuesday, Edit.of(setup_of(240), setup)))
    match progress {
      :open => {}
      :closed => shop.churn(0)
      :started => wait(23h)
      :ticked(ticks) => shop.churn(min(ticks, sheet_of(shop).lines.size))
    }

    before = sheet_of(shop)
    upgrade()
    after = sheet_of(shop)
    saved = shop.maker.send(Server.flavors.list()).map(it => it.recipe)
    expect saved.filter(it => it.name.starts_with("Old")) == recipes
    menu = shop.bistro.send(Server.orders.menu(tuesday))
    expect menu.items.filter(it => it.ordered == 4).map(it => it.recipe) == recipes
    expect (after.day.stage, after.steps_done) == (before.day.stage, before.steps_done)

    (had, steps) = (steps_on(before.lines).map(it => in_words(it)), steps_on(after.lines))
    expect after.at_risk == plain_sheet.after_allergens(steps, after.steps_done, as_typed(listed))
    for i, line in before.lines[..before.steps_done] {
      if line.work is :wash(clears) { expect after.lines[i].work == :wash(words_in(clears)) }
    }

    lots = recipes.map(it => Lot { flavor_id: it.name, traces: it.traces, tubs: 4 })
    fewest_minutes = plain_minutes(lots, setup, as_typed(listed))
    if progress is not :open {
      expect steps == had
    } else if fewest_minutes <= setup.minutes {
      expect after.at_risk.is_empty() and after.day.minutes_free == setup.minutes - fewest_minutes
    } else {
      expect flavors_in(steps) == flavors_in(had) and not after.at_risk.is_empty()
    }

    upgrade()
    expect sheet_of(shop) == after
    if progress is not :open { return }

    // However the day is left, its tubs can still be taken off it.
    for flavor in recipes {
      shop.order(shop.bistro, 3, flavor, had: 4)
      shop.maker.send(shop.canceling(1, flavor))
      shop.order(shop.bistro, 0, flavor, had: 2)
    }

    expect shop.minutes_free() == setup.minutes
  })
}

test "old traces count as new ones, and no order, tick or closed step is lost" (
  pasted: [Pasted; 4],
  listed: List<Word>,
  progress: Progress,
  is_full: Bool,
) {
  set_time_limit(5m)
  expect_safe_upgrade(pasted, listed, progress, is_full)
}

test "a wash between two spellings of one trace stays, once orders have closed" {
  progress: Progress = each(:open, :closed, :started, :ticked(1), :ticked(2), :ticked(3))
  expect_safe_upgrade([[(:nuts, :no_break)], [(:nuts, :clean)]], [:nuts], progress, true)
}

// Each plain flavor leads into a nutty one, so running those last would take a second wash.
const two_pairs: List<Pasted> = [
  [(:cocoa, :clean)],
  [(:cocoa, :clean), (:nuts, :no_break)],
  [(:green, :clean)],
  [(:green, :clean), (:nuts, :no_break)],
]

test "an open day that's too full to run its allergens last warns, and can still lose tubs" {
  expect_safe_upgrade(two_pairs, [:nuts], :open, is_full: each(true, false))
}
