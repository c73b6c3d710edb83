// How the server lines up a day, on a menu of ten flavors.
import test_tabs { css }
import server/scenarios { wait }
import ../share/recipe { Recipe, Traces }
import ../share/setup { Minutes }
import ./allergens
import ./creamery { Creamery, open_creamery }
import ./days
import ./flavors
import ./main { play }
import ./orders
import ./run
import ./samples {
  butter_pecan, chocolate, coffee, matcha, mocha, pistachio, raspberry, rocky_road, setup_of,
  strawberry, sweet_cream, tuesday, tuesdays_run, wednesday,
}

with scenarios, test_tabs

// The bistro orders four tubs of each of these for Tuesday.
fn creamery_with(ordered: [Recipe], listed: Traces = [], minutes: Minutes = 240) -> Creamery {
  var shop = open_creamery(minutes)
  for flavor in [
    sweet_cream,
    chocolate,
    matcha,
    strawberry,
    butter_pecan,
    raspberry,
    rocky_road,
    pistachio,
  ] {
    shop.flavor_ids[flavor.name] = shop.maker.send(Server.flavors.add(flavor))
  }

  shop.list_allergens(listed)
  for flavor in ordered { shop.order(shop.bistro, 4, flavor) }
  shop
}

fn room_for(shop: Creamery, flavor: Recipe) -> Int? {
  shop.diner.send(Server.orders.menu(tuesday)).items.first_where(it => it.recipe == flavor)?.room
}

test "the count of traces starts over after a wash, whichever flavor was ordered first" {
  play(() => {
    (flavors, first) = ([sweet_cream, coffee, mocha, strawberry].list(), each(0..4))
    shop = creamery_with(flavors[first..] + flavors[..first], minutes: 115)
    expect shop.minutes_free() == 115 - 95
    expect room_for(shop, raspberry) == 4 and room_for(shop, matcha) == 0
    shop.order(shop.diner, 4, raspberry)
    expect shop.sheet_in_words() == "Sweet Cream, Coffee, Mocha, wash, Strawberry, Raspberry: 115"
  })
}

test "nuts run last, and new traces line the day up afresh" {
  play(() => {
    shop = creamery_with([chocolate, coffee, mocha, rocky_road], listed: ["nuts"])
    expect shop.sheet_in_words() == "Coffee, Mocha, wash, Chocolate, Rocky Road: 95"
    _ = shop.maker.send(shop.giving_traces(mocha, ["cocoa", "coffee", "nuts"]))
    expect shop.sheet_in_words() == "Coffee, wash, Chocolate, Rocky Road, Mocha: 95"
  })
}

test "an allergen adds no wash of its own" {
  play(() => {
    shop =
      creamery_with([strawberry, chocolate, butter_pecan, rocky_road, pistachio], listed: ["nuts"])
    expect shop.sheet_in_words()
      == "Strawberry, wash, Chocolate, Rocky Road, wash, Butter Pecan, Pistachio: 130"
  })
}

test "the room, a new list and a reopening all go by the line with allergens last" {
  play(() => {
    shop = creamery_with([chocolate, matcha, rocky_road], listed: ["nuts"], minutes: 100)
    expect shop.sheet_in_words() == "Matcha, wash, Chocolate, Rocky Road: 75"
    expect room_for(shop, pistachio) == 0
    expect shop.diner.send(shop.ordering(4, pistachio)) fails e and e.kind is :invalid
    shop.list_allergens([])
    expect room_for(shop, pistachio) == 4
    shop.order(shop.diner, 4, pistachio)
    sheet = "Chocolate, Rocky Road, wash, Matcha, Pistachio: 95"
    expect shop.sheet_in_words() == sheet

    refusal = "Tuesday, March 2 would take 110 minutes"
    expect shop.maker.send(shop.listing(["nuts"])) fails e and e.message.contains(refusal)
    expect shop.maker.send(Server.allergens.list()).is_empty()
    shop.churn(0)
    shop.list_allergens(["nuts"])
    expect shop.maker.send(Server.run.reopen_orders(tuesday)) fails e
      and e.message.contains(refusal)
    expect shop.sheet_in_words() == sheet
  })
}

test "if a later day would overrun, the form names it, and no day changes" {
  play(() => {
    shop = creamery_with([chocolate, rocky_road, raspberry, strawberry])
    shop.maker.send(Server.days.open(wednesday, setup_of(100)))
    for flavor in [chocolate, matcha, rocky_road, pistachio] {
      shop.order(shop.diner, 4, flavor, date: wednesday)
    }

    tab = shop.maker.open_tab("/flavors")
    tab.click("Edit allergens")
    tab.type("Allergens", "nuts")
    tab.press_in("Allergens", "enter")
    tab.click("Save")
    expect tab.has_text(css("dialog"), "Wednesday, March 3 would take 110 minutes")
    expect shop.sheet_in_words() == "Chocolate, Rocky Road, wash, Strawberry, Raspberry: 95"

    shop.order(shop.diner, 0, matcha, had: 4, date: wednesday)
    tab.click("Save")
    expect shop.sheet_in_words() == "Strawberry, Raspberry, wash, Chocolate, Rocky Road: 95"
  })
}

// ## A closed sheet that's out of order

const nuts_last = "Coffee, Mocha, wash, Chocolate, Rocky Road: 95"

fn warnings_on(shop: Creamery) -> List<Text> {
  shop.maker.open_tab(tuesdays_run).texts(css(".alert.warning"))
}

fn warning_of(flavors: Str) -> List<Text> {
  [
    "This sheet is out of order. Still to be churned after an allergen, with none of their own: {flavors}.",
  ]
}

test "a closed day keeps its steps when the list changes, and warns until it's reopened" {
  play(() => {
    shop = creamery_with([chocolate, coffee, mocha, rocky_road], listed: ["nuts"])
    shop.churn(0)
    expect warnings_on(shop).is_empty()
    shop.list_allergens(["coffee"])
    expect shop.sheet_in_words() == nuts_last
    expect warnings_on(shop) == warning_of("Chocolate, Rocky Road")
    shop.maker.send(Server.run.reopen_orders(tuesday))
    expect shop.sheet_in_words() == "Chocolate, Rocky Road, wash, Coffee, Mocha: 95"
    expect warnings_on(shop).is_empty()
  })
}

test "a half-ticked day doesn't stop a new list, and warns only of unticked flavors" {
  play(() => {
    shop = creamery_with([chocolate, coffee, mocha, rocky_road], listed: ["nuts"])
    shop.churn(1)
    seen_earlier = shop.ticking(1)
    shop.list_allergens(["coffee"])
    expect warnings_on(shop) == warning_of("Chocolate, Rocky Road")
    shop.maker.send(seen_earlier)
    shop.churn(4)
    expect warnings_on(shop) == warning_of("Rocky Road")
    shop.churn(5)
    expect warnings_on(shop).is_empty() and shop.sheet_in_words() == nuts_last
  })
}

test "a day whose orders closed at its start keeps its steps too" {
  play(() => {
    shop = creamery_with([chocolate, coffee, mocha, rocky_road], listed: ["nuts"])
    wait(23h)
    shop.list_allergens(["coffee"])
    expect shop.sheet_in_words() == nuts_last
    expect warnings_on(shop) == warning_of("Chocolate, Rocky Road")
  })
}

test "new traces can put a closed sheet out of order, and a flavor is named once" {
  play(() => {
    shop = creamery_with([chocolate, coffee, mocha, rocky_road], listed: ["nuts"])
    shop.order(shop.diner, 8, chocolate)
    shop.churn(0)
    _ = shop.maker.send(shop.giving_traces(coffee, ["coffee", "nuts"]))
    expect warnings_on(shop) == warning_of("Mocha, Chocolate")
  })
}

test "a listed trace stands out on the run sheet, in a batch or a wash" {
  play(() => {
    shop = creamery_with([coffee, matcha, pistachio], listed: ["coffee", "nuts"])
    tab = shop.maker.open_tab(tuesdays_run)
    expect tab.texts(css(".step .traces > *"))
      == ["green", "green", "nuts (allergen)", "coffee (allergen)"]
    expect tab.texts(css(".wash small")) == ["Clears green, nuts (allergen)"]
    expect tab.texts(css(".step .allergen:has(svg)")).size == 3
    tab.resize(390, 800)
    expect tab.texts(css(".step .traces > *")) == ["nuts (allergen)", "coffee (allergen)"]
  })
}
