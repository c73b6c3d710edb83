// The order of the run sheet that the server sends, as orders, traces and allergens change.
// line_up.tests tests the search for that order, without a server.
import test_tabs { css }
import server/scenarios { wait }
import ../share/recipe { Recipe }
import ./allergens
import ./creamery { Creamery, batch_of_each, enter_trace, open_creamery }
import ./days
import ./main { play }
import ./orders
import ./run
import ./samples {
  butter_pecan, chocolate, coffee, matcha, mocha, pistachio, raspberry, rocky_road, setup_of,
  strawberry, sweet_cream, tuesday, tuesdays_run, wednesday,
}

with scenarios, test_tabs

// Of these, only Rocky Road has nuts.
const one_nutty = batch_of_each([chocolate, coffee, mocha, rocky_road])

fn room_for(shop: Creamery, flavor: Recipe) -> Int? {
  shop.diner.send(Server.orders.menu(tuesday)).items.first_where(it => it.recipe == flavor)?.room
}

test "the count of traces starts over after a wash, whichever flavor was ordered first" {
  play(() => {
    (flavors, first) = ([sweet_cream, coffee, mocha, strawberry].list(), each(0..4))
    var shop = open_creamery(115, batch_of_each(flavors[first..] + flavors[..first]))
    for flavor in [matcha, raspberry] { shop.add(flavor) }
    expect shop.minutes_free() == 115 - 95
    expect room_for(shop, raspberry) == 4 and room_for(shop, matcha) == 0
    shop.order(shop.diner, 4, raspberry)
    expect shop.sheet_in_words() == "Sweet Cream, Coffee, Mocha, wash, Strawberry, Raspberry: 115"
  })
}

test "nuts run last, and new traces line the day up afresh" {
  play(() => {
    shop = open_creamery(240, one_nutty, allergens: ["nuts"])
    expect shop.sheet_in_words() == "Coffee, Mocha, wash, Chocolate, Rocky Road: 95"
    _ = shop.maker.send(shop.giving_traces(mocha, ["cocoa", "coffee", "nuts"]))
    expect shop.sheet_in_words() == "Coffee, wash, Chocolate, Rocky Road, Mocha: 95"
  })
}

test "an allergen adds no wash of its own" {
  play(() => {
    shop = open_creamery(
      240,
      batch_of_each([strawberry, chocolate, butter_pecan, rocky_road, pistachio]),
      allergens: ["nuts"],
    )
    expect shop.sheet_in_words()
      == "Strawberry, wash, Chocolate, Rocky Road, wash, Butter Pecan, Pistachio: 130"
  })
}

test "the room, a new list and a reopening all go by the line with allergens last" {
  play(() => {
    var shop =
      open_creamery(100, batch_of_each([chocolate, matcha, rocky_road]), allergens: ["nuts"])
    shop.add(pistachio)
    expect shop.sheet_in_words() == "Matcha, wash, Chocolate, Rocky Road: 75"
    expect room_for(shop, pistachio) == 0
    expect shop.diner.send(shop.ordering(4, pistachio)) fails e and e.kind is :invalid
    shop.list_allergens([])
    expect room_for(shop, pistachio) == 4
    shop.order(shop.diner, 4, pistachio)
    sheet = "Chocolate, Rocky Road, wash, Matcha, Pistachio: 95"
    expect shop.sheet_in_words() == sheet

    refusal = "Tuesday, March 2 would take 110 minutes"
    expect shop.maker.send(shop.listing(["nuts"])) fails e and e.message.contains(refusal)
    expect shop.maker.send(Server.allergens.list()).is_empty()
    shop.churn(0)
    shop.list_allergens(["nuts"])
    expect shop.maker.send(Server.run.reopen_orders(tuesday)) fails e
      and e.message.contains(refusal)
    expect shop.sheet_in_words() == sheet
  })
}

test "if a later day would overrun, the form names it, and no day changes" {
  play(() => {
    var shop = open_creamery(240, batch_of_each([chocolate, rocky_road, raspberry, strawberry]))
    for flavor in [matcha, pistachio] { shop.add(flavor) }
    shop.maker.send(Server.days.open(wednesday, setup_of(100)))
    for flavor in [chocolate, matcha, rocky_road, pistachio] {
      shop.order(shop.diner, 4, flavor, date: wednesday)
    }

    tab = shop.maker.open_tab("/flavors")
    tab.click("Edit allergens")
    enter_trace(tab, "Allergens", "nuts")
    tab.click("Save")
    expect tab.has_text(css("dialog"), "Wednesday, March 3 would take 110 minutes")
    expect shop.sheet_in_words() == "Chocolate, Rocky Road, wash, Strawberry, Raspberry: 95"

    shop.order(shop.diner, 0, matcha, had: 4, date: wednesday)
    tab.click("Save")
    expect shop.sheet_in_words() == "Strawberry, Raspberry, wash, Chocolate, Rocky Road: 95"
  })
}

// ## A closed sheet that's out of order

const nuts_last = "Coffee, Mocha, wash, Chocolate, Rocky Road: 95"

fn warnings_on(shop: Creamery) -> List<Text> {
  shop.maker.open_tab(tuesdays_run).texts(css(".alert.warning"))
}

fn warning_of(flavors: Str) -> List<Text> {
  [
    "This sheet is out of order. Still to be churned after an allergen, with none of their own: {flavors}.",
  ]
}

test "a closed day keeps its steps when the list changes, and warns until it's reopened" {
  play(() => {
    shop = open_creamery(240, one_nutty, allergens: ["nuts"])
    shop.churn(0)
    expect warnings_on(shop).is_empty()
    shop.list_allergens(["coffee"])
    expect shop.sheet_in_words() == nuts_last
    expect warnings_on(shop) == warning_of("Chocolate, Rocky Road")
    shop.maker.send(Server.run.reopen_orders(tuesday))
    expect shop.sheet_in_words() == "Chocolate, Rocky Road, wash, Coffee, Mocha: 95"
    expect warnings_on(shop).is_empty()
  })
}

test "a half-ticked day doesn't stop a new list, and warns only of unticked flavors" {
  play(() => {
    shop = open_creamery(240, one_nutty, allergens: ["nuts"])
    shop.churn(1)
    seen_earlier = shop.ticking(1)
    shop.list_allergens(["coffee"])
    expect warnings_on(shop) == warning_of("Chocolate, Rocky Road")
    shop.maker.send(seen_earlier)
    shop.churn(4)
    expect warnings_on(shop) == warning_of("Rocky Road")
    shop.churn(5)
    expect warnings_on(shop).is_empty() and shop.sheet_in_words() == nuts_last
  })
}

test "a day whose orders closed at its start keeps its steps too" {
  play(() => {
    shop = open_creamery(240, one_nutty, allergens: ["nuts"])
    wait(23h)
    shop.list_allergens(["coffee"])
    expect shop.sheet_in_words() == nuts_last
    expect warnings_on(shop) == warning_of("Chocolate, Rocky Road")
  })
}

test "new traces can put a closed sheet out of order, and a flavor is named once" {
  play(() => {
    shop = open_creamery(240, one_nutty, allergens: ["nuts"])
    shop.order(shop.diner, 8, chocolate)
    shop.churn(0)
    _ = shop.maker.send(shop.giving_traces(coffee, ["coffee", "nuts"]))
    expect warnings_on(shop) == warning_of("Mocha, Chocolate")
  })
}

test "a listed trace stands out on the run sheet, in a batch or a wash" {
  play(() => {
    shop =
      open_creamery(240, batch_of_each([coffee, matcha, pistachio]), allergens: ["coffee", "nuts"])
    tab = shop.maker.open_tab(tuesdays_run)
    expect tab.texts(css(".step .traces > *"))
      == ["green", "green", "nuts (allergen)", "coffee (allergen)"]
    expect tab.texts(css(".wash small")) == ["Clears green, nuts (allergen)"]
    expect tab.texts(css(".step .allergen:has(svg)")).size == 3
    tab.resize(390, 800)
    expect tab.texts(css(".step .traces > *")) == ["nuts (allergen)", "coffee (allergen)"]
  })
}
