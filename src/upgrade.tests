// Starting on traces that an earlier release saved.
import test_tabs { css }
import server/scenarios
import ../share/recipe { Recipe, Trace }
import ./creamery { Creamery, open_creamery, raspberry }
import ./day { setup_of }
import ./days { tuesday, wednesday }
import ./earlier_release { add_as_pasted, play_before_upgrade, upgrade }
import ./orders
import ./run

with scenarios, test_tabs

// The bistro has 4 Almond and 4 Raspberry on Tuesday, which is open, and on Wednesday, which isn't.
fn almond_creamery(trace: Trace) -> Creamery {
  var shop = open_creamery(240)
  shop.maker.send(Server.days.open(wednesday, setup_of(240)))
  for flavor in [Recipe { name: "Almond", traces: [trace] }, raspberry] {
    shop.flavor_ids[flavor.name] = add_as_pasted(shop.maker, flavor)
    for date in [tuesday, wednesday] { shop.order(shop.bistro, 4, flavor, date: date) }
  }

  shop.maker.send(Server.run.close_orders(wednesday))
  expect shop.sheet_in_words() == "Almond, wash, Raspberry: 55"
  shop
}

test "a pasted trace is an allergen, whether that's listed before an upgrade or after it" {
  play_before_upgrade(() => {
    shop = almond_creamery(each("tree\u{a0}nuts", "tree nuts\u{200b}"))
    was_listed = each(false, true)
    if was_listed { shop.list_allergens(["tree nuts"]) }
    upgrade()
    if not was_listed { shop.list_allergens(["tree nuts"]) }

    tab = shop.maker.open_tab("/flavors")
    expect tab.texts(css(".cards .allergen")) == ["tree nuts (allergen)"]
    tab.visit("/days/{tuesday}/run")
    expect tab.texts(css(".step .what strong")) == ["Raspberry", "Wash", "Almond"]
    expect tab.texts(css(".step time")) == ["8:00 AM", "8:20 AM", "8:35 AM"]
    expect tab.count(css(".alert")) == 0
    tab.visit("/days/{wednesday}/run")
    expect tab.texts(css(".step .what strong")) == ["Almond", "Wash", "Raspberry"]
    expect tab.has_text(css(".alert"), "with none of their own: Raspberry.")
    for date in [tuesday, wednesday] {
      expect shop.bistro.send(Server.orders.menu(date)).items.sum(it => it.ordered) == 8
    }
  })
}
