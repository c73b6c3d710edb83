// Following a day's run, through a restaurant's page.
import calls { Edit }
import test_tabs { BrowserTab, css }
import server/scenarios { anonymous, becomes_true, wait }
import ./account { joined }
import ./creamery { Creamery, five_flavors, open_creamery, shared_orders }
import ./days
import ./main { play }
import ./run
import ./samples {
  coffee, following_tuesday, mocha, no_tubs, raspberry, setup_of, still_open, strawberry,
  sweet_cream, tuesday, tuesdays_menu, tuesdays_run,
}

with scenarios, test_tabs

fn follow_link(shop: Creamery) -> BrowserTab {
  tab = shop.bistro.open_tab(tuesdays_menu)
  tab.click("Follow the run")
  tab
}

fn shows_only(tab: BrowserTab, message: Str) -> Bool {
  tab.texts(css("h1")) == [message] and tab.count(css(".step, .crate, .stats, .timeline")) == 0
}

test "there's no link or page while orders are open, or for a restaurant with no tubs" {
  play(() => {
    shop = open_creamery(240, five_flavors)
    menu = shop.bistro.open_tab(tuesdays_menu)
    expect not menu.is_visible("Follow the run")
    expect shows_only(shop.bistro.open_tab(following_tuesday), still_open)
    shop.churn(0)
    expect becomes_true(5s, () => menu.texts(css(".own-order a")) == ["Follow the run"])
    expect not shop.diner.open_tab(tuesdays_menu).is_visible("Follow the run")
    expect shows_only(shop.diner.open_tab(following_tuesday), no_tubs)
    expect anonymous().open_tab(following_tuesday).is_visible("Sign in")
    expect joined("ann").open_tab(following_tuesday).has_text(css("h1"), "Thanks for joining.")
  })
}

test "the link opens the run sheet, with nothing to press but a link back" {
  play(() => {
    shop = open_creamery(240, five_flavors)
    shop.churn(0)
    tab = follow_link(shop)
    expect tab.texts(css("h1")) == ["Tuesday, Mar 2"] and tab.is_visible("Orders closed")
    expect tab.texts(css(".stats dt + dd")) == ["19", "6", "1", "105"]
    expect tab.count(css(".timeline .slot")) == 7
    expect tab.texts(css(".what strong"))
      == ["Sweet Cream", "Sweet Cream", "Coffee", "Mocha", "Wash", "Strawberry", "Raspberry"]
    expect tab.texts(css("time"))
      == ["8:00 AM", "8:20 AM", "8:40 AM", "9:00 AM", "9:20 AM", "9:35 AM", "9:55 AM"]
    expect tab.texts(css(".crate li p"))
      == ["6 × Sweet Cream", "4 × Coffee", "3 × Mocha", "2 × Strawberry", "4 × Raspberry"]
    expect tab.count(css("main :is(input, button)")) == 0
    expect tab.texts(css("main a")) == ["Back to the menu"]
    tab.click("Back to the menu")
    expect tab.address() == tuesdays_menu
  })
}

test "the page keeps up with the ticks, and the link still works once the day is finished" {
  play(() => {
    shop = open_creamery(240, five_flavors)
    shop.churn(0)
    tab = follow_link(shop)
    shop.churn(1)
    expect becomes_true(5s, () => tab.is_visible("Step 2 of 7 is next."))
    expect tab.texts(css(".mark .sr-only")) == ["Done", "Next"]
    expect tab.texts(css(".done time")) == ["8:00 AM"]
      and tab.texts(css(".next time")) == ["8:20 AM"]

    ready = css(".crate li:has(.badge) p")
    shop.churn(2)
    expect becomes_true(5s, () => tab.texts(ready) == ["6 × Sweet Cream"])
    shop.maker.send(shop.ticking(1, false))
    expect becomes_true(5s, () => tab.is_visible("Step 2 of 7 is next.")) and tab.count(ready) == 0

    shop.churn(7)
    expect becomes_true(5s, () => tab.is_visible("Every tub is made.")) and tab.count(ready) == 5
    expect follow_link(shop).is_visible("Every tub is made.")
  })
}

test "the page keeps up with an edit to the day, and with a cancellation" {
  play(() => {
    shop = open_creamery(240, five_flavors)
    shop.churn(0)
    tab = follow_link(shop)
    _ = shop.maker.send(Server.days.update(tuesday, Edit.of(setup_of(240), setup_of(200))))
    expect becomes_true(5s, () => tab.texts(css(".stats dt + dd")) == ["19", "6", "1", "65"])
    shop.churn(2)
    shop.maker.send(shop.canceling(4, coffee))
    expect becomes_true(5s, () => tab.is_visible("Step 3 of 6 is next."))
    expect tab.texts(css("time"))
      == ["8:00 AM", "8:20 AM", "8:40 AM", "9:00 AM", "9:15 AM", "9:35 AM"]
  })
}

test "the sheet gives way when orders reopen, and the link comes back at the day's start" {
  play(() => {
    shop = open_creamery(240, five_flavors)
    shop.churn(0)
    wait(22h + 58m)
    (tab, menu) = (follow_link(shop), shop.bistro.open_tab(tuesdays_menu))
    shop.maker.send(Server.run.reopen_orders(tuesday))
    expect becomes_true(5s, () => shows_only(tab, still_open))
    expect becomes_true(5s, () => not menu.is_visible("Follow the run"))

    wait(1m)
    expect shows_only(tab, still_open) and not menu.is_visible("Follow the run")
    expect becomes_true(2m, () => menu.is_visible("Follow the run"))
    expect becomes_true(5s, () => tab.is_visible("Step 1 of 7 is next."))
  })
}

test "the sheet gives way when the last of a restaurant's tubs are canceled" {
  play(() => {
    shop = open_creamery(240, five_flavors)
    if each(true, false) { shop.order(shop.diner, 1, coffee) }
    shop.churn(0)
    tab = follow_link(shop)
    for (_, tubs, flavor) in five_flavors {
      wait(5s)
      expect tab.is_visible("Packing list")
      shop.maker.send(shop.canceling(tubs, flavor))
    }

    expect becomes_true(5s, () => shows_only(tab, no_tubs))
    tab.visit(tuesdays_menu)
    expect tab.count(css(".alert")) == 5 and not tab.is_visible("Follow the run")
  })
}

test "a restaurant sees the maker's steps, but not who else has ordered or what's an allergen" {
  play(() => {
    shop = open_creamery(125, shared_orders)
    shop.churn(2)
    shop.list_allergens(["mint"])
    (tab, makers) = (follow_link(shop), shop.maker.open_tab(tuesdays_run))
    for part in ["time", ".done time", ".next time", ".what strong", ".tubs", ".stats dd"] {
      expect tab.texts(css(part)) == makers.texts(css(part))
    }

    expect makers.texts(css(".crate h3")) == ["bistro", "diner"]
    expect makers.count(css(".allergen")) > 0 and makers.count(css(".alert")) == 1
    expect tab.texts(css(".crate h3")) == ["bistro"]
      and tab.texts(css(".crate strong")) == ["7 tubs"]
    expect tab.texts(css(".step .badge")) == ["mint", "coffee", "cocoa", "coffee"]
    expect tab.count(css(".allergen, .alert")) == 0 and not tab.screen().contains("diner")
  })
}
