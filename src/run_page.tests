// A day's run, through a maker's page.
import calls { Edit }
import test_tabs { css }
import server/scenarios { becomes_true, wait }
import ../share/recipe { Recipe }
import ./creamery { open_creamery, shared_orders }
import ./flavors
import ./main { play }
import ./samples { mint, mocha, tuesdays_menu, tuesdays_run }

with scenarios, test_tabs

test "the run sheet has each batch and wash, at its time" {
  play(() => {
    tab = open_creamery(125, shared_orders).maker.open_tab(tuesdays_run)
    expect tab.texts(css(".what strong"))
      == ["Vanilla", "Vanilla", "Mint", "Wash", "Coffee", "Mocha"]
    expect tab.texts(css(".what small")) == ["Batch 1 of 2", "Batch 2 of 2", "Clears mint"]
    expect tab.texts(css(".tubs")) == ["4 tubs", "1 tub", "2 tubs", "4 tubs", "3 tubs"]
    expect tab.texts(css("time"))
      == ["8:00 AM", "8:20 AM", "8:40 AM", "9:00 AM", "9:15 AM", "9:35 AM"]
    expect tab.texts(css(".stats dt")) == ["Tubs", "Batches", "Washes", "Minutes free"]
    expect tab.texts(css(".stats dt + dd")) == ["14", "5", "1", "10"]
  })
}

test "a wash names only the traces that the next flavor lacks" {
  play(() => {
    shop = open_creamery(60)
    chip = Recipe { ..mint, traces: ["cocoa", "green", "mint"] }
    _ = shop.maker.send(Server.flavors.update(shop.id_of(mint), Edit.of(mint, chip)))
    for flavor in [chip, mocha] { shop.order(shop.bistro, 1, flavor) }
    tab = shop.maker.open_tab(tuesdays_run)
    expect tab.texts(css(".wash small")) == ["Clears coffee"]
    expect tab.texts(css(".step .badge")) == ["cocoa", "coffee", "cocoa", "green", "mint"]
  })
}

test "the timeline draws each step to scale" {
  play(() => {
    tab = open_creamery(125, shared_orders).maker.open_tab(tuesdays_run)
    for i, percent in [16, 16, 16, 12, 16, 16] {
      expect (tab.attribute(css(".slot:nth-child({i + 1})"), "style") else "").contains(
        "{percent}%"
      )
    }

    expect tab.attribute(css(".slot:nth-child(4) > .wash"), "data-tip") == "9:00 AM: wash"
    expect tab.attribute(css(".slot:nth-child(6) > div"), "data-tip") == "9:35 AM: 3 tubs of Mocha"
  })
}

test "a maker changes the machine's settings, but not so that the day overruns" {
  play(() => {
    tab = open_creamery(125, shared_orders).maker.open_tab(tuesdays_run)
    expect not tab.is_visible("Delete day")
    tab.click("Edit day")
    tab.type("Minutes per wash", "30")
    tab.click("Save")
    expect tab.has_text(css("dialog"), "would take 130 minutes with their washes")
    tab.type("Tubs per batch", "5")
    tab.click("Save")
    expect tab.texts(css(".stats dt + dd")) == ["14", "4", "1", "15"]
  })
}

test "a maker deletes a day that has no orders" {
  play(() => {
    tab = open_creamery(60).maker.open_tab(tuesdays_run)
    expect tab.is_visible("No tubs are ordered for this day.")
    tab.click("Delete day")
    tab.click("Delete")
    expect tab.is_visible("No production days are coming up.")
  })
}

test "a maker ticks through the sheet, and a restaurant sees its flavors become ready" {
  play(() => {
    shop = open_creamery(125, shared_orders)
    (tab, bistro) = (shop.maker.open_tab(tuesdays_run), shop.bistro.open_tab(tuesdays_menu))
    ready = css(".own-order li:has(.badge) p")
    expect tab.count(css(".step input")) == 0
    tab.click("Close orders")
    tab.click(css(".next input"))
    expect becomes_true(15s, () => bistro.is_visible("Churning")) and bistro.count(ready) == 0

    for _ in 0..2 { tab.click(css(".next input")) }
    expect tab.is_visible("Step 4 of 6 is next.") and tab.texts(css(".next strong")) == ["Wash"]
    expect tab.count(css(".slot.done")) == 3
    expect [1, 2, 3, 4, 5, 6].filter(n => not tab.is_disabled(css("li:nth-child({n}) .step input")))
      == [3, 4]
    expect not tab.is_visible("Edit day") and not tab.is_visible("Reopen orders")
    expect becomes_true(15s, () => bistro.texts(ready) == ["2 × Mint", "2 × Vanilla"])

    for _ in 0..3 { tab.click(css(".next input")) }
    expect tab.is_visible("Every tub is made.") and tab.is_visible("Finished")
  })
}

test "a tick shows at once, and goes back if it can't be saved" {
  play(() => {
    tab = open_creamery(125, shared_orders).maker.open_tab(tuesdays_run)
    tab.click("Close orders")
    tab.set_network(:offline)
    tab.click(css(".next input"))
    expect tab.is_checked(css(".next input"))
    wait(1m)
    expect not tab.is_checked(css(".next input"))
    tab.set_network(:ok)
    tab.click("Reopen orders")
    expect tab.is_visible("Taking orders")
  })
}
