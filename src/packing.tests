import test_tabs { css }
import server/scenarios { becomes_true, kill, start }
import ../share/recipe { Recipe }
import ./creamery { Creamery, batch_of_each, open_creamery, shared_orders }
import ./days
import ./main { play }
import ./samples { coffee, mint, tuesday, tuesdays_menu, tuesdays_run, vanilla }

with scenarios, test_tabs

test "the packing list has each restaurant's tubs, and marks those that are ready" {
  play(() => {
    shop = open_creamery(125, shared_orders)
    shop.churn(2)
    tab = shop.maker.open_tab(tuesdays_run)
    expect tab.texts(css(".crate h3")) == ["bistro", "diner"]
    expect tab.texts(css(".crate strong")) == ["7 tubs", "7 tubs"]
    expect tab.texts(css(".crate p"))
      == ["2 × Vanilla", "2 × Mint", "3 × Mocha", "3 × Vanilla", "4 × Coffee"]
    expect tab.texts(css(".crate li:has(.badge) p")) == ["2 × Vanilla", "3 × Vanilla"]
    expect tab.texts(css(".crate li:has(button) p")) == ["2 × Mint", "3 × Mocha", "4 × Coffee"]
  })
}

test "a maker cancels one restaurant's tubs, and it's shown why" {
  play(() => {
    shop = open_creamery(125, shared_orders)
    (tab, bistro) = (shop.maker.open_tab(tuesdays_run), shop.bistro.open_tab(tuesdays_menu))
    tab.click("Cancel Vanilla for bistro")
    tab.type("Reason to show bistro", "We're short of pods.")
    tab.click("Cancel the tubs")
    expect tab.texts(css(".tubs")) == ["3 tubs", "2 tubs", "4 tubs", "3 tubs"]
    expect tab.texts(css(".crate strong")) == ["5 tubs", "7 tubs"]

    notice = "The creamery canceled 2 tubs of Vanilla: We're short of pods."
    expect becomes_true(15s, () => bistro.is_visible(notice))
    expect bistro.texts(css(".own-order li p")) == ["2 × Mint", "3 × Mocha"]
    bistro.click("Days")
    expect bistro.is_visible("2 canceled by the creamery")
  })
}

test "a maker cancels just some of them, and the order book has that number and the reason" {
  play(() => {
    shop = open_creamery(125, shared_orders)
    tab = shop.maker.open_tab(tuesdays_run)
    tab.click("Cancel Mocha for bistro")
    tab.type("Reason to show bistro", "We're short of cocoa.")
    for (typed, refusal) in [
      ("0", "Enter at least 1 tub."),
      ("4", "Only 3 tubs can be canceled."),
    ] {
      tab.type("Tubs to cancel", typed)
      tab.click("Cancel the tubs")
      expect tab.has_text(css("dialog"), refusal)
    }

    tab.type("Tubs to cancel", "2")
    tab.click("Cancel the tubs")
    expect tab.texts(css(".tubs")).last() == "1 tub"
    expect shop.bistro.open_tab(tuesdays_menu).texts(css(".alert"))
      == ["The creamery canceled 2 tubs of Mocha: We're short of cocoa."]
    tab.visit("/orders")
    expect tab.texts(css("tr:has(.warning) > *"))[1..]
      == ["bistro", "Mocha", "Canceled", "2", "We're short of cocoa."]
    expect tab.is_visible("12 tubs accepted or ready")
  })
}

fn bistros_mint(shop: Creamery) -> Seen<OrderedTubs> {
  Seen.of(shop.maker.send(Server.packing.crates(tuesday))[0].lines[1].ordered)
}

test "tubs aren't canceled by a restaurant, unseen, or twice" {
  play(() => {
    shop = open_creamery(125, shared_orders)
    stale = Server.packing.cancel(bistros_mint(shop), 2, "No mint.")
    expect shop.diner.send(stale) fails e and e.kind is :forbidden
    shop.order(shop.bistro, 4, mint, had: 2)
    expect shop.maker.send(stale) fails e and e.code == "changed_elsewhere"
    shop.maker.send(Server.packing.cancel(bistros_mint(shop), 4, "No mint."))
    expect shop.maker.send(stale) fails e and e.message == "Those tubs have already been canceled."
  })
}

test "tubs can't be canceled from a batch that's ticked" {
  play(() => {
    shop = open_creamery(125, shared_orders)
    shop.churn(3)
    expect shop.maker.send(shop.canceling(1, mint)) fails e
      and e.message
        == "No tubs can be canceled. The rest are made. If a batch has spoiled, untick it first."
  })
}

test "canceling a later flavor leaves the wash after one that's already been churned" {
  play(() => {
    chip = Recipe { name: "Mint chip", traces: ["cocoa", "mint"] }
    shop = open_creamery(90, batch_of_each([coffee, mint, chip]))
    shop.churn(1)
    tab = shop.maker.open_tab(tuesdays_run)
    expect tab.texts(css(".what strong")) == ["Coffee", "Wash", "Mint", "Mint chip"]

    // The Coffee is in the machine, though its tick is taken back.
    tab.click(css(".done input"))
    tab.click("Cancel Mint chip for bistro")
    tab.type("Reason to show bistro", "We're out of cocoa.")
    tab.click("Cancel the tubs")
    expect tab.texts(css(".what strong")) == ["Coffee", "Wash", "Mint"]
  })
}

test "a cancellation is still shown after the restaurant has changed and emptied its order" {
  play(() => {
    shop = open_creamery(60)
    shop.order(shop.bistro, 1, vanilla)
    shop.order(shop.bistro, 2, mint)
    shop.maker.send(Server.packing.cancel(bistros_mint(shop), 2, "No mint."))
    shop.order(shop.bistro, 3, mint)
    shop.maker.send(Server.packing.cancel(bistros_mint(shop), 3, "Still none."))
    shop.order(shop.bistro, 0, vanilla, had: 1)
    expect shop.maker.send(Server.days.delete(tuesday)) fails e
      and e.message.contains("can't be deleted")

    kill()
    start([])
    expect shop.bistro.open_tab(tuesdays_menu).texts(css(".alert")) == [
      "The creamery canceled 2 tubs of Mint: No mint.",
      "The creamery canceled 3 tubs of Mint: Still none.",
    ]
  })
}
