// What a maker can do to a day once its orders have closed, and what stays of its line.
import test_tabs { css }
import server/scenarios { kill, start, wait }
import ./creamery { Creamery, batch_of_each, open_creamery, three_flavors }
import ./flavors
import ./main { play }
import ./order_book
import ./run
import ./samples {
  mint, mocha, rocky_road, sweet_cream, tuesday, tuesdays_menu, tuesdays_run, vanilla,
}

with scenarios, test_tabs

// The machine has mint in it, though nothing is ticked.
fn creamery_with_spoiled_mint() -> Creamery {
  shop = open_creamery(240, three_flavors)
  shop.churn(1)
  shop.maker.send(shop.ticking(0, false))
  shop
}

fn wash_rows(shop: Creamery) -> List<Text> {
  shop.maker.open_tab(tuesdays_run).texts(css(".wash small"))
}

test "the wash after a spoiled flavor stays when that's canceled" {
  play(() => {
    shop = creamery_with_spoiled_mint()
    shop.maker.send(shop.canceling(4, mint))
    if each(false, true) {
      kill()
      start([])
    }

    expect shop.sheet_in_words() == "wash, Mocha, Mocha, wash, Rocky Road: 90"
    expect shop.maker.send(Server.run.reopen_orders(tuesday)) fails e and e.kind is :invalid
    tab = shop.maker.open_tab(tuesdays_run)
    expect tab.texts(css(".wash small")) == ["Kept to be safe", "Clears coffee"]
    expect tab.texts(css("time"))[..2] == ["8:00 AM", "8:15 AM"]
    expect not tab.is_visible("Reopen orders")
    tab.click(css(".next input"))
    expect tab.is_visible("Step 2 of 5 is next.")
  })
}

test "new traces move nothing, and remove no wash" {
  play(() => {
    shop = creamery_with_spoiled_mint()
    speckled = shop.maker.send(shop.giving_traces(mint, ["green", "mint", "specks"]))
    expect shop.sheet_in_words() == "Mint, wash, Mocha, Mocha, wash, Rocky Road: 110"
    _ = shop.maker.send(shop.giving_traces(speckled, []))
    expect shop.sheet_in_words() == "Mint, wash, Mocha, Mocha, wash, Rocky Road: 110"
    expect wash_rows(shop) == ["Kept to be safe", "Clears coffee"]
  })
}

test "orders can't be reopened after a tick, even one that was taken back" {
  play(() => {
    shop = creamery_with_spoiled_mint()
    kill()
    start([])
    expect shop.maker.send(Server.run.reopen_orders(tuesday)) fails e
      and e.message == "Churning has begun, so orders can't be reopened."
  })
}

test "reopening a day that was never ticked lines it up without its kept washes" {
  play(() => {
    shop = open_creamery(240, three_flavors)
    shop.churn(0)
    shop.maker.send(shop.canceling(4, mint))
    expect shop.sheet_in_words() == "wash, Mocha, Mocha, wash, Rocky Road: 90"
    shop.maker.send(Server.run.reopen_orders(tuesday))
    expect shop.sheet_in_words() == "Mocha, Mocha, wash, Rocky Road: 75"
  })
}

// Mocha has more traces than Sweet Cream and fewer than Mint, but needn't come between them.
test "a reopened day fits if some line of it does" {
  play(() => {
    shop = open_creamery(75, batch_of_each([sweet_cream, mint, mocha]))
    shop.churn(0)
    _ = shop.maker.send(shop.giving_traces(mint, ["green", "mint", "specks"]))
    _ = shop.maker.send(shop.giving_traces(sweet_cream, ["mint"]))
    expect shop.sheet_in_words() == "Sweet Cream, Mint, wash, Mocha: 75"
    shop.maker.send(Server.run.reopen_orders(tuesday))
    expect shop.sheet_in_words() == "Mocha, wash, Sweet Cream, Mint: 75"
  })
}

test "two washes in a row become one, and one with no batch after it goes" {
  play(() => {
    shop = open_creamery(240, three_flavors)
    shop.churn(0)
    shop.maker.send(shop.canceling(8, mocha))
    expect shop.sheet_in_words() == "Mint, wash, Rocky Road: 55"
    shop.maker.send(shop.canceling(4, rocky_road))
    expect shop.sheet_in_words() == "Mint: 20"
  })
}

test "new traces add a wash where one is now needed, unless it wouldn't fit" {
  play(() => {
    minutes = each(240, 55, 54)
    shop = open_creamery(minutes, batch_of_each([sweet_cream, mocha]))
    shop.churn(0)
    reply = shop.maker.post_call(shop.giving_traces(sweet_cream, ["egg"]))
    if minutes == 54 {
      expect reply.contains("would take 55 minutes")
      expect shop.sheet_in_words() == "Sweet Cream, Mocha: 40"
      expect shop.maker.send(Server.flavors.list()).any(it => it.recipe == sweet_cream)
    } else {
      expect shop.sheet_in_words() == "Sweet Cream, wash, Mocha: 55"
    }
  })
}

test "a day whose orders closed at its start keeps its line too" {
  play(() => {
    shop = open_creamery(240, three_flavors)
    shop.churn(0)
    shop.maker.send(Server.run.reopen_orders(tuesday))
    wait(23h)
    if each(false, true) { _ = shop.maker.send(shop.giving_traces(mint, [])) }
    shop.maker.send(shop.canceling(4, mint))
    expect shop.sheet_in_words() == "wash, Mocha, Mocha, wash, Rocky Road: 90"
  })
}

// ## Canceling in mid-run

test "tubs come off the last unticked batches, until only ticked steps are left" {
  play(() => {
    shop = open_creamery(240, three_flavors)
    shop.churn(3)
    tab = shop.maker.open_tab(tuesdays_run)
    tab.click("Cancel Mocha for bistro")
    expect tab.has_text(css("dialog"), "bistro has 8 tubs. The unticked batches hold 4.")
    expect tab.value("Tubs to cancel") == "4"
    tab.type("Reason to show bistro", "The cream ran out.")
    tab.type("Tubs to cancel", "5")
    tab.click("Cancel the tubs")
    expect tab.has_text(css("dialog"), "Only 4 tubs can be canceled.")
    tab.type("Tubs to cancel", "3")
    tab.click("Cancel the tubs")
    expect tab.texts(css(".tubs")) == ["4 tubs", "4 tubs", "1 tub", "4 tubs"]

    shop.maker.send(shop.canceling(1, mocha))
    expect shop.sheet_in_words() == "Mint, wash, Mocha, wash, Rocky Road: 90"
    expect shop.maker.send(Server.run.sheet(tuesday)).steps_done == 3
    bistro = shop.bistro.open_tab(tuesdays_menu)
    expect bistro.texts(css(".own-order li:has(.badge) p")) == ["4 × Mint", "4 × Mocha"]
    expect bistro.texts(css(".alert")) == [
      "The creamery canceled 3 tubs of Mocha: The cream ran out.",
      "The creamery canceled 1 tub of Mocha: It spoiled.",
    ]

    shop.maker.send(shop.canceling(4, rocky_road))
    expect shop.sheet_in_words() == "Mint, wash, Mocha: 55"
    expect shop.maker.open_tab(tuesdays_run).is_visible("Finished")
  })
}

test "canceling the last unticked batch finishes the day, and the order book has what was made" {
  play(() => {
    shop = open_creamery(240, [(:bistro, 4, vanilla), (:bistro, 6, mocha)])
    shop.churn(2)
    late_tick = shop.ticking(2)
    expect shop.maker.send(shop.canceling(3, mocha)) fails e
      and e.message
        == "Only 2 tubs can be canceled. The rest are made. If a batch has spoiled, untick it first."
    shop.maker.send(shop.canceling(2, mocha))
    expect shop.maker.send(Server.run.sheet(tuesday)).day.stage is :finished
    expect shop.maker.send(late_tick) fails e
      and e.message == "That step is no longer on the run sheet."
    entries = shop.maker.send(Server.order_book.month(none)).entries
    expect entries.map(it => "{it.tubs} {it.flavor} {it.status.name}")
      == ["4 Vanilla ready", "4 Mocha ready", "2 Mocha canceled"]
  })
}

test "a ticked wash doesn't stand in for the one after a canceled flavor" {
  play(() => {
    shop = open_creamery(240, three_flavors)
    shop.churn(2)
    shop.maker.send(shop.canceling(8, mocha))
    expect shop.sheet_in_words() == "Mint, wash, wash, Rocky Road: 70"
    expect shop.maker.open_tab(tuesdays_run).is_visible("Step 3 of 4 is next.")
    expect wash_rows(shop) == ["Clears mint", "Kept to be safe"]
    shop.maker.send(shop.ticking(1, false))
    expect shop.sheet_in_words() == "Mint, wash, wash, Rocky Road: 70"
    shop.maker.send(shop.canceling(1, rocky_road))
    expect shop.sheet_in_words() == "Mint, wash, Rocky Road: 55"
  })
}

test "a ticked wash still says what it cleared when the batches after it go" {
  play(() => {
    shop = open_creamery(240, three_flavors)
    shop.churn(5)
    shop.maker.send(shop.canceling(4, rocky_road))
    expect shop.sheet_in_words() == "Mint, wash, Mocha, Mocha, wash: 90"
    expect wash_rows(shop) == ["Clears mint", "Clears coffee"]
    shop.maker.send(shop.ticking(4, false))
    expect wash_rows(shop) == ["Clears mint", "Kept to be safe"]
  })
}
