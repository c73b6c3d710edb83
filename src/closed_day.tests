// What a maker can do to a day once its orders have closed, and what stays of its line.
import test_tabs { css }
import server/scenarios { kill, start, wait }
import ./creamery { Creamery, closed_creamery, mint, mocha, rocky_road, sweet_cream }
import ./days { tuesday }
import ./flavors
import ./main { play }
import ./run
import ./run_page { tuesdays_run }

with scenarios, test_tabs

// The machine has mint in it, though nothing is ticked.
fn creamery_with_spoiled_mint() -> Creamery {
  shop = closed_creamery()
  shop.churn(1)
  shop.maker.send(shop.ticking(0, false))
  shop
}

fn wash_rows(shop: Creamery) -> List<Text> {
  shop.maker.open_tab(tuesdays_run).texts(css(".wash small"))
}

test "the wash after a spoiled flavor stays when that's canceled" {
  play(() => {
    shop = creamery_with_spoiled_mint()
    shop.maker.send(shop.canceling(4, mint))
    if each(false, true) {
      kill()
      start([])
    }

    expect shop.sheet_in_words() == "wash, Mocha, Mocha, wash, Rocky Road: 90"
    expect shop.maker.send(Server.run.reopen_orders(tuesday)) fails e and e.kind is :invalid
    tab = shop.maker.open_tab(tuesdays_run)
    expect tab.texts(css(".wash small")) == ["Kept to be safe", "Clears coffee"]
    expect tab.texts(css("time"))[..2] == ["8:00 AM", "8:15 AM"]
    expect not tab.is_visible("Reopen orders")
    tab.click(css(".next input"))
    expect tab.is_visible("Step 2 of 5 is next.")
  })
}

test "new traces move nothing, and remove no wash" {
  play(() => {
    shop = creamery_with_spoiled_mint()
    speckled = shop.maker.send(shop.giving_traces(mint, ["green", "mint", "specks"]))
    expect shop.sheet_in_words() == "Mint, wash, Mocha, Mocha, wash, Rocky Road: 110"
    _ = shop.maker.send(shop.giving_traces(speckled, []))
    expect shop.sheet_in_words() == "Mint, wash, Mocha, Mocha, wash, Rocky Road: 110"
    expect wash_rows(shop) == ["Kept to be safe", "Clears coffee"]
  })
}

test "orders can't be reopened after a tick, even one that was taken back" {
  play(() => {
    shop = creamery_with_spoiled_mint()
    kill()
    start([])
    expect shop.maker.send(Server.run.reopen_orders(tuesday)) fails e
      and e.message == "Churning has begun, so orders can't be reopened."
  })
}

test "reopening a day that was never ticked lines it up without its kept washes" {
  play(() => {
    shop = closed_creamery()
    shop.maker.send(shop.canceling(4, mint))
    expect shop.sheet_in_words() == "wash, Mocha, Mocha, wash, Rocky Road: 90"
    shop.maker.send(Server.run.reopen_orders(tuesday))
    expect shop.sheet_in_words() == "Mocha, Mocha, wash, Rocky Road: 75"
  })
}

// The kept line needs one wash. With fewer traces first, Mocha would come between the other two.
test "reopening is refused if the day wouldn't fit once it's lined up afresh" {
  play(() => {
    shop = closed_creamery(75, [(4, sweet_cream), (4, mint), (4, mocha)])
    _ = shop.maker.send(shop.giving_traces(mint, ["green", "mint", "specks"]))
    _ = shop.maker.send(shop.giving_traces(sweet_cream, ["mint"]))
    expect shop.maker.send(Server.run.reopen_orders(tuesday)) fails e
      and e.message.contains("would take 90 minutes")
    expect shop.sheet_in_words() == "Sweet Cream, Mint, wash, Mocha: 75"
  })
}

test "two washes in a row become one, and one with no batch after it goes" {
  play(() => {
    shop = closed_creamery()
    shop.maker.send(shop.canceling(8, mocha))
    expect shop.sheet_in_words() == "Mint, wash, Rocky Road: 55"
    shop.maker.send(shop.canceling(4, rocky_road))
    expect shop.sheet_in_words() == "Mint: 20"
  })
}

test "new traces add a wash where one is now needed, unless it wouldn't fit" {
  play(() => {
    minutes = each(240, 55, 54)
    shop = closed_creamery(minutes, [(4, sweet_cream), (4, mocha)])
    reply = shop.maker.post_call(shop.giving_traces(sweet_cream, ["egg"]))
    if minutes == 54 {
      expect reply.contains("would take 55 minutes")
      expect shop.sheet_in_words() == "Sweet Cream, Mocha: 40"
      expect shop.maker.send(Server.flavors.list()).any(it => it.recipe == sweet_cream)
    } else {
      expect shop.sheet_in_words() == "Sweet Cream, wash, Mocha: 55"
    }
  })
}

test "a day whose orders closed at its start keeps its line too" {
  play(() => {
    shop = closed_creamery()
    shop.maker.send(Server.run.reopen_orders(tuesday))
    wait(23h)
    if each(false, true) { _ = shop.maker.send(shop.giving_traces(mint, [])) }
    shop.maker.send(shop.canceling(4, mint))
    expect shop.sheet_in_words() == "wash, Mocha, Mocha, wash, Rocky Road: 90"
  })
}
