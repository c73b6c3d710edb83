// When a restaurant is told to expect its tubs.
import calls { Edit }
import test_tabs { BrowserTab, css }
import time { TimeOfDay }
import server/scenarios { becomes_true, wait }
import ../share/setup { Setup }
import ./creamery { five_flavors, open_creamery }
import ./days
import ./main { play }
import ./run
import ./samples { coffee, setup_of, sweet_cream, tuesday, tuesdays_menu }

with scenarios, test_tabs

// What "Your order" says of Coffee, Mocha, Raspberry, Strawberry and Sweet Cream, in that order.
fn promises(tab: BrowserTab) -> List<Text> { tab.texts(css(".own-order li :is(small, .badge)")) }

fn expected_at(times: [Str]) -> List<Text> { times.map(it => "Expected {it} AM") }

const as_closed = expected_at(["9:00", "9:20", "10:15", "9:55", "8:40"])

test "once orders close, each flavor is expected when its last batch ends" {
  play(() => {
    shop = open_creamery(240, five_flavors)
    tab = shop.bistro.open_tab(tuesdays_menu)
    expect tab.texts(css(".own-order li p"))
      == ["4 × Coffee", "3 × Mocha", "4 × Raspberry", "2 × Strawberry", "6 × Sweet Cream"]
    expect promises(tab).is_empty()
    shop.churn(0)
    expect becomes_true(5s, () => promises(tab) == as_closed)
  })
}

test "Ready takes a time's place until it's unticked, and a late tick moves no time" {
  play(() => {
    shop = open_creamery(240, five_flavors)
    wait(each(0h, 30h))
    shop.churn(1)
    tab = shop.bistro.open_tab(tuesdays_menu)
    expect promises(tab) == as_closed
    shop.maker.send(shop.ticking(1))
    expect becomes_true(5s, () => promises(tab) == as_closed[..4] + ["Ready"])
    shop.maker.send(shop.ticking(1, false))
    expect becomes_true(5s, () => promises(tab) == as_closed)
    shop.churn(7)
    expect becomes_true(5s, () => promises(tab) == List.filled(5, Text("Ready")))
  })
}

test "a cancellation brings the later flavors forward" {
  play(() => {
    shop = open_creamery(240, five_flavors)
    shop.churn(2)
    tab = shop.bistro.open_tab(tuesdays_menu)
    shop.maker.send(shop.canceling(4, coffee))
    expect becomes_true(
      5s,
      () => promises(tab) == expected_at(["9:00", "9:55", "9:35"]) + ["Ready"],
    )
  })
}

test "the times follow a later start and a longer wash" {
  play(() => {
    shop = open_creamery(240, five_flavors)
    shop.churn(0)
    tab = shop.bistro.open_tab(tuesdays_menu)
    starts_at = TimeOfDay { hour: 9, minute: 0, second: 0, ms: 0 }
    later = Setup { ..setup_of(240), starts_at, wash_minutes: 30 }
    _ = shop.maker.send(Server.days.update(tuesday, Edit.of(setup_of(240), later)))
    moved = expected_at(["10:00", "10:20", "11:30", "11:10", "9:40"])
    expect becomes_true(5s, () => promises(tab) == moved)
  })
}

test "the times go when orders reopen, and come back at the day's start" {
  play(() => {
    shop = open_creamery(240, five_flavors)
    shop.churn(0)
    tab = shop.bistro.open_tab(tuesdays_menu)
    shop.maker.send(Server.run.reopen_orders(tuesday))
    expect becomes_true(5s, () => promises(tab).is_empty())
    tab.hide()
    wait(22h + 58m)
    tab.show()
    wait(5s)
    expect promises(tab).is_empty()
    expect becomes_true(2m, () => promises(tab) == as_closed)
  })
}

// One batch would hold the diner's tubs, but they aren't sure to be in the first.
test "restaurants that share a flavor both expect it after its last batch" {
  play(() => {
    shop = open_creamery(240, five_flavors)
    shop.order(shop.diner, 3, sweet_cream)
    shop.churn(0)
    expect promises(shop.diner.open_tab(tuesdays_menu)) == expected_at(["9:00"])
    expect promises(shop.bistro.open_tab(tuesdays_menu))
      == expected_at(["9:20", "9:40", "10:35", "10:15", "9:00"])
  })
}
