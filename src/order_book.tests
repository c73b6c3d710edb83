import calls { Seen }
import test_tabs { BrowserTab, css }
import server/scenarios { becomes_true }
import ./creamery { Creamery, busy_creamery, mint }
import ./day { setup_of }
import ./days { tuesday }
import ./main { play }
import ./packing

with scenarios, test_tabs

// On Tuesday, the bistro's Mocha is canceled and Vanilla is ready. The bistro also has Mint on the
// last day of March and the first of April.
fn creamery_with_history() -> Creamery {
  shop = busy_creamery()
  bistros_mocha = copy shop.maker.send(Server.packing.crates(tuesday))[0].lines[2].ordered
  shop.maker.send(Server.packing.cancel(Seen.of(bistros_mocha), 3, "No cocoa."))
  shop.churn(2)
  for (date, tubs) in [(tuesday.with_day(31), 6), (Date { year: 2027, month: 4, day: 1 }, 9)] {
    shop.maker.send(Server.days.open(date, setup_of(60)))
    shop.order(shop.bistro, tubs, mint, date: date)
  }

  shop
}

fn column(tab: BrowserTab, number: Int) -> List<Text> {
  tab.texts(css("tbody tr > :nth-child({number})"))
}

test "a restaurant's order book has just its own tubs, a month at a time" {
  play(() => {
    tab = creamery_with_history().bistro.open_tab("/orders")
    expect column(tab, 1).last() == "Wednesday, Mar 31"
    expect column(tab, 2) == ["Mint", "Vanilla", "Mocha", "Mint"]
    expect column(tab, 3) == ["Accepted", "Ready", "Canceled", "Accepted"]
    expect column(tab, 4) == ["2", "2", "3", "6"]
    expect column(tab, 5) == ["", "", "No cocoa.", ""]
    expect tab.is_visible("10 tubs accepted or ready")
    tab.click("April")
    expect tab.is_visible("Orders for April 2027") and column(tab, 4) == ["9"]
    tab.click("May")
    expect tab.is_visible("There are no orders for this month.")
  })
}

test "a maker's total is of everyone's tubs, or of those that they search for" {
  play(() => {
    tab = creamery_with_history().maker.open_tab("/orders")
    expect tab.is_visible("17 tubs accepted or ready")
    tab.type(css("input[type=search]"), "diner")
    expect becomes_true(2s, () => tab.is_visible("7 tubs accepted or ready"))
    expect column(tab, 2) == ["diner", "diner"]
  })
}
