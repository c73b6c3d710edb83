import calls { Seen }
import test_tabs { BrowserTab, css }
import server/scenarios { becomes_true, wait }
import ./creamery { Creamery, open_creamery, shared_orders }
import ./days
import ./main { play }
import ./packing
import ./samples { mint, setup_of, tuesday, vanilla }

with scenarios, test_tabs

// On Tuesday, the bistro's Mocha is canceled and Vanilla is ready. The bistro also has Mint on the
// last day of March and the first of April.
fn creamery_with_history() -> Creamery {
  shop = open_creamery(125, shared_orders)
  bistros_mocha = copy shop.maker.send(Server.packing.crates(tuesday))[0].lines[2].ordered
  shop.maker.send(Server.packing.cancel(Seen.of(bistros_mocha), 3, "No cocoa."))
  shop.churn(2)
  for (date, tubs) in [(tuesday.with_day(31), 6), (Date { year: 2027, month: 4, day: 1 }, 9)] {
    shop.maker.send(Server.days.open(date, setup_of(60)))
    shop.order(shop.bistro, tubs, mint, date: date)
  }

  shop
}

fn column(tab: BrowserTab, number: Int) -> List<Text> {
  tab.texts(css("tbody tr > :nth-child({number})"))
}

test "a restaurant's order book has just its own tubs, a month at a time" {
  play(() => {
    tab = creamery_with_history().bistro.open_tab("/orders")
    expect column(tab, 1).last() == "Wednesday, Mar 31"
    expect column(tab, 2) == ["Mint", "Vanilla", "Mocha", "Mint"]
    expect column(tab, 3) == ["Accepted", "Ready", "Canceled", "Accepted"]
    expect column(tab, 4) == ["2", "2", "3", "6"]
    expect column(tab, 5) == ["", "", "No cocoa.", ""]
    expect tab.is_visible("10 tubs accepted or ready")
    tab.click("April")
    expect tab.is_visible("Orders for April 2027") and column(tab, 4) == ["9"]
    tab.click("May")
    expect tab.is_visible("There are no orders for this month.")
  })
}

test "a maker's total is of everyone's tubs, or of those that they search for" {
  play(() => {
    tab = creamery_with_history().maker.open_tab("/orders")
    expect tab.is_visible("17 tubs accepted or ready")
    tab.type(css("input[type=search]"), "diner")
    expect becomes_true(2s, () => tab.is_visible("7 tubs accepted or ready"))
    expect column(tab, 2) == ["diner", "diner"]
  })
}

// ## Searching for a day

// Gives the days of the rows that are found, and their total.
fn search(tab: BrowserTab, words: Str) -> (List<Text>, Text) {
  tab.type(css("input[type=search]"), words)
  wait(1s)
  (tab.texts(css("tbody a")), tab.texts(css("hgroup [role=status]")).join(""))
}

fn total_of(tubs: Int) -> Text { "{tubs.with_noun("tub", "tubs")} accepted or ready" }

test "a search for a day gives just its rows and total, and one for a weekday finds its rows" {
  play(() => {
    shop = open_creamery(240)
    for (number, tubs) in [(3, 1), (11, 4), (20, 5), (27, 6), (30, 2)] {
      shop.maker.send(Server.days.open(tuesday.with_day(number), setup_of(240)))
      shop.order(shop.bistro, tubs, vanilla, date: tuesday.with_day(number))
    }

    tab = (if each(true, false) { shop.maker } else { shop.bistro }).open_tab("/orders")
    for words in ["Mar 20", "mar 20", "Saturday, Mar 20", "Mar 20, 2027"] {
      expect search(tab, words) == (["Saturday, Mar 20"], total_of(5))
    }

    expect search(tab, "Mar 27") == (["Saturday, Mar 27"], total_of(6))
    expect search(tab, "Mar 3") == (["Wednesday, Mar 3"], total_of(1))
    expect search(tab, "March 20") == ([], total_of(0))
    expect search(tab, "Mar 2") == ([], total_of(0))
    expect search(tab, "Thursday") == (["Thursday, Mar 11"], total_of(4))
    expect search(tab, "Saturday") == (["Saturday, Mar 20", "Saturday, Mar 27"], total_of(11))
    days: List<Text> = [
      "Wednesday, Mar 3", "Thursday, Mar 11", "Saturday, Mar 20", "Saturday, Mar 27",
      "Tuesday, Mar 30",
    ]
    expect search(tab, "Vanilla") == (days, total_of(18))
    tab.click("Day")
    expect column(tab, 1) == days.reversed()
  })
}

type DayNumber = Int where 2 <= it <= 31
type SomeTubs = Int where 2 <= it <= 31
type Bookings = List<(DayNumber, SomeTubs)> where 1 <= it.size <= 6

// March 1, 2027 is a Monday.
fn weekday_of(number: Int) -> Text {
  ["Sunday", "Monday", "Tuesday", "Wednesday", "Thursday", "Friday", "Saturday"][number % 7]
}

// Each order has one tub canceled, for a reason that names another day.
test "any day's search gives that day alone, whatever else the other rows say" (
  bookings: Bookings,
  other: DayNumber,
  has_weekday: Bool,
  is_capital: Bool,
) {
  set_time_limit(5m)
  play(() => {
    (shop, kept) = (open_creamery(240), Map.of(bookings, it => (it.0, it.1 - 1)))
    for number, tubs in kept {
      date = tuesday.with_day(number)
      if date != tuesday { shop.maker.send(Server.days.open(date, setup_of(240))) }
      shop.order(shop.bistro, tubs + 1, vanilla, date: date)
      seen = Seen.of(shop.maker.send(Server.packing.crates(date))[0].lines[0].ordered)
      shop.maker.send(
        Server.packing.cancel(seen, 1, "Not {weekday_of(other)}, Mar {other} or Apr 1.")
      )
    }

    tab = shop.maker.open_tab("/orders")
    for number in [bookings[0].0, other] {
      shown = "{weekday_of(number)}, Mar {number}"
      words = if has_weekday { copy shown } else { "Mar {number}" }
      expect search(tab, if is_capital { words.upper_ascii() } else { words })
        == (
          List.filled(if kept.has(number) { 2 } else { 0 }, shown),
          total_of(kept.get(number) else 0),
        )
    }

    expect search(tab, "Apr 1") == ([], total_of(0))

    // A weekday is found in a reason too, but part of one is only found there.
    weekday = weekday_of(bookings[0].0)
    on_weekday = kept.keys().filter(it => weekday_of(it) == weekday)
    (rows, total) = search(tab, weekday)
    expect total == total_of(on_weekday.sum(it => kept.get(it) else panic("it's a key")))
    expect rows.size
      == on_weekday.size + if weekday == weekday_of(other) { kept.size } else { on_weekday.size }
    expect search(tab, "day").1 == total_of(0)
  })
}
