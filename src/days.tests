import test_tabs { css }
import time { TimeOfDay }
import server/scenarios { becomes_true, wait }
import ./account { joined, signed_in }
import ./creamery { open_creamery, shared_orders }
import ./main { play, play_in_zone }
import ./run
import ./samples { coffee, monday, setup_of, tuesday, wednesday }

with scenarios

test "a day can't be opened twice, or after its start" {
  play(() => {
    maker = signed_in("admin")
    maker.send(Server.days.open(tuesday, setup_of(60)))
    expect maker.send(Server.days.open(tuesday, setup_of(90))) fails e
      and e.message == "That date already has a production day."
    expect maker.send(Server.days.open(monday, setup_of(90))) fails e
      and e.message == "That start has passed. The creamery's clock says 9:00 AM on March 1."
  })
}

test "orders close at the day's start by the creamery's own clock" {
  // It's 18:00 on Monday in Tokyo, so Tuesday starts in 14 hours.
  play_in_zone("JST-9", () => {
    maker = signed_in("admin")
    maker.send(Server.days.open(tuesday, setup_of(60)))
    wait(13h + 58m)
    shown = maker.send(Server.days.calendar(none))
    expect shown.today == tuesday and shown.coming[0].day.stage is :taking_orders
    wait(2m)
    expect maker.send(Server.days.calendar(none)).coming[0].day.stage is :closed
  })
}

test "a maker's edit doesn't undo one that they haven't seen" {
  play(() => {
    maker = signed_in("admin")
    maker.send(Server.days.open(tuesday, setup_of(60)))
    _ = maker.send(Server.days.update(tuesday, Edit.of(setup_of(60), setup_of(90))))
    expect maker.send(Server.days.update(tuesday, Edit.of(setup_of(60), setup_of(30)))) fails e
      and e.code == "changed_elsewhere"
    expect maker.send(Server.days.calendar(none)).coming[0].day.minutes_free == 90
  })
}

fn starting_at(hour: Int) -> Setup {
  Setup { ..setup_of(125), starts_at: TimeOfDay { hour, minute: 0, second: 0, ms: 0 } }
}

test "orders that closed at the day's start stay closed if the start is made later" {
  play(() => {
    shop = open_creamery(125, shared_orders)
    wait(23h + 10m)
    _ = shop.maker.send(Server.days.update(tuesday, Edit.of(starting_at(8), starting_at(9))))
    expect shop.diner.send(shop.ordering(0, coffee, had: 4)) fails e
      and e.message.contains("have closed")
    shop.maker.send(Server.run.reopen_orders(tuesday))
    shop.order(shop.diner, 0, coffee, had: 4)
  })
}

test "a day's start can only be moved to a time that has passed once its orders are closed" {
  play(() => {
    maker = open_creamery(125, shared_orders).maker
    wait(22h)
    too_early = Server.days.update(tuesday, Edit.of(starting_at(8), starting_at(2)))
    expect maker.send(too_early) fails e
      and e.message == "That start has passed. The creamery's clock says 7:00 AM on March 2."
    maker.send(Server.run.close_orders(tuesday))
    expect maker.send(too_early) == starting_at(2)
  })
}

// ## Through the page

test "a maker opens a day, and the next one begins as a copy of it" with test_tabs {
  play(() => {
    tab = signed_in("admin").open_tab("/")
    expect tab.is_visible("No production days are coming up.")
    tab.click("New day")
    tab.type("Churning starts", "22:30")
    tab.type("Minutes available", "91")
    tab.click("Open for orders")
    expect tab.has_text(css("dialog"), "The day has to end by midnight.")
    tab.type("Minutes available", "75")
    tab.click("Open for orders")
    tab.click("New day")
    tab.click("Open for orders")
    expect tab.texts(css(".coming h3")) == ["Tuesday, Mar 2", "Wednesday, Mar 3"]
    expect tab.count(css(".day p", text: "10:30 PM to 11:45 PM")) == 2
  })
}

test "earlier days come a page at a time, with the latest first" with test_tabs {
  play(() => {
    maker = signed_in("admin")
    for day_of_month in 2..=9 {
      maker.send(Server.days.open(monday.with_day(day_of_month), setup_of(60)))
    }

    wait(24h * 8)
    tab = signed_in("admin").open_tab("/")
    expect tab.texts(css(".coming h3")) == ["Tuesday, Mar 9"] and tab.is_visible("Today")
    past = tab.texts(css(".past h3"))
    expect past.size == 6 and past[0] == "Monday, Mar 8" and past[5] == "Wednesday, Mar 3"
    tab.click("Older days")
    expect tab.texts(css(".past h3")) == ["Tuesday, Mar 2"] and not tab.is_visible("Older days")
  })
}

test "a newcomer sees the days as soon as they're let in" with test_tabs {
  play(() => {
    maker = signed_in("admin")
    maker.send(Server.days.open(tuesday, setup_of(60)))
    tab = joined("cy").open_tab("/")
    expect tab.has_text(css("main"), "once the creamery has let you in")
      and tab.is_visible("Sign out")
    office = maker.open_tab("/people")
    expect office.texts(css(".waiting")) == ["1 waiting"]
    office.click("Let in cy@example.com")
    expect office.count(css(".waiting")) == 0
    expect becomes_true(15s, () => tab.is_visible("Tuesday, Mar 2"))
    expect not tab.is_visible("New day")
  })
}

test "each day shows the reader's tubs and what still fits, and leads to their screen"
    with test_tabs {
  play(() => {
    shop = open_creamery(125, shared_orders)
    shop.maker.send(Server.days.open(wednesday, setup_of(20)))
    shop.order(shop.diner, 4, coffee, date: wednesday)
    (bistro, maker) = (shop.bistro.open_tab("/"), shop.maker.open_tab("/"))
    expect bistro.texts(css(".tubs")) == ["You have 7 tubs", "You have no tubs"]
    expect maker.texts(css(".tubs")) == ["14 tubs ordered", "4 tubs ordered"]
    expect bistro.texts(css(".minutes-left")) == ["10 of 125 minutes free", "0 of 20 minutes free"]

    // Coffee's only batch is full, and there's no time for another.
    expect bistro.texts(css(".fitting small")) == ["3 flavors still fit", "Nothing more fits"]
    expect bistro.texts(css(".fitting [data-tip]")) == ["Mint", "Mocha", "Vanilla"]

    bistro.click("Tuesday, Mar 2")
    maker.click("Tuesday, Mar 2")
    expect bistro.is_visible("Your order") and maker.is_visible("Run sheet")
  })
}

// A day's card names them only in tips, which need a pointer.
test "links alone take anyone to the names of the flavors that still fit" with test_tabs {
  play(() => {
    shop = open_creamery(125, shared_orders)
    tab = (if each(true, false) { shop.maker } else { shop.bistro }).open_tab("/")
    tips = tab.texts(css(".fitting [data-tip]"))
    tab.click("Tuesday, Mar 2")
    if tab.is_visible("Menu") { tab.click("Menu") }
    expect tab.texts(css(".card:has(.room.success) h3")) == tips
  })
}
