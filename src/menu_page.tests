// Ordering, through a restaurant's page.
import test_tabs { BrowserTab, css }
import server/scenarios { becomes_true, wait }
import ../share/recipe { Recipe }
import ./creamery { open_creamery }
import ./main { play }
import ./orders
import ./samples { coffee, mint, mocha, tuesdays_menu, vanilla, wednesday }

with scenarios, test_tabs

fn order_by_form(tab: BrowserTab, tubs: Str, name: Str) {
  tab.type("Tubs of {name}", tubs)
  tab.click("Order {name}")
}

test "a restaurant sees which flavors still fit, as others order" {
  play(() => {
    shop = open_creamery(50)
    tab = shop.bistro.open_tab(tuesdays_menu)
    expect tab.texts(css(".cards h3")) == ["Coffee", "Mint", "Mocha", "Vanilla"]
    expect tab.count(css(".room", text: "Room for 8 tubs")) == 4

    // That leaves time for one more batch, but not for a wash too.
    shop.order(shop.diner, 3, coffee)
    expect becomes_true(15s, () => tab.is_visible("30 of 50 minutes free"))
    expect (tab.attribute(css(".used"), "style") else "").contains("40%")
    expect tab.texts(css(".room"))
      == ["Room for 5 tubs", "Doesn't fit this day", "Room for 4 tubs", "Room for 4 tubs"]
    expect not tab.is_visible("Order Mint") and tab.is_visible("You have no tubs on this day.")
  })
}

test "a restaurant orders, changes its mind, and cancels" {
  play(() => {
    tab = open_creamery(60).bistro.open_tab(tuesdays_menu)
    order_by_form(tab, "4", "Mint")
    expect tab.is_visible("Accepted: 4 tubs of Mint.")
    order_by_form(tab, "2", "Vanilla")
    for button in ["More Mint", "More Mint", "Less Mint"] { tab.click(button) }
    tab.click("Update Mint")
    expect tab.texts(css(".own-order li p")) == ["5 × Mint", "2 × Vanilla"]
    expect tab.texts(css(".own-order strong")) == ["7 tubs"]
    expect tab.texts(css(".ordered .room")) == ["Room for 3 more", "Room for 2 more"]

    tab.click("Cancel Mint")
    tab.click("Cancel the tubs")
    expect tab.texts(css(".own-order li p")) == ["2 × Vanilla"] and tab.value("Tubs of Mint") == "0"
    expect tab.is_visible("40 of 60 minutes free")
  })
}

test "a mistaken order is explained, and what was typed stays" {
  play(() => {
    tab = open_creamery(60).bistro.open_tab(tuesdays_menu)
    order_by_form(tab, "-1", "Mint")
    expect tab.is_visible("Enter from 0 to 999 tubs.")
    order_by_form(tab, "13", "Mint")
    expect tab.is_visible("The day only has time for 12 more tubs of Mint.")
    expect tab.value("Tubs of Mint") == "13"
  })
}

test "a day can end at midnight and have 999 tubs to a batch, which is the most in an order" {
  play(() => {
    shop = open_creamery(240)
    office = shop.maker.open_tab("/")
    office.click("New day")
    office.type("Churning starts", "20:00")
    office.type("Tubs per batch", "999")
    office.type("Minutes available", "241")
    office.click("Open for orders")
    expect office.has_text(css("dialog"), "The day has to end by midnight.")
    office.type("Minutes available", "240")
    office.click("Open for orders")

    tab = shop.bistro.open_tab("/days/{wednesday}")
    order_by_form(tab, "1000", "Vanilla")
    expect tab.is_visible("Enter from 0 to 999 tubs.")
    order_by_form(tab, "999", "Vanilla")
    expect tab.is_visible("220 of 240 minutes free")
    expect shop.bistro.send(Server.orders.menu(wednesday)).items.map(it => it.room)
      == List.filled(4, 10_989)
  })
}

test "of two restaurants that both see the last batch, the slower is told that it has gone" {
  play(() => {
    shop = open_creamery(20)
    (fast, slow) = (shop.bistro.open_tab(tuesdays_menu), shop.diner.open_tab(tuesdays_menu))
    slow.set_network(:late_request(2s))
    order_by_form(slow, "1", "Coffee")
    order_by_form(fast, "1", "Mint")
    expect becomes_true(10s, () => slow.is_visible("0 of 20 minutes free"))
    expect becomes_true(5s, () => slow.is_visible("The day has no time left for more Coffee."))
    expect slow.is_visible("You have no tubs on this day.") and fast.is_visible("1 × Mint")
  })
}

test "an order is placed once, whatever the network does" {
  play(() => {
    shop = open_creamery(60)
    tab = shop.bistro.open_tab(tuesdays_menu)
    tab.set_network(each(:lost_request(1), :lost_reply(1), :repeat(5s)))
    order_by_form(tab, "4", "Mint")
    wait(45s)
    expect tab.texts(css(".own-order li p")) == ["4 × Mint"] and shop.minutes_free() == 40
  })
}

test "once the day has started, the order is shown but can't be changed" {
  play(() => {
    shop = open_creamery(60)
    shop.order(shop.bistro, 4, mint)
    wait(23h)
    tab = shop.bistro.open_tab(tuesdays_menu)
    expect tab.is_visible("Orders closed") and tab.is_visible("4 × Mint")
    expect tab.count(css("main button")) == 0
  })
}

test "a screen that was left open overnight is told that orders have closed" {
  play(() => {
    tab = open_creamery(60).bistro.open_tab(tuesdays_menu)
    tab.hide()
    wait(22h + 59m)
    tab.show()
    tab.type("Tubs of Mint", "2")
    wait(1m)
    tab.click("Order Mint")
    expect becomes_true(40s, () => tab.has_text(css("body"), "Orders for that day have closed"))
    expect tab.is_visible("You have no tubs on this day.")
  })
}

// ## A flavor that changes while an order is on its way

const has_changed = "That flavor has changed"
const praline = Recipe { name: "Praline", traces: ["nuts"] }

fn reconnect(tab: BrowserTab) {
  tab.set_network(:ok)
  wait(20s)
}

test "an order is refused if its flavor has another name or other traces when it arrives" {
  play(() => {
    shop = open_creamery(240)
    edited = each(praline, Recipe { name: "Praline" }, Recipe { ..vanilla, traces: ["nuts"] })
    tab = shop.bistro.open_tab(tuesdays_menu)
    tab.set_network(:offline)
    order_by_form(tab, "4", "Vanilla")
    _ = shop.maker.send(shop.editing(vanilla, edited))
    reconnect(tab)
    expect tab.has_text(css("body"), has_changed) and not tab.has_text(css("body"), "Accepted")
    expect tab.is_visible("You have no tubs on this day.") and shop.minutes_free() == 240
    expect tab.count(css(".cards .badge", text: "nuts")) == edited.traces.size

    tab.click("Order {edited.name}")
    expect tab.is_visible("Accepted: 4 tubs of {edited.name}.") and shop.minutes_free() == 220
  })
}

test "an order is accepted if only its flavor's case, description and picture have changed" {
  play(() => {
    shop = open_creamery(240)
    tab = shop.bistro.open_tab(tuesdays_menu)
    tab.set_network(:offline)
    order_by_form(tab, "4", "Vanilla")
    edited = Recipe { name: "VANILLA", description: "From Tahiti.", tint: :lemon }
    _ = shop.maker.send(shop.editing(vanilla, edited))
    reconnect(tab)
    expect tab.texts(css(".own-order li p")) == ["4 × VANILLA"]
  })
}

test "once a flavor has lost a trace, a late order can go down or be canceled, but not go up" {
  play(() => {
    (shop, wanted) = (open_creamery(240), each(6, 2, 0))
    shop.order(shop.bistro, 4, mocha)
    tab = shop.bistro.open_tab(tuesdays_menu)
    tab.set_network(:offline)
    if wanted == 0 {
      for button in ["Cancel Mocha", "Cancel the tubs"] { tab.click(button) }
    } else {
      tab.type("Tubs of Mocha", "{wanted}")
      tab.click("Update Mocha")
    }

    _ = shop.maker.send(shop.giving_traces(mocha, ["cocoa"]))
    reconnect(tab)
    expect tab.has_text(css("body"), has_changed) == (wanted == 6)
    expect tab.texts(css(".own-order li p"))
      == if wanted == 0 { [] } else { ["{min(wanted, 4)} × Mocha"] }
  })
}

test "an accepted order whose reply is lost isn't refused when it's sent again" {
  play(() => {
    shop = open_creamery(240)
    tab = shop.bistro.open_tab(tuesdays_menu)
    tab.set_network(:lost_reply(1))
    order_by_form(tab, "4", "Vanilla")
    _ = shop.maker.send(shop.giving_traces(vanilla, ["nuts"]))
    expect not tab.has_text(css("body"), "Accepted")
    expect becomes_true(20s, () => tab.is_visible("Accepted: 4 tubs of Vanilla."))
    expect tab.texts(css(".own-order li p")) == ["4 × Vanilla"]
    expect not tab.has_text(css("body"), has_changed)
  })
}
