import test_tabs { css }
import server/scenarios { becomes_true, kill, start }
import ./creamery { enter_trace, open_creamery }
import ./drawn { lot_from_bits }
import ./main { play }
import ./samples { butter_pecan, matcha, tuesdays_menu }

with scenarios, test_tabs

test "the list starts empty, keeps each allergen once, and outlasts a restart" {
  play(() => {
    shop = open_creamery(60)
    expect shop.maker.send(Server.allergens.list()).is_empty()
    shop.list_allergens(["sesame", " NUTS", "nuts"])
    kill()
    start([])
    expect shop.maker.send(Server.allergens.list()) == ["nuts", "sesame"]
  })
}

test "a maker lists allergens on the flavors page, where they then stand out" {
  play(() => {
    var shop = open_creamery(60)
    for flavor in [butter_pecan, matcha] { shop.add(flavor) }
    (tab, other_tab) = (shop.maker.open_tab("/flavors"), shop.maker.open_tab("/flavors"))
    expect tab.is_visible("None are listed.")
    tab.click("Edit allergens")
    for typed in [" NUTS", "nuts", "sesame"] { enter_trace(tab, "Allergens", typed) }
    tab.click("Save")
    expect tab.texts(css(".allergen-list .allergen")) == ["nuts (allergen)", "sesame (allergen)"]
    expect tab.texts(css(".cards .allergen:has(svg)")) == ["nuts (allergen)"]
    expect tab.texts(css(".cards .badge:not(.allergen)"))
      == ["coffee", "green", "mint", "cocoa", "coffee"]
    expect becomes_true(15s, () => other_tab.count(css(".cards .allergen")) == 1)
  })
}

test "twelve allergens are saved, but not thirteen, nor one that's too long or can't be seen" {
  play(() => {
    shop = open_creamery(60)
    twelve = lot_from_bits(0, 0xfff).traces
    saved: Traces = if each(true, false) { twelve } else { twelve[..11] }
    shop.list_allergens(saved)
    tab = shop.maker.open_tab("/flavors")
    tab.click("Edit allergens")
    typed = if saved.size == 12 { "sesame" } else { "a very long way to say nuts" }
    enter_trace(tab, "Allergens", typed)
    tab.click("Save")
    refusal = if saved.size == 12 { "List up to 12 traces." } else { "to 24 characters." }
    expect tab.has_text(css("dialog"), refusal)
    expect shop.maker.send(shop.listing(["\u{200e}"])) fails e
      and e.message == "A trace can't be blank."
    expect shop.maker.send(Server.allergens.list()) == saved
  })
}

test "a list of thirteen is refused even if the page lets it through" {
  play(() => {
    shop = open_creamery(60)
    count = each(12, 13)
    traces = List.filled_by(count, i => "\"trace {i}\"").join(",")
    reply =
      shop.maker.post("/_calls/allergens/update", `{"change":{"was":[],"now":[` + traces + "]}}")
    expect reply.status() == if count == 12 { 200 } else { 400 }
    expect shop.maker.send(Server.allergens.list()).size == if count == 12 { 12 } else { 0 }
  })
}

test "a stale form doesn't undo another maker's list" {
  play(() => {
    shop = open_creamery(60)
    stale = shop.listing(["sesame"])
    shop.list_allergens(["nuts"])
    expect shop.maker.send(stale) fails e and e.code == "changed_elsewhere"
    expect shop.maker.send(Server.allergens.list()) == ["nuts"]
  })
}

test "a restaurant can't see or change the list, and its menu marks nothing" {
  play(() => {
    shop = open_creamery(60)
    shop.list_allergens(["mint"])
    expect shop.bistro.send(Server.allergens.list()) fails e and e.kind is :forbidden
    expect shop.bistro.send(shop.listing([])) fails e and e.kind is :forbidden
    tab = shop.bistro.open_tab(tuesdays_menu)
    expect tab.is_visible("mint") and tab.count(css(".allergen")) == 0
  })
}
