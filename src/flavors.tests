import test_tabs { BrowserTab, css }
import server/scenarios
import ../share/trace { respelled_traces }
import ./account { signed_in }
import ./creamery { enter_trace, open_creamery, shared_orders, three_flavors }
import ./drawn { Spelling, lot_from_bits }
import ./main { play }
import ./samples { mint, mocha, sweet_cream, tuesdays_menu }

with scenarios, test_tabs

fn add_by_form(tab: BrowserTab, name: Str, traces: [Str]) {
  tab.click("New flavor")
  tab.type("Name", name)
  for trace in traces { enter_trace(tab, "Traces", trace) }
  tab.click("Add flavor")
}

test "flavors are listed by name, and a trace counts once however it's spelled" {
  play(() => {
    tab = signed_in("admin").open_tab("/flavors")
    expect tab.has_text(css(".empty"), "There are no flavors yet.")
    add_by_form(tab, "Vanilla", [])
    add_by_form(tab, "mint chip", ["Mint", "dark  Cocoa", "mint"])
    expect tab.texts(css(".cards h3")) == ["mint chip", "Vanilla"]
    expect tab.texts(css(".traces > *")) == ["dark cocoa", "mint", "No traces"]
  })
}

test "typing nut saves nut, though another flavor has coconut" {
  play(() => {
    tab = signed_in("admin").open_tab("/flavors")
    add_by_form(tab, "Coconut", ["coconut"])
    add_by_form(tab, "Praline", ["nut"])
    expect tab.texts(css(".traces > *")) == ["coconut", "nut"]
  })
}

test "another flavor's trace is offered after what's typed, and can be picked" {
  play(() => {
    tab = open_creamery(60).maker.open_tab("/flavors")
    tab.click("Edit Vanilla")
    tab.type("Traces", "co")
    expect tab.texts(css("[role=option]")) == ["co", "cocoa", "coffee"]
    for key in ["down", "enter"] { tab.press_in("Traces", key) }
    tab.click("Save")
    expect tab.texts(css(".card:last-child .traces > *")) == ["cocoa"]
  })
}

// These begin, end and contain one another.
type Word = nut | nuts | nutmeg | coconut | cocoa | mint | peppermint | pepper
type Words = List<Word> where 1 <= it.size <= 4

test "a flavor gets just the traces that were typed, whatever others are offered" (
  known: Words,
  typed: Words,
) {
  set_time_limit(5m)
  play(() => {
    maker = signed_in("admin")
    _ = maker.send(Server.flavors.add(Recipe { name: "Old", traces: known.map(it => it.name) }))
    add_by_form(maker.open_tab("/flavors"), "New", typed.map(it => it.name))
    expect maker.send(Server.flavors.list())[0].recipe.traces
      == Word.all.filter(it => typed.has(it)).map(it => Text(it.name)).sorted()
  })
}

// A second spelling would count as a second trace, and cost a wash.
test "a trace that's pasted with another kind of space is the same trace" {
  pasted: Trace = each("dark\u{a0}cocoa", "Dark\u{3000}cocoa", "dark\tcocoa\u{a0}")
  expect recipe_to_save(Recipe { name: "Fudge", traces: ["nuts", pasted, "dark cocoa"] }).traces
    == ["dark cocoa", "nuts"]
}

test "a second space doesn't make a second Mint Chip, nor a hidden one a second mint" {
  play(() => {
    maker = signed_in("admin")
    pasted = Recipe { name: "Mint Chip", traces: ["mint", "mint\u{200b}"] }
    _ = maker.send(Server.flavors.add(pasted))
    _ = maker.post_call(Server.flavors.add(Recipe { name: "Mint  Chip" }))
    expect maker.send(Server.flavors.list()).map(it => it.recipe)
      == [Recipe { ..pasted, traces: ["mint"] }]
  })
}

test "any two spellings of the same words are one trace" (first: Spelling, second: Spelling) {
  expect recipe_to_save(Recipe { name: "Mocha", traces: [first.text(), second.text()] }).traces
    == ["café noir"]
}

// Otherwise each start would respell them again.
test "respelling traces a second time changes nothing" (traces: Traces) {
  expect respelled_traces(respelled_traces(traces)) == respelled_traces(traces)
}

test "any two spellings of the same words are one name" (first: Spelling, second: Spelling) {
  set_time_limit(5m)
  play(() => {
    (maker, one, other) =
      (signed_in("admin"), Recipe { name: first.text() }, Recipe { name: second.text() })
    (id, mint_id) = (maker.send(Server.flavors.add(one)), maker.send(Server.flavors.add(mint)))
    refusal = "already a flavor called"
    expect maker.post_call(Server.flavors.add(other)).contains(refusal)
    expect maker.post_call(Server.flavors.update(mint_id, Edit.of(mint, other))).contains(refusal)
    expect maker.send(Server.flavors.update(id, Edit.of(recipe_to_save(one), other)))
      == recipe_to_save(other)
  })
}

test "a name or a trace that can't be seen is refused" {
  expect recipe_to_save(Recipe { name: "\u{ad}" }) fails e and e.message == "Enter a name."
  expect recipe_to_save(Recipe { name: "Mint", traces: ["\u{200e}"] }) fails e
    and e.message == "A trace can't be blank."
}

test "a name that's taken and a trace that's too long are explained" {
  play(() => {
    tab = signed_in("admin").open_tab("/flavors")
    add_by_form(tab, "Vanilla", [])
    add_by_form(tab, " VANILLA", [])
    expect tab.is_visible("There's already a flavor called Vanilla.")
    tab.click("Cancel")
    add_by_form(tab, "Mint", ["a very long way to say mint"])
    expect tab.has_text(css("dialog"), "Keep each trace to 24 characters.")
  })
}

test "a maker edits a flavor, and takes it off the menu" {
  play(() => {
    maker = signed_in("admin")
    tab = maker.open_tab("/flavors")
    add_by_form(tab, "Mint", ["mint", "green"])
    tab.click("Edit Mint")
    tab.type("Name", "White mint")
    tab.click(css(".chip:first-child .chip-remove"))
    tab.click("lemon")
    tab.click("Save")
    tab.click("White mint is on the menu")
    [saved] = maker.send(Server.flavors.list()) else panic("there's one flavor")
    expect saved.recipe == Recipe { name: "White mint", tint: :lemon, traces: ["mint"] }
    expect not saved.is_on_menu
  })
}

test "new traces replan a day, unless their wash wouldn't fit" {
  play(() => {
    shop = open_creamery(125, shared_orders)
    expect shop.maker.send(shop.giving_traces(mocha, ["cocoa", "nuts"])) fails e
      and e.message.contains("Tuesday, March 2 would take 130 minutes")
    _ = shop.maker.send(shop.giving_traces(mint, []))
    expect shop.minutes_free() == 25
  })
}

test "traces can't change in the middle of a run, and a finished sheet keeps the old ones" {
  play(() => {
    shop = open_creamery(125, shared_orders)
    shop.churn(5)
    expect shop.maker.send(shop.giving_traces(mint, [])) fails e
      and e.message.contains("Finish or untick")
    shop.churn(6)
    _ = shop.maker.send(shop.giving_traces(mint, []))
    expect shop.minutes_free() == 10
    expect shop.maker.send(shop.ticking(5, false)) fails e
      and e.message.contains("can't be unticked")
  })
}

test "the last of twelve traces is saved, and is enough to need a wash" {
  play(() => {
    shop = open_creamery(60)
    for flavor in [mint, mocha] { shop.order(shop.bistro, 1, flavor) }
    twelve_traces = lot_from_bits(0, 0xfff).traces
    var other_traces = copy twelve_traces
    other_traces[11] = "yuzu"
    for (flavor, traces) in [(mint, twelve_traces), (mocha, other_traces)] {
      expect shop.maker.send(shop.giving_traces(flavor, traces)).traces == traces
    }

    expect shop.minutes_free() == 5
  })
}

// ## Once a flavor has been ordered

test "ordered Mint can't become Praline, but can be MINT, and an unordered flavor can be renamed" {
  play(() => {
    var shop = open_creamery(240, three_flavors)
    shop.churn(0)
    shop.add(sweet_cream)
    tab = shop.maker.open_tab("/flavors")
    tab.click("Edit Mint")
    tab.type("Name", "Praline")
    tab.click("Save")
    expect tab.is_visible(
      "Mint has been ordered, so it can't be renamed. Add a new flavor instead."
    )
    tab.type("Name", "MINT")
    tab.click("Save")
    tab.click("Edit Sweet Cream")
    tab.type("Name", "Fior di Latte")
    tab.click("Save")
    expect tab.texts(css(".cards h3"))
      == ["Coffee", "Fior di Latte", "MINT", "Mocha", "Rocky Road", "Vanilla"]
  })
}

test "canceled tubs keep a flavor's name too, but an order that was withdrawn doesn't" {
  play(() => {
    shop = open_creamery(60)
    shop.order(shop.bistro, 2, mint)
    is_canceled = each(false, true)
    if is_canceled {
      shop.maker.send(shop.canceling(2, mint))
    } else {
      shop.order(shop.bistro, 0, mint, had: 2)
    }

    renaming =
      Server.flavors.update(shop.id_of(mint), Edit.of(mint, Recipe { ..mint, name: "Praline" }))
    expect shop.maker.post_call(renaming).status() == if is_canceled { 400 } else { 200 }
  })
}

test "an ordered flavor's name can be respelled" (first: Spelling, second: Spelling) {
  set_time_limit(5m)
  play(() => {
    var shop = open_creamery(60)
    (one, other) = (Recipe { name: first.text() }, Recipe { name: second.text() })
    saved = shop.maker.send(shop.editing(mint, one))
    shop.flavor_ids[saved.name] = shop.id_of(mint)
    shop.order(shop.bistro, 2, saved)
    expect shop.maker.send(shop.editing(saved, other)) == recipe_to_save(other)
  })
}

test "a finished day's menu has the traces that its tubs were made with" {
  play(() => {
    var shop = open_creamery(240, three_flavors)
    shop.churn(6)
    shop.add(sweet_cream)
    _ = shop.maker.send(shop.giving_traces(mocha, ["cocoa", "coffee", "nuts"]))
    _ = shop.maker.send(shop.giving_traces(sweet_cream, ["egg"]))
    tab = shop.bistro.open_tab(tuesdays_menu)
    expect tab.texts(css(".ordered .traces > *")) == ["mint", "cocoa", "coffee", "cocoa", "nuts"]
    expect tab.is_visible("egg")
  })
}
