// Two makers change the same traces at once, and the slower is asked which to keep.
import test_tabs { BrowserTab, css }
import server/scenarios { wait }
import ../share/recipe { Traces }
import ./allergens
import ./creamery { Creamery, mocha, open_creamery }
import ./flavors
import ./main { play }

with scenarios, test_tabs

fn enter(tab: BrowserTab, field: Str, trace: Str) {
  tab.type(field, trace)
  tab.press_in(field, "enter")
}

fn their_changes(tab: BrowserTab) -> List<Text> { tab.texts(css("dialog .their-changes > *")) }

fn mochas_traces(shop: Creamery) -> Traces {
  shop.maker.send(Server.flavors.list())[2].recipe.traces
}

test "beside Keep mine, a flavor's form names the traces that another maker added and removed" {
  play(() => {
    shop = open_creamery(240)
    tab = shop.maker.open_tab("/flavors")
    tab.click("Edit Mocha")
    enter(tab, "Traces", "sesame")
    _ = shop.maker.send(shop.giving_traces(mocha, ["cocoa", "nuts"]))
    wait(each(0s, 15s))  // The page may not have heard of it yet.
    tab.click("Save")
    expect tab.is_visible("Keep mine")
    expect their_changes(tab) == ["Another maker added nuts.", "Another maker removed coffee."]

    keeps_mine = each(true, false)
    tab.click(if keeps_mine { "Keep mine" } else { "Use theirs" })
    expect their_changes(tab).is_empty()
    tab.click("Save")
    expect mochas_traces(shop).join(" ")
      == if keeps_mine { "cocoa coffee sesame" } else { "cocoa nuts" }
  })
}

test "so does the form for allergens" {
  play(() => {
    shop = open_creamery(240)
    tab = shop.maker.open_tab("/flavors")
    tab.click("Edit allergens")
    enter(tab, "Allergens", "sesame")
    shop.list_allergens(["nuts"])
    tab.click("Save")
    expect tab.is_visible("Keep mine") and their_changes(tab) == ["Another maker added nuts."]
    for button in ["Keep mine", "Save"] { tab.click(button) }
    expect shop.maker.send(Server.allergens.list()) == ["sesame"]
  })
}
