// Two makers change the same traces at once, and the slower is asked which to keep.
import test_tabs { BrowserTab, css }
import server/scenarios { wait }
import ../share/recipe { Recipe }
import ../share/trace { Traces }
import ./allergens
import ./creamery { Creamery, enter_trace, open_creamery }
import ./drawn { TraceBits, traces_from }
import ./flavors
import ./main { play }
import ./samples { mocha }

with scenarios, test_tabs

fn their_changes(tab: BrowserTab) -> List<Text> { tab.texts(css("dialog .their-changes > *")) }

fn mochas_traces(shop: Creamery) -> Traces {
  shop.maker.send(Server.flavors.list())[2].recipe.traces
}

test "beside Keep mine, a flavor's form names the traces that another maker added and removed" {
  play(() => {
    shop = open_creamery(240)
    tab = shop.maker.open_tab("/flavors")
    tab.click("Edit Mocha")
    enter_trace(tab, "Traces", "sesame")
    _ = shop.maker.send(shop.giving_traces(mocha, ["cocoa", "nuts"]))
    wait(each(0s, 15s))  // The page may not have heard of it yet.
    tab.click("Save")
    expect tab.is_visible("Keep mine")
    expect their_changes(tab) == ["Another maker added nuts.", "Another maker removed coffee."]

    keeps_mine = each(true, false)
    tab.click(if keeps_mine { "Keep mine" } else { "Use theirs" })
    expect their_changes(tab).size == if keeps_mine { 2 } else { 0 }
    tab.click("Save")
    expect mochas_traces(shop).join(" ")
      == if keeps_mine { "cocoa coffee sesame" } else { "cocoa nuts" }
  })
}

test "so does the form for allergens" {
  play(() => {
    shop = open_creamery(240)
    tab = shop.maker.open_tab("/flavors")
    tab.click("Edit allergens")
    enter_trace(tab, "Allergens", "sesame")
    shop.list_allergens(["nuts"])
    tab.click("Save")
    expect tab.is_visible("Keep mine") and their_changes(tab) == ["Another maker added nuts."]
    for button in ["Keep mine", "Save"] { tab.click(button) }
    expect shop.maker.send(Server.allergens.list()) == ["sesame"]
  })
}

test "a trace that another maker took off and then put back is named too" {
  play(() => {
    shop = open_creamery(240)
    tab = shop.maker.open_tab("/flavors")
    tab.click("Edit Mocha")
    tab.type("Description", "Dark and bitter.")
    cocoa_only = shop.maker.send(shop.giving_traces(mocha, ["cocoa"]))
    wait(15s)
    expect their_changes(tab).is_empty()
    enter_trace(tab, "Traces", "sesame")
    _ = shop.maker.send(shop.giving_traces(cocoa_only, mocha.traces))
    wait(15s)
    expect their_changes(tab) == ["Another maker added coffee."]
  })
}

// The other maker saves one list before this one types a trace, and one after.
type Round { before_typing: TraceBits?, after_typing: TraceBits, keeps_mine: Bool }
type Rounds = List<Round> where 1 <= it.size <= 3

fn named_as(tab: BrowserTab, verb: Str) -> List<Text> {
  lists = their_changes(tab)
    .filter_map(it => it.strip_prefix("Another maker {verb} ").map(rest => Text(rest)))
  lists.flat_map(it => it.replace(".", "").split_text(", ").list().map(trace => Text(trace)))
}

test "whenever there's a choice, each change since the last is named, and none is made up" (
  rounds: Rounds,
  is_allergens: Bool,
) {
  set_time_limit(5m)
  play(() => {
    shop = open_creamery(240)
    shop.list_allergens(mocha.traces)
    tab = shop.maker.open_tab("/flavors")
    tab.click(if is_allergens { "Edit allergens" } else { "Edit Mocha" })
    var saved = copy mocha.traces, base = copy saved, last_chosen_over = copy saved
    var is_edited = false
    var ever_added = Set<Text>(), ever_removed = Set<Text>()
    for i, round in rounds {
      for turn, bits in [round.before_typing, some(round.after_typing)] {
        if turn == 1 {
          enter_trace(tab, if is_allergens { "Allergens" } else { "Traces" }, "mine {i}")
          is_edited = true
        }

        theirs = traces_from(bits else continue)
        if is_allergens {
          shop.list_allergens(theirs)
        } else {
          _ = shop.maker.send(shop.giving_traces(Recipe { ..mocha, traces: saved }, theirs))
        }

        wait(2s)
        for trace in theirs.filter(it => not saved.has(it)) { _ = ever_added.add(trace) }
        for trace in saved.filter(it => not theirs.has(it)) { _ = ever_removed.add(trace) }
        saved = theirs

        // Traces that haven't been edited just follow the saved ones.
        if not is_edited {
          base = saved
          (ever_added, ever_removed) = (Set(), Set())
        }
      }

      if saved == base { continue }

      // Stet doesn't ask about a list that's back as it was at the last choice, and would save.
      is_asked = saved != last_chosen_over
      if is_asked { tab.click("Save") }
      (added, removed) = (named_as(tab, "added"), named_as(tab, "removed"))
      expect saved.all(it => base.has(it) or added.has(it))
      expect base.all(it => saved.has(it) or removed.has(it))
      expect added.all(it => saved.has(it) and ever_added.has(it))
      expect removed.all(it => not saved.has(it) and ever_removed.has(it))
      if not is_asked { return }
      tab.click(if round.keeps_mine { "Keep mine" } else { "Use theirs" })
      (base, last_chosen_over, is_edited) = (copy saved, copy saved, round.keeps_mine)
      if not is_edited { (ever_added, ever_removed) = (Set(), Set()) }
    }
  })
}
