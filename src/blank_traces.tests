// A trace that can't be seen is refused as blank, on a flavor and as an allergen.
import calls { Edit }
import json
import test_tabs { css }
import server/scenarios
import ../share/recipe { Recipe }
import ../share/trace { Traces, traces_to_save }
import ./account { signed_in }
import ./allergens
import ./creamery { enter_trace }
import ./flavors
import ./main { play }

with scenarios, test_tabs

const blank = "A trace can't be blank."
const too_long = "Keep each trace to 24 characters."

test "a form says that a pasted space is blank, and that 25 letters are too many" {
  play(() => {
    maker = signed_in("admin")
    (pasted, refusal) =
      each(("\u{a0}", blank), ("\u{200b}", blank), ("abcdefghijklmnopqrstuvwxy", too_long))
    (opener, field, button) =
      each(("New flavor", "Traces", "Add flavor"), ("Edit allergens", "Allergens", "Save"))
    tab = maker.open_tab("/flavors")
    tab.click(opener)
    if field == "Traces" { tab.type("Name", "Mocha") }
    enter_trace(tab, field, pasted)
    tab.click(button)
    expect tab.has_text(css("dialog"), refusal)
    expect maker.send(Server.flavors.list()).is_empty()
    expect maker.send(Server.allergens.list()).is_empty()
  })
}

// Sends it straight to the server, in each of the three ways that a trace can be saved.
fn expect_refusal(trace: Str, refusal: Str) {
  play(() => {
    maker = signed_in("admin")
    id = maker.send(Server.flavors.add(Recipe { name: "Mint" }))
    traces = "[\"cocoa\",{json.encode(trace)}]"
    mint = `{"name":"Mint","description":"","tint":"cream","traces":`
    for (route, body) in [
      ("flavors/add", `{"typed":{"name":"Mocha","traces":` + traces + "}}"),
      (
        "flavors/update",
        `{"id":"` + id + `","change":{"was":` + mint + `[]},"now":` + mint + traces + "}}}",
      ),
      ("allergens/update", `{"change":{"was":[],"now":` + traces + "}}"),
    ] {
      reply = maker.post("/_calls/{route}", body)
      expect reply.status() == 400 and reply.contains(refusal)
    }

    expect maker.send(Server.flavors.list()).map(it => it.recipe) == [Recipe { name: "Mint" }]
    expect maker.send(Server.allergens.list()).is_empty()
  })
}

test "so does the server, and of an empty trace too" {
  expect_refusal(each("", "\u{a0}", "\u{200b}"), blank)
  expect_refusal("a".repeat(25), too_long)
}

test "a blank Braille pattern is blank, and so are 30 zero-width spaces" {
  expect_refusal(each("\u{2800}", "\u{200b}".repeat(30)), blank)
}

// A dotted capital I is two characters in lower case.
test "a trace has to fit in lower case too" {
  expect_refusal("İ".repeat(24), "“{"İ".repeat(24)}” can't be used as a trace.")
  play(() => {
    maker = signed_in("admin")
    typed: Traces = ["İ".repeat(12)]
    saved: Traces = ["i\u{307}".repeat(12)]
    _ = maker.send(Server.flavors.add(Recipe { name: "Mint", traces: typed }))
    expect maker.send(Server.flavors.list())[0].recipe.traces == saved
    expect maker.send(Server.allergens.update(Edit.of([], typed))) == saved
  })
}

const unseen: List<Text> = [
  " ", "\t", "\n", "\u{7}", "\u{a0}", "\u{ad}", "\u{200b}", "\u{200e}", "\u{2060}", "\u{2800}",
  "\u{3000}", "\u{3164}", "\u{fe0f}", "\u{feff}", "\u{e0041}",
]

type Unseen = List<u8> where it.size <= 4

test "any run of unseen characters is blank, however long, and one with a letter isn't" (
  picks: Unseen,
  is_long: Bool,
) {
  set_time_limit(5m)
  trace =
    picks.map(it => unseen[Int(it) % unseen.size]).join("").repeat(if is_long { 25 } else { 1 })
  expect_refusal(trace, blank)
  if trace.char_count() >= 24 {
    expect_refusal("{trace}a", too_long)
  } else {
    expect traces_to_save(["{trace}a"]).size == 1
  }
}
