// README.md's example, step by step.
import test_tabs { css, open_tab }
import server/scenarios { becomes_true }
import ./account { join_by_form, sign_in_by_form }
import ./creamery { enter_trace }
import ./main { play }
import ./samples { mocha, raspberry, vanilla }

with scenarios, test_tabs

test "a new server gets from its first flavor to a run sheet, as README.md shows" {
  play(() => {
    maker = open_tab("/")
    sign_in_by_form(maker, "admin", "a-password")
    maker.click("Flavors")
    for flavor in [vanilla, mocha, raspberry] {
      maker.click("New flavor")
      maker.type("Name", flavor.name)
      for trace in flavor.traces { enter_trace(maker, "Traces", trace) }
      maker.click("Add flavor")
    }

    for button in ["Days", "New day", "Open for orders"] { maker.click(button) }

    bistro = open_tab("/", browser: "private")
    join_by_form(bistro, "bistro")
    for button in ["People", "Let in bistro@example.com"] { maker.click(button) }
    expect becomes_true(15s, () => bistro.is_visible("Tuesday, Mar 2"))
    bistro.click("Tuesday, Mar 2")
    for (tubs, name) in [("3", "Raspberry"), ("6", "Mocha"), ("4", "Vanilla")] {
      bistro.type("Tubs of {name}", tubs)
      bistro.click("Order {name}")
    }

    for button in ["Days", "Tuesday, Mar 2", "Close orders"] { maker.click(button) }
    expect maker.texts(css("time")) == ["8:00 AM", "8:20 AM", "8:40 AM", "9:00 AM", "9:15 AM"]
    expect maker.texts(css(".what strong")) == ["Vanilla", "Mocha", "Mocha", "Wash", "Raspberry"]
    expect maker.texts(css(".tubs")) == ["4 tubs", "4 tubs", "2 tubs", "3 tubs"]
    expect maker.texts(css(".wash small")) == ["Clears cocoa, coffee"]

    promises = css(".own-order li :is(small, .badge)")
    expect becomes_true(15s, () => bistro.count(promises) == 3)
    expect bistro.texts(promises) == ["Expected 9:00 AM", "Expected 9:35 AM", "Expected 8:20 AM"]
    maker.click(css(".next input"))
    expect becomes_true(15s, () => bistro.texts(promises).last() == "Ready")
  })
}
