// A day's run, through a maker's page.
import test_tabs { css }
import server/scenarios
import ./creamery { busy_creamery, open_creamery }
import ./main { play }

with scenarios, test_tabs

pub const tuesdays_run = "/days/2027-03-02/run"

test "the run sheet has each batch and wash, at its time" {
  play(() => {
    tab = busy_creamery().maker.open_tab(tuesdays_run)
    expect tab.texts(css(".what strong"))
      == ["Vanilla", "Vanilla", "Mint", "Wash", "Coffee", "Mocha"]
    expect tab.texts(css(".what small")) == ["Batch 1 of 2", "Batch 2 of 2", "Clears mint"]
    expect tab.texts(css(".tubs")) == ["4 tubs", "1 tub", "2 tubs", "4 tubs", "3 tubs"]
    expect tab.texts(css("time"))
      == ["8:00 AM", "8:20 AM", "8:40 AM", "9:00 AM", "9:15 AM", "9:35 AM"]
    expect tab.texts(css(".stats dt")) == ["Tubs", "Batches", "Washes", "Minutes free"]
    expect tab.texts(css(".stats dt + dd")) == ["14", "5", "1", "10"]
  })
}

test "the timeline draws each step to scale" {
  play(() => {
    tab = busy_creamery().maker.open_tab(tuesdays_run)
    for i, percent in [16, 16, 16, 12, 16, 16] {
      expect (tab.attribute(css(".slot:nth-child({i + 1})"), "style") else "").contains(
        "{percent}%"
      )
    }

    expect tab.attribute(css(".slot:nth-child(4) > .wash"), "data-tip") == "9:00 AM: wash"
    expect tab.attribute(css(".slot:nth-child(6) > div"), "data-tip") == "9:35 AM: 3 tubs of Mocha"
  })
}

test "a maker changes the machine's settings, but not so that the day overruns" {
  play(() => {
    tab = busy_creamery().maker.open_tab(tuesdays_run)
    expect not tab.is_visible("Delete day")
    tab.click("Edit day")
    tab.type("Minutes per wash", "30")
    tab.click("Save")
    expect tab.has_text(css("dialog"), "would take 130 minutes with their washes")
    tab.type("Tubs per batch", "5")
    tab.click("Save")
    expect tab.texts(css(".stats dt + dd")) == ["14", "4", "1", "15"]
  })
}

test "a maker deletes a day that has no orders" {
  play(() => {
    tab = open_creamery(60).maker.open_tab(tuesdays_run)
    expect tab.is_visible("No tubs are ordered for this day.")
    tab.click("Delete day")
    tab.click("Delete")
    expect tab.is_visible("No production days are coming up.")
  })
}
