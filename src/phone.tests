// Long words on a narrow screen. These need a layout, so they run in Chromium.
import calls { Seen }
import test_tabs { BrowserTab, css }
import server/scenarios
import ../share/recipe { Recipe }
import ../share/trace { Trace, Traces }
import ./creamery { open_creamery }
import ./main { play }
import ./packing
import ./samples { following_tuesday, mocha, tuesday, tuesdays_menu, tuesdays_run, vanilla }

with scenarios, test_tabs

// Each match is whole, and within the window's width.
fn expect_in_view(tab: BrowserTab, selector: Str, width: Int) {
  expect not tab.overflows_horizontally(css("html"))
    and not tab.overflows_horizontally(css(selector))
  expect tab.bounding_boxes(css(selector)).all(it => it.x >= 0.0 and it.x + it.width <= F64(width))
}

test "on a phone, the run sheet shows each batch's tubs and whole allergen" {
  set_time_limit(2m)
  play(() => {
    shop = open_creamery(240)
    allergen: Trace = each("cereals with gluten", "w".repeat(24))
    traces = [allergen, "cocoa", "coffee"].sorted()
    flavor = shop.maker.send(shop.giving_traces(mocha, traces))
    shop.list_allergens([allergen])
    for it in [vanilla, flavor] { shop.order(shop.bistro, 4, it) }
    shop.churn(0)
    tab = shop.maker.open_tab(tuesdays_run)
    tab.resize(360, 800)
    expect tab.texts(css(".step .tubs")) == ["4 tubs", "4 tubs"]
    expect tab.texts(css(".step .allergen")) == ["{allergen} (allergen)"]
    for selector in [".step", ".step .tubs", ".step .allergen"] {
      expect_in_view(tab, selector, 360)
    }
  })
}

test "on a phone, a long link in a cancellation's reason doesn't widen the menu" {
  set_time_limit(2m)
  play(() => {
    shop = open_creamery(240)
    shop.order(shop.bistro, 4, mocha)
    seen = Seen.of(shop.maker.send(Server.packing.crates(tuesday))[0].lines[0].ordered)
    shop.maker.send(Server.packing.cancel(seen, 1, "https://example.com/{"recall".repeat(10)}"))
    tab = shop.bistro.open_tab(tuesdays_menu)
    tab.resize(360, 800)
    expect_in_view(tab, ".alert", 360)
  })
}

fn longest_traces(letter: Str) -> Traces {
  List.filled_by(12, i => "{letter.lower_ascii().repeat(22)}{i.zero_pad(2)}")
}

// M and W are the widest letters. The first flavor has the allergens, so the sheet has a warning,
// and a wash that names them all.
test "no screen scrolls sideways, even if every word is as long as it may be" {
  set_time_limit(5m)
  play(() => {
    var shop = open_creamery(240)
    for letter in ["M", "W"] {
      flavor = Recipe {
        name: letter.repeat(40),
        description: letter.repeat(140),
        traces: longest_traces(letter),
      }

      shop.add(flavor)
      shop.order(shop.bistro, 6, flavor)
    }

    seen = Seen.of(shop.maker.send(Server.packing.crates(tuesday))[0].lines[0].ordered)
    shop.maker.send(Server.packing.cancel(seen, 1, "W".repeat(200)))
    shop.churn(1)
    shop.list_allergens(longest_traces("M"))

    (makers, bistros) = (shop.maker.open_tab("/"), shop.bistro.open_tab("/"))
    screens = [
      (makers, tuesdays_run, ".step, .step .tubs, .step .badge, .step strong, .alert, .crate"),
      (makers, "/flavors", ".card, .badge"),
      (bistros, tuesdays_menu, ".card, .badge, .alert"),
      (bistros, following_tuesday, ".step, .step .tubs, .step strong, .crate"),
      (bistros, "/orders", "main"),
    ]
    for (tab, address, selector) in screens {
      tab.visit(address)
      for width in [360, 700, 900, 1280] {
        tab.resize(width, 800)
        expect_in_view(tab, selector, width)
      }
    }
  })
}
