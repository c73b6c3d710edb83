// Restaurants that share a name.
import test_tabs { css }
import server/scenarios
import ./creamery { mint, open_creamery }
import ./main { play }
import ./people { invited }
import ./run_page { tuesdays_run }

with scenarios, test_tabs

test "makers see each Bistro's address, and no restaurant sees another's name or address" {
  play(() => {
    (shop, (uptown, _)) = (open_creamery(240), invited("uptown", called: "Bistro"))
    for restaurant in [shop.bistro, uptown, shop.diner] { shop.order(restaurant, 4, mint) }
    shop.churn(0)
    shown: List<Text> = ["bistro (bistro@example.com)", "Bistro (uptown@example.com)", "diner"]
    tab = shop.maker.open_tab(tuesdays_run)
    expect tab.texts(css(".crate h3")) == shown
    tab.click("Cancel Mint for {shown[1]}")
    expect tab.has_text(css("dialog"), "{shown[1]} has 4 tubs.")
    tab.type("Reason to show {shown[1]}", "No mint.")
    tab.click("Cancel the tubs")
    tab.visit("/orders")
    expect tab.texts(css("tbody tr > :nth-child(2)")).sorted() == shown.sorted()
    expect tab.texts(css("tr:has(.warning) > :nth-child(2)")) == [shown[1]]

    for path in ["/", "/days/2027-03-02", "/orders"] {
      screen = uptown.open_tab(path).screen()
      expect not ["@", "bistro", "diner"].any(it => screen.contains(it))
    }
  })
}
