// Restaurants that share a name.
import test_tabs { css }
import server/scenarios
import ./creamery { open_creamery }
import ./drawn { Spelling }
import ./main { play }
import ./order_book
import ./packing
import ./people { invited }
import ./roles { Role }
import ./samples { mint, tuesday, tuesdays_menu, tuesdays_run }

with scenarios, test_tabs

test "makers see each Bistro's address, and no restaurant sees another's name or address" {
  play(() => {
    (shop, (uptown, _)) = (open_creamery(240), invited("uptown", called: "Bistro"))
    for restaurant in [shop.bistro, uptown, shop.diner] { shop.order(restaurant, 4, mint) }
    shop.churn(0)
    shown: List<Text> = ["bistro (bistro@example.com)", "Bistro (uptown@example.com)", "diner"]
    tab = shop.maker.open_tab(tuesdays_run)
    expect tab.texts(css(".crate h3")) == shown
    tab.click("Cancel Mint for {shown[1]}")
    expect tab.has_text(css("dialog"), "{shown[1]} has 4 tubs.")
    tab.type("Reason to show {shown[1]}", "No mint.")
    tab.click("Cancel the tubs")
    tab.visit("/orders")
    expect tab.texts(css("tbody tr > :nth-child(2)")).sorted() == shown.sorted()
    expect tab.texts(css("tr:has(.warning) > :nth-child(2)")) == [shown[1]]

    for path in ["/", tuesdays_menu, "/orders"] {
      screen = uptown.open_tab(path).screen()
      expect not ["@", "bistro", "diner"].any(it => screen.contains(it))
    }
  })
}

// Each is called "café noir" in some spelling, or else has a name of its own.
type Member { spelling: Spelling?, standing: Standing }

type Standing =
  | has_ordered
  | has_not_ordered
  | ordered_and_was_disabled
  | ordered_and_became_maker
  | newcomer
  | maker

type Members = List<Member> where 2 <= it.size <= 4

fn Member.has_ordered(self) -> Bool {
  @standing is :has_ordered | :ordered_and_was_disabled | :ordered_and_became_maker
}

test "makers see an address just where two restaurants share a name, however it's spelled" (
  members: Members,
) {
  set_time_limit(5m)
  play(() => {
    shop = open_creamery(240)
    namesakes =
      members.count(it => it.spelling is not none and it.standing is not :newcomer | :maker)
    var expected = List<Text>()
    for i, member in members {
      name = member.spelling?.text() else "Place {i}"
      role: Role = match member.standing {
        :newcomer => :newcomer
        :maker => :maker
        else => :restaurant
      }

      (client, id) = invited("member{i}", role, called: name)
      if not member.has_ordered() { continue }
      shop.order(client, 1, mint)
      expect client.send(Server.order_book.month(none)).entries.map(it => it.restaurant) == [name]
      if member.standing is :ordered_and_was_disabled {
        shop.maker.send(Server.people.set_disabled(id, true))
      }

      if member.standing is :ordered_and_became_maker {
        shop.maker.send(Server.people.set_role(id, :maker))
      }

      is_shared = member.spelling is not none and namesakes > 1
      expected.push(if is_shared { "{name} (member{i}@example.com)" } else { name })
    }

    crates = shop.maker.send(Server.packing.crates(tuesday))
    book = shop.maker.send(Server.order_book.month(none))
    expect crates.map(it => it.restaurant).sorted() == expected.sorted()
    expect book.entries.map(it => it.restaurant).sorted() == expected.sorted()
  })
}
