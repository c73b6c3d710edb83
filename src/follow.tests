import tasks
import server/scenarios { anonymous, wait }
import ./account { joined }
import ./creamery { five_flavors, open_creamery, shared_orders }
import ./days
import ./main { play }
import ./people { invited }
import ./samples { no_tubs, setup_of, still_open, tuesday, wednesday }

with scenarios

test "a restaurant is refused while orders are open, or if it has no tubs, and is told which" {
  play(() => {
    (shop, following) = (open_creamery(240, five_flavors), Server.follow.progress(tuesday))
    for restaurant in [shop.bistro, shop.diner] {
      expect restaurant.send(following) fails e and e.message == still_open
    }

    if each(true, false) { shop.churn(0) } else { wait(23h) }
    expect shop.bistro.send(following).sheet.lines.size == 7
    expect shop.diner.send(following) fails e and e.message == no_tubs
  })
}

test "tubs on one day don't let a restaurant follow another" {
  play(() => {
    (shop, following) = (open_creamery(240, five_flavors), Server.follow.progress(wednesday))
    shop.churn(0)
    expect shop.bistro.send(following) fails e and e.kind is :not_found
    shop.maker.send(Server.days.open(wednesday, setup_of(60)))
    shop.maker.send(Server.run.close_orders(wednesday))
    expect shop.bistro.send(following) fails e and e.message == no_tubs
  })
}

test "visitors and newcomers can't follow, even one who has tubs from when it was a restaurant" {
  play(() => {
    (shop, following) = (open_creamery(240, five_flavors), Server.follow.progress(tuesday))
    shop.churn(0)
    expect anonymous().send(following) fails e and e.kind is :signed_out
    shop.maker.send(Server.people.set_role(shop.restaurant_id("bistro"), :newcomer))
    for newcomer in [joined("ann"), shop.bistro] {
      expect newcomer.send(following) fails e and e.message.starts_with("Thanks for joining.")
    }
  })
}

test "a restaurant is sent everyone's batches, but only its own crate and no allergens" {
  play(() => {
    shop = open_creamery(125, shared_orders)
    _ = invited("uptown", called: "Bistro")
    shop.churn(1)
    shop.list_allergens(["mint"])
    makers = shop.maker.send(Server.run.sheet(tuesday))
    expect makers.at_risk == ["Coffee", "Mocha"]

    FollowedRun { sheet, crate } = shop.bistro.send(Server.follow.progress(tuesday))
    expect sheet == RunSheet { ..makers, allergens: [], at_risk: [] }
    expect crate.restaurant == "bistro"
    expect crate.lines.map(it => "{it.ordered.tubs} {it.flavor}")
      == ["2 Vanilla", "2 Mint", "3 Mocha"]
  })
}

test "a restaurant that follows can't tick, untick, close or reopen" {
  play(() => {
    shop = open_creamery(240, five_flavors)
    shop.churn(each(0, 1))
    before = shop.bistro.send(Server.follow.progress(tuesday))
    for call in [
      shop.ticking(before.sheet.steps_done),
      shop.ticking(0, false),
      Server.run.close_orders(tuesday),
      Server.run.reopen_orders(tuesday),
    ] {
      expect shop.bistro.send(call) fails e and e.kind is :forbidden
    }

    expect shop.bistro.send(Server.follow.progress(tuesday)) == before
  })
}

test "restaurants that look just as a step is ticked see a sheet and a crate that agree" {
  play(() => {
    shop = open_creamery(125, shared_orders)
    shop.churn(1)
    (restaurants, tick) = ([shop.bistro, shop.diner], shop.ticking(1))
    makers_turn = each(0, 1, 2)
    simulate(only: [], () => {
      _ = tasks.map_index(3, i => if i == makers_turn {
        shop.maker.send(tick)
      } else {
        seen = restaurants[i % 2].send(Server.follow.progress(tuesday))
        expect seen.crate.lines[0].is_ready == (seen.sheet.steps_done == 2)
      })
    })
  })
}
