// Two calls that are each fair alone arrive together, and are served in either order.
import calls { Edit, ExportCall, Seen }
import tasks
import server/scenarios
import ../share/recipe { Recipe }
import ./creamery { Creamery, open_creamery, three_flavors }
import ./days
import ./flavors
import ./main { play }
import ./orders
import ./packing
import ./people { invited }
import ./run
import ./samples { coffee, mint, mocha, setup_of, tuesday, vanilla }

with scenarios

// Returns whether the bistro's call was accepted, and whether the maker's was.
fn race<A: Owned, B: Owned>(
  shop: Creamery,
  bistros: ExportCall<A>,
  makers: ExportCall<B>,
) -> (Bool, Bool) {
  bistros_turn = each(0, 1)
  replies = tasks.map_index(2, i => if i == bistros_turn {
    shop.bistro.post_call(bistros)
  } else {
    shop.maker.post_call(makers)
  })

  expect replies.all(reply => reply.status() < 500)
  (replies[bistros_turn].status() == 200, replies[1 - bistros_turn].status() == 200)
}

test "an order races with new traces that would need a wash, and just one is accepted" {
  play(() => {
    shop = open_creamery(40)
    shop.order(shop.diner, 4, coffee)
    nutty = Server.flavors.update(
      shop.id_of(mocha),
      Edit.of(mocha, Recipe { ..mocha, traces: ["cocoa", "nuts"] }),
    )
    simulate(only: [], () => {
      (is_ordered, is_nutty) = race(shop, shop.ordering(4, mocha), nutty)
      expect is_ordered != is_nutty
      expect shop.minutes_free() == if is_ordered { 0 } else { 20 }
    })
  })
}

test "an order races with a renaming of its flavor, and just one is accepted" {
  play(() => {
    shop = open_creamery(40)
    renaming = shop.editing(vanilla, Recipe { name: "Praline" })
    simulate(only: [], () => {
      (is_ordered, is_renamed) = race(shop, shop.ordering(4, vanilla), renaming)
      expect is_ordered != is_renamed
      expect shop.minutes_free() == if is_ordered { 20 } else { 40 }
    })
  })
}

test "an order races with a list that would need another wash, and just one is accepted" {
  play(() => {
    shop = open_creamery(95)
    _ = shop.maker.send(shop.giving_traces(vanilla, ["cocoa", "mint"]))
    for flavor in [coffee, mint, mocha] { shop.order(shop.diner, 4, flavor) }
    listing = shop.listing(["cocoa"])
    simulate(only: [], () => {
      (is_ordered, is_listed) = race(shop, shop.ordering(4, vanilla), listing)
      expect is_ordered != is_listed
      expect shop.minutes_free() == if is_ordered { 0 } else { 20 }
    })
  })
}

test "an order races with a shorter day, and just one is accepted" {
  play(() => {
    shop = open_creamery(40)
    shorter = Server.days.update(tuesday, Edit.of(setup_of(40), setup_of(30)))
    simulate(only: [], () => {
      (is_ordered, is_shorter) = race(shop, shop.ordering(8, mint), shorter)
      expect is_ordered != is_shorter
      expect shop.minutes_free() == if is_ordered { 0 } else { 30 }
    })
  })
}

test "a larger order races with a cancellation, and neither undoes the other" {
  play(() => {
    shop = open_creamery(40)
    shop.order(shop.bistro, 2, mint)
    seen = Seen.of(shop.maker.send(Server.packing.crates(tuesday))[0].lines[0].ordered)
    simulate(only: [], () => {
      (is_larger, is_canceled) =
        race(shop, shop.ordering(5, mint, had: 2), Server.packing.cancel(seen, 2, "No mint."))
      expect is_larger != is_canceled
      menu = shop.bistro.send(Server.orders.menu(tuesday))
      shown = (menu.items.sum(it => it.ordered), menu.canceled.sum(it => it.tubs))
      expect shown == if is_larger { (5, 0) } else { (0, 2) }
    })
  })
}

test "an order races with closing, and is on the run sheet just if it was accepted" {
  play(() => {
    shop = open_creamery(40)
    simulate(only: [], () => {
      (is_ordered, is_closed) = race(shop, shop.ordering(4, mint), Server.run.close_orders(tuesday))
      sheet = shop.maker.send(Server.run.sheet(tuesday))
      expect is_closed and sheet.day.stage is :closed
      expect sheet.lines.size == if is_ordered { 1 } else { 0 }
    })
  })
}

test "a tick races with a cancellation of its batch, and just one is accepted" {
  play(() => {
    (shop, (ann, _)) = (open_creamery(240, three_flavors), invited("ann", :maker))
    shop.churn(3)
    (makers, requests) = ([shop.maker, ann], [shop.ticking(3), shop.canceling(3, mocha)])
    first = each(0, 1)
    simulate(only: [], () => {
      replies = tasks.map_index(2, i => makers[i].post_call(requests[(first + i) % 2]))
      expect replies.count(reply => reply.status() == 200) == 1
      expect replies.all(reply => reply.status() < 500)
      sheet = shop.maker.send(Server.run.sheet(tuesday))
      expect sheet.lines[3].work is :churn(batch)
        and (sheet.steps_done, batch.tubs)
          == if replies[first].status() == 200 { (4, 4) } else { (3, 1) }
    })
  })
}
