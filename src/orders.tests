import tasks
import server/scenarios { anonymous, kill, start, wait }
import ./account { joined }
import ./creamery { open_creamery }
import ./days
import ./drawn { Spelling, TraceBits, traces_from }
import ./main { play }
import ./people { invited }
import ./flavors
import ./plain_line { fewest_washes }
import ./run
import ./samples { coffee, mint, mocha, raspberry, setup_of, tuesday, vanilla }

with scenarios

test "an order is refused if its wash wouldn't fit, though its batch would" {
  play(() => {
    shop = open_creamery(54)
    shop.order(shop.bistro, 4, coffee)
    expect shop.diner.send(shop.ordering(1, mint)) fails e
      and e.message == "The day has no time left for more Mint."
    expect shop.diner.send(shop.ordering(5, mocha)) fails e
      and e.message == "The day only has time for 4 more tubs of Mocha."
    shop.order(shop.diner, 4, mocha)
    expect shop.minutes_free() == 14
  })
}

test "a refusal gives the room that's left, which another flavor's batch takes from" {
  play(() => {
    var shop = open_creamery(60)
    shop.add(raspberry)
    shop.order(shop.bistro, 5, mocha)
    expect shop.bistro.send(shop.ordering(13, mocha, had: 5)) fails e
      and e.message == "The day only has time for 7 more tubs of Mocha."
    expect shop.bistro.send(shop.ordering(1, raspberry)) fails e
      and e.message == "The day has no time left for more Raspberry."
    shop.order(shop.bistro, 4, vanilla)
    expect shop.bistro.send(shop.ordering(9, mocha, had: 5)) fails e
      and e.message == "The day only has time for 3 more tubs of Mocha."
    shop.order(shop.bistro, 8, mocha, had: 5)
    expect shop.sheet_in_words() == "Vanilla, Mocha, Mocha: 60"
    expect shop.maker.send(Server.run.sheet(tuesday)).lines.map(it => it.starts_after)
      == [0, 20, 40]
  })
}

type Wish { is_bistro: Bool, flavor: FlavorNumber, tubs: FewTubs }
type FlavorNumber = Int where 0 <= it < 4
type FewTubs = Int where 0 <= it <= 9
type Wishes = List<Wish> where it.size <= 16

const four_flavors: List<Recipe> = [vanilla, coffee, mint, mocha]

// Works out the minutes for each flavor's total without the app's schedule.
fn plain_minutes(totals: [Int]) -> Int {
  var lots = List<Lot>(), batches = 0
  for i, flavor in four_flavors {
    batches += (totals[i] + 3) / 4
    if totals[i] > 0 {
      lots.push(Lot { flavor_id: flavor.name, traces: flavor.traces, tubs: 1 })
    }
  }

  washes = fewest_washes(lots)
  batches * 20 + washes * 15
}

test "an order is accepted just when it fits with everyone else's" (wishes: Wishes) {
  set_time_limit(5m)
  play(() => {
    shop = open_creamery(95)
    var totals = [0; 4], held = Map<(Bool, Int), Tubs>()
    for wish in wishes {
      had = held.get((wish.is_bistro, wish.flavor)) else 0
      var wanted = totals
      wanted[wish.flavor] += wish.tubs - had
      restaurant = if wish.is_bistro { shop.bistro } else { shop.diner }
      status =
        restaurant.post_call(shop.ordering(wish.tubs, four_flavors[wish.flavor], had)).status()
      expect status == if plain_minutes(wanted) <= 95 { 200 } else { 400 }
      if status == 200 {
        totals = wanted
        held[(wish.is_bistro, wish.flavor)] = wish.tubs
      }
    }

    expect shop.minutes_free() == 95 - plain_minutes(totals)
  })
}

test "restaurants share a batch, and canceling frees only one's own tubs" {
  play(() => {
    shop = open_creamery(20)
    shop.order(shop.bistro, 3, mint)
    shop.order(shop.diner, 1, mint)
    shop.order(shop.bistro, 0, mint, had: 3)
    expect shop.minutes_free() == 0
    shop.order(shop.diner, 0, mint, had: 1)
    expect shop.minutes_free() == 20
    shop.maker.send(Server.days.delete(tuesday))
  })
}

test "five restaurants race for three batches, and exactly three get one" {
  play(() => {
    shop = open_creamery(60)
    racers = ["cy", "di", "ed"].map(name => invited(name).0) + [shop.bistro, shop.diner]
    simulate(only: [], () => {
      replies = tasks.map_index(racers.size, i => racers[i].post_call(shop.ordering(4, vanilla)))
      expect replies.count(reply => reply.status() == 200) == 3
      expect replies.count(reply => reply.contains("no time left for more Vanilla")) == 2
    })
  })
}

test "an order is saved once, even if the server crashes or its disk fails" {
  set_time_limit(2m)
  play(() => {
    shop = open_creamery(60)
    same_call = shop.bistro.with_header("idempotency-key", "first-order")
    _ = simulate(() => same_call.post_call(shop.ordering(4, mint)))
    shop.order(same_call, 4, mint)
    kill()
    start([])
    expect shop.minutes_free() == 40
  })
}

test "an order from a screen that's behind doesn't undo a colleague's" {
  play(() => {
    shop = open_creamery(60)
    shop.order(shop.bistro, 8, mint)
    expect shop.bistro.send(shop.ordering(2, mint)) fails e and e.code == "changed_elsewhere"
  })
}

test "an order from a screen that's behind is refused just if it adds tubs of a changed flavor" (
  names: (Spelling, Spelling?),
  traces: (TraceBits, TraceBits?),
  had: FewTubs?,
  wanted: FewTubs,
) {
  set_time_limit(5m)
  play(() => {
    shop = open_creamery(240)
    shown = Recipe { name: names.0.text(), traces: traces_from(traces.0) }
    saved = shop.maker.send(shop.editing(mint, shown))
    seen = SeenFlavor { id: shop.id_of(mint), name: saved.name, traces: saved.traces }
    tubs = had else 0
    _ = shop.bistro.send(Server.orders.set_tubs(tuesday, seen, Edit.of(0, tubs)))

    // An ordered flavor can't be renamed.
    is_renamed = names.1 is none and tubs == 0
    edited = Recipe {
      name: if is_renamed { "Praline" } else { (names.1 else names.0).text() },
      description: "New today.",
      tint: :lemon,
      traces: traces_from(traces.1 else traces.0),
    }

    _ = shop.maker.send(Server.flavors.update(seen.id, Edit.of(saved, edited)))
    is_refused = wanted > tubs and (is_renamed or edited.traces != shown.traces)
    reply = shop.bistro.post_call(Server.orders.set_tubs(tuesday, seen, Edit.of(tubs, wanted)))
    expect reply.status() == if is_refused { 400 } else { 200 }
    expect reply.contains("That flavor has changed") == is_refused
    expect shop.bistro.send(Server.orders.menu(tuesday)).items.sum(it => it.ordered)
      == if is_refused { tubs } else { wanted }
  })
}

test "once the day has started, an order can't be placed or canceled" {
  play(() => {
    shop = open_creamery(60)
    shop.order(shop.bistro, 4, mint)
    wait(23h)
    for call in [shop.ordering(1, vanilla), shop.ordering(0, mint, had: 4)] {
      expect shop.bistro.send(call) fails e and e.message.contains("have closed")
    }
  })
}

test "a flavor that's off the menu keeps its tubs, which can go down but not up" {
  play(() => {
    shop = open_creamery(60)
    shop.order(shop.bistro, 3, mint)
    shop.maker.send(Server.flavors.set_on_menu(shop.id_of(mint), false))
    expect shop.diner.send(Server.orders.menu(tuesday)).items.size == 3
    expect shop.bistro.send(shop.ordering(4, mint, had: 3)) fails e
      and e.message == "Mint has been taken off the menu."
    shop.order(shop.bistro, 2, mint, had: 3)
    kept = copy shop.bistro.send(Server.orders.menu(tuesday)).items[1]
    expect (kept.ordered, kept.room) == (2, 0)
  })
}

test "closed orders are the first reason to refuse, then a changed flavor, then the menu" {
  play(() => {
    shop = open_creamery(240)
    shop.order(shop.bistro, 4, mocha)
    shop.maker.send(Server.flavors.set_on_menu(shop.id_of(mocha), false))
    edited = shop.maker.send(shop.giving_traces(mocha, ["cocoa"]))
    expect shop.bistro.send(shop.ordering(5, mocha, had: 4)) fails e
      and e.message.starts_with("That flavor has changed")
    expect shop.bistro.send(shop.ordering(5, edited, had: 4)) fails e
      and e.message == "Mocha has been taken off the menu."
    shop.order(shop.bistro, 3, mocha, had: 4)
    shop.churn(0)
    expect shop.bistro.send(shop.ordering(5, mocha, had: 3)) fails e
      and e.message == "Orders for that day have closed, so yours is as it was."
  })
}

test "a maker can't shrink or delete a day from under its orders" {
  play(() => {
    shop = open_creamery(60)
    shop.order(shop.bistro, 8, mint)
    expect shop.maker.send(Server.days.update(tuesday, Edit.of(setup_of(60), setup_of(39)))) fails e
      and e.message.contains("Tuesday, March 2 would take 40 minutes")
    expect shop.maker.send(Server.days.delete(tuesday)) fails e
      and e.message.contains("can't be deleted")
  })
}

test "only a restaurant can order" {
  play(() => {
    (shop, newcomer) = (open_creamery(60), joined("cy"))
    expect anonymous().send(shop.ordering(1, mint)) fails e and e.kind is :signed_out
    expect newcomer.send(shop.ordering(1, mint)) fails e and e.kind is :forbidden
    expect newcomer.send(Server.orders.menu(tuesday)) fails e and e.kind is :forbidden
    expect shop.maker.send(shop.ordering(1, mint)) fails e and e.kind is :forbidden
  })
}
