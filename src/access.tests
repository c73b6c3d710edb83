import calls { Edit, Seen }
import time { Date }
import server/access_test { Customer }
import server/scenarios { TestClient, anonymous }
import server/two_worlds
import ./account { joined, signed_in }
import ./allergens
import ./creamery { open_creamery, three_flavors }
import ./days
import ./follow
import ./main { play }
import ./orders { SeenFlavor }
import ./packing
import ./people { invited }
import ./run
import ./samples { mint, setup_of, tuesday, vanilla }

// This fails if a user can see or change what's another's, or use what's only for makers. It finds
// each export by itself. If the app is meant to share something, list that here.
test "each route keeps users apart" with scenarios {
  set_time_limit(5m)
  access_test.run(play_in_creamery, set_up_users, [
    :shared("/_calls/account/join"),
    :shared("/_calls/reset/*"),
    // Everyone draws on the same minutes. The next test shows that these don't tell who has.
    :shared_reply("/_calls/days/calendar /_calls/orders/menu"),
  ])
}

fn play_in_creamery(scene: fn()) {
  play(() => {
    _ = open_creamery(900)
    scene()
  })
}

// These play a scene twice, changing only a secret, and fail if any route then sends an outsider
// something different.
test "a restaurant can't tell who else has ordered" with scenarios {
  set_time_limit(5m)
  two_worlds.run(play, worlds => {
    (shop, (cafe, _)) = (open_creamery(60), invited("cafe"))
    _ = worlds.secretly_either(
      owner: shop.bistro,
      outsiders: [copy cafe, anonymous()],
      () => shop.bistro.post_call(shop.ordering(3, mint)),
      () => shop.diner.post_call(shop.ordering(3, mint)),
    )
    shop.order(cafe, 1, mint)
    expect cafe.send(shop.ordering(99, mint, had: 1)) fails _
  })
}

test "following a run doesn't tell a restaurant who else has ordered" with scenarios {
  set_time_limit(5m)
  two_worlds.run(play, worlds => {
    (shop, (cafe, _)) = (open_creamery(60), invited("cafe"))
    shop.order(cafe, 1, vanilla)
    _ = worlds.secretly_either(
      owner: shop.bistro,
      outsiders: [copy cafe, anonymous()],
      () => shop.bistro.post_call(shop.ordering(3, mint)),
      () => shop.diner.post_call(shop.ordering(3, mint)),
    )
    expect cafe.send(shop.ordering(99, vanilla, had: 1)) fails _
    shop.churn(1)
    expect cafe.send(Server.follow.progress(tuesday)).sheet.lines.size == 2
  })
}

test "a restaurant can't tell why another's tubs were canceled" with scenarios {
  set_time_limit(5m)
  two_worlds.run(play, worlds => {
    shop = open_creamery(60)
    shop.order(shop.bistro, 3, mint)
    seen = Seen.of(shop.maker.send(Server.packing.crates(tuesday))[0].lines[0].ordered)
    _ = worlds.secretly_either(
      owner: shop.bistro,
      outsiders: [copy shop.diner, anonymous()],
      () => shop.maker.post_call(Server.packing.cancel(seen, 3, "Your bill is unpaid.")),
      () => shop.maker.post_call(Server.packing.cancel(seen, 3, "We ran out of mint.")),
    )
    shop.order(shop.diner, 1, mint)
    expect shop.diner.send(shop.ordering(99, mint, had: 1)) fails _
  })
}

// Once several flavors are ordered, the room that's left can hint at the list.
test "only a maker can tell which traces are allergens" with scenarios {
  set_time_limit(5m)
  two_worlds.run(play, worlds => {
    shop = open_creamery(60)
    _ = worlds.secretly_either(
      owner: shop.maker,
      outsiders: [copy shop.bistro, anonymous()],
      () => shop.maker.post_call(shop.listing(["mint"])),
      () => shop.maker.post_call(shop.listing(["nuts"])),
    )
    shop.order(shop.bistro, 1, mint)
    expect shop.bistro.send(shop.ordering(99, mint, had: 1)) fails _
    expect shop.bistro.send(shop.ticking(0)) fails _
  })
}

// With mint listed, the makers' sheet warns that it's out of order. With nuts, it doesn't.
test "following a run doesn't tell a restaurant which traces are allergens" with scenarios {
  set_time_limit(5m)
  two_worlds.run(play, worlds => {
    shop = open_creamery(240, three_flavors)
    shop.churn(0)
    _ = worlds.secretly_either(
      owner: shop.maker,
      outsiders: [copy shop.bistro, anonymous()],
      () => shop.maker.post_call(shop.listing(["mint"])),
      () => shop.maker.post_call(shop.listing(["nuts"])),
    )
    expect shop.bistro.send(Server.follow.progress(tuesday)).sheet.lines.size == 6
    expect shop.bistro.send(shop.ticking(0)) fails _
  })
}

test "only a maker can tell what a member's email address is" with scenarios {
  set_time_limit(5m)
  two_worlds.run(play, worlds => {
    (admin, (bo, _)) = (signed_in("admin"), invited("bo"))
    _ = worlds.secretly_either(
      owner: admin,
      outsiders: [copy bo, anonymous()],
      () => admin.post_call(Server.people.invite("Ann", "ann@example.com", :restaurant)),
      () => admin.post_call(Server.people.invite("Ann", "amy@example.com", :restaurant)),
    )

    // The test can't make up a day's settings, a tick or allergens, so these show it some.
    admin.send(Server.days.open(tuesday, setup_of(60)))
    longer = Server.days.update(tuesday, Edit.of(setup_of(60), setup_of(90)))
    _ = admin.send(longer)
    expect bo.send(Server.days.open(tuesday, setup_of(60))) fails e and e.kind is :forbidden
    expect bo.send(longer) fails e and e.kind is :forbidden
    tick = Server.run.set_done(0, tuesday, Seen.of(run.Work.wash([])), true)
    expect bo.send(tick) fails e and e.kind is :forbidden
    expect bo.send(Server.allergens.update(Edit.of([], ["nuts"]))) fails e and e.kind is :forbidden
  })
}

// List what a lower role may use after `except`, so that a route that's added later is refused too.
const only_for_admins = """
  /_calls/people/* except /_calls/people/list /_calls/people/invite /_calls/people/withdraw
  /_calls/people/set_disabled /_calls/people/let_in /_calls/people/count_waiting
  """

const not_for_newcomers = """
  /_calls/* except /_calls/account/* /_calls/reset/* /_calls/session /_calls/sign_out
  """

// This is called for each of two users, on one server. If the test can't make an export work, it
// prints a line to add here, and a release waits for that.
fn set_up_users(name: Str) -> Customer {
  (user, signed_out, admin) = (invited(name).0, joined("old-{name}"), signed_in("admin"))
  expect signed_out.post("/_calls/sign_out", "").status() == 204
  ((clerk, _), (leaver, leaver_id)) =
    (invited("clerk-{name}", :maker), invited("left-{name}", :maker))
  newcomer = joined("new-{name}")
  order_and_churn(user, admin, tuesday.with_day(10 + name.size))
  Customer {
    people: [user],
    staff: [copy admin, copy clerk],  // They may see every user's data.
    staff_only: [
      "/_calls/people/*", "/_calls/flavors/*", "/_calls/days/open", "/_calls/days/update",
      "/_calls/days/delete", "/_calls/run/*", "/_calls/packing/*", "/_calls/allergens/*",
    ],
    refused: [
      (signed_out, "/_calls/account/me"),
      (newcomer, not_for_newcomers),
      (clerk, only_for_admins),
    ],
    leavers: [(leaver, admin.new_call(Server.people.set_disabled(leaver_id, true)))],
  }
}

// Gives a restaurant an order that's still open, and one on `date` that has been churned.
fn order_and_churn(restaurant: TestClient, maker: TestClient, date: Date) {
  maker.send(Server.days.open(date, setup_of(60)))

  // The test renames the first flavor, so that one mustn't be ordered.
  item = copy restaurant.send(Server.orders.menu(date)).items[1]
  seen = SeenFlavor { id: item.id, name: item.recipe.name, traces: item.recipe.traces }
  for wanted_on in [tuesday, date] {
    _ = restaurant.send(Server.orders.set_tubs(wanted_on, seen, Edit.of(0, 3)))
  }

  maker.send(Server.run.close_orders(date))
  first = copy maker.send(Server.run.sheet(date)).lines[0]
  maker.send(Server.run.set_done(0, date, Seen.of(first.work), true))
}
