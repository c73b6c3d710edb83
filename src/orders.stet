// A restaurant's side of a production day: what still fits, and what it has ordered.
part orders_proofs

import calls { Edit }
import time { Date }
import server/backend { Now, Tx, User }
import server/private_rows
import ../share/recipe { FlavorName, Recipe }
import ../share/trace { Trace, Traces, respelled }
import ./access
import ./day { Day }
import ./days { DaySummary }
import ./order { Cancellation }
import ./schedule { Lot }
import ./state { Flavor, State }

pub type Tubs = order.Tubs

// `room` is how many tubs would fit on top of those that are `ordered`.
pub data MenuItem {
  key id: Text,
  recipe: Recipe,
  is_on_menu: Bool,
  ordered: Tubs,
  room: Int,
  is_ready: Bool,
  expected_after: Int?,  // In minutes from the day's start.
}

pub data CanceledTubs { flavor: Text, tubs: Int, reason: Text }
pub data Menu { day: DaySummary, items: List<MenuItem>, canceled: List<CanceledTubs> }

export query menu(user: User, db: State, now: Now, date: Date) -> Menu {
  claim if succeeds and db.orders.row((date, user.id)) is some(stored) and stored.owner == user.id {
    stored.read(private_rows.read_as(user.id)) is some(saved)
      and shows_cancellations(result.canceled, db, saved.canceled)
  }

  // Tubs are shown with the traces that their batches have.
  claim if succeeds and db.days.row(date) is some(saved) and saved.has_one_lot_per_flavor() {
    every item in result.items {
      every lot in saved.lots { lot.flavor_id != item.id or lot.traces == item.recipe.traces }
    }
  }

  // Tubs have a time just while the day is closed and they aren't ready.
  claim if succeeds and db.days.row(date) is some(saved) {
    every item in result.items {
      (item.expected_after is not none)
        == (item.ordered > 0
          and not item.is_ready
          and not saved.takes_orders(now)
          and saved.steps().any(step => step.churns(item.id)))
    }
  }

  claim if succeeds and db.days.row(date) is some(saved) {
    every item in result.items {
      if item.expected_after is some(minutes) {
        saved.ends_last_batch(saved.steps(), item.id, minutes)
      }
    }
  }

  access.check_let_in(user)
  (planned, mine) = (db.day(date), access.order_of(db, user, date, user.id))
  shown = db.flavors_by_name().filter(((id, flavor)) => flavor.is_on_menu or mine.tubs_of(id) > 0)
  steps = planned.steps()
  items = shown.map(((id, flavor)) => {
    ordered = mine.tubs_of(id)
    is_ready = ordered > 0 and planned.has_made(id)

    // While a day takes orders, its line still moves.
    is_expected = ordered > 0 and not is_ready and not planned.takes_orders(now)
    MenuItem {
      id,
      recipe: recipe_on(planned, id, flavor),
      is_on_menu: flavor.is_on_menu,
      ordered,
      room: days.tubs_on_offer(planned, id, flavor, db.allergens, now),
      is_ready,
      expected_after: if is_expected { planned.made_after(steps, id) } else { none },
    }
  })

  canceled = mine.canceled.map(it => CanceledTubs {
    flavor: db.flavor(it.flavor_id).recipe.name,
    tubs: it.tubs,
    reason: it.reason,
  })

  Menu { day: days.summary(date, planned, now), items, canceled }
}

// A finished day keeps the traces that its tubs were made with, even if the recipe has changed
// since.
fn recipe_on(planned: Day, flavor_id: Str, flavor: Flavor) -> Recipe {
  lot = planned.lots.first_where(it => it.flavor_id == flavor_id) else return flavor.recipe
  Recipe { ..flavor.recipe, traces: lot.traces }
}

// A flavor as the restaurant's page showed it, when the button was pressed.
pub data SeenFlavor { id: Text, name: FlavorName, traces: Traces }

// Orders a flavor, changes how many tubs of it are ordered, or cancels it with 0.
export mutation set_tubs(
  user: User,
  edit db: State,
  edit tx: Tx,
  date: Date,
  seen: SeenFlavor,
  change: Edit<Tubs>,
) -> Tubs {
  // The restaurant gets the tubs that it asked for, and keeps those of its other flavors.
  claim if succeeds {
    Tubs.of((old db).tubs_ordered(date, tx.user_id, seen.id)) is some(had)
      and result == change.over(had)
      and every id: Text {
        db.tubs_ordered(date, tx.user_id, id)
          == if id == seen.id { result } else { (old db).tubs_ordered(date, tx.user_id, id) }
      }
  }

  // Any tubs that it gains have the name that it saw, and are to be made with the traces it saw.
  claim if succeeds and result > (old db).tubs_ordered(date, tx.user_id, seen.id) {
    db.flavors.row(seen.id) is some(saved)
      and respelled(saved.recipe.name) == respelled(seen.name)
      and db.days.row(date) is some(saved_day)
      and every lot in saved_day.lots { lot.flavor_id != seen.id or lot.traces == seen.traces }
  }

  // Its cancellations stay as they were.
  claim if succeeds {
    ((old db).saved_order(date, tx.user_id)?.canceled else [])
      == (db.saved_order(date, tx.user_id)?.canceled else [])
  }

  access.check_may_order(tx.role)
  flavor_id = seen.id
  (planned, flavor) = (db.day(date), db.flavor(flavor_id))
  if not planned.takes_orders(tx.now) {
    fail calls.invalid("Orders for that day have closed, so yours is as it was.")
  }

  var mine = access.order_to_change(db, user, date, tx.user_id)
  wanted = change.over(mine.tubs_of(flavor_id))
  more = wanted - mine.tubs_of(flavor_id)
  if more > 0 {
    check_is_as_seen(flavor.recipe, seen)
    check_room(planned, flavor_id, flavor, db.allergens, more)
  }

  tubs = planned.tubs_of(flavor_id) + more
  lot = Lot { flavor_id, traces: flavor.recipe.traces, tubs }
  db.save_day(date, planned.after_order(lot, db.allergens))
  prove every id: Text {
    mine.tubs_of(id) == (old db).tubs_ordered(date, tx.user_id, id)
  }

  mine.set_tubs(flavor_id, wanted)
  spec placed = mine
  db.save_order(date, tx.user_id, mine)
  prove every id: Text { db.tubs_ordered(date, tx.user_id, id) == placed.tubs_of(id) }
  wanted
}

fn check_is_as_seen(saved: Recipe, seen: SeenFlavor) {
  if respelled(saved.name) != respelled(seen.name) or saved.traces != seen.traces {
    fail calls.invalid(
      "That flavor has changed, so no tubs were added. Check its name and traces, and order again."
    )
  }
}

fn check_room(planned: Day, flavor_id: Str, flavor: Flavor, allergens: [Trace], more: Int) {
  name = flavor.recipe.name
  if not flavor.is_on_menu { fail calls.invalid("{name} has been taken off the menu.") }
  room = planned.room_for(flavor_id, flavor.recipe.traces, allergens)
  if room == 0 {
    fail calls.invalid("The day has no time left for more {name}.")
  }

  if more > room {
    fail calls.invalid(
      "The day only has time for {room.with_noun("more tub", "more tubs")} of {name}."
    )
  }
}
