// A day's orders as a maker sees them: whose tubs to pack, and canceling those that can't be made.
part packing_proofs

import calls { Seen }
import time { Date }
import unicode
import server/backend { Request, Staff, Tx, User }
import server/members { Members }
import ../share/recipe { Tint }
import ./access
import ./day { Day }
import ./order { Cancellation, Tubs }
import ./schedule { Lot }
import ./state { database, State }

pub type Reason = order.Reason
pub type TubsToCancel = Int where it >= 1, "Enter at least 1 tub."

// What a maker decides on when they cancel.
pub data OrderedTubs { date: Date, restaurant_id: Text, flavor_id: Text, tubs: Int }

pub data CrateLine {
  ordered: OrderedTubs,
  flavor: Text,
  tint: Tint,
  is_ready: Bool,
  cancelable: Int,
}

pub data Crate { key restaurant_id: Text, restaurant: Text, lines: List<CrateLine> }

export query crates(staff: Staff, request: Request, date: Date) -> List<Crate> {
  accounts = database.members()
  database.read(request, db => crates_on(db, accounts, User.of_staff(staff), date))
}

fn crates_on(db: State, accounts: Members, maker: User, date: Date) -> List<Crate> {
  planned = db.day(date)
  placed =
    access.orders_between(db, maker, date, date).filter(it => not it.order.accepted.is_empty())
  names = access.restaurant_names(db, accounts, maker, placed)
  packed = placed.map(it => Crate {
    restaurant_id: it.restaurant_id,
    restaurant: names.get(it.restaurant_id) else panic("each is named"),
    lines: crate_lines(db, planned, it),
  })

  packed.sorted_by(crate => unicode.name_key(crate.restaurant))
}

// These are in the order that they come out of the machine.
pub fn crate_lines(db: State, planned: Day, placed: access.PlacedOrder) -> List<CrateLine> {
  planned.lots.filter(lot => placed.order.tubs_of(lot.flavor_id) > 0).map(lot => {
    flavor = db.flavor(lot.flavor_id)
    ordered = OrderedTubs {
      date: placed.date,
      restaurant_id: placed.restaurant_id,
      flavor_id: lot.flavor_id,
      tubs: placed.order.tubs_of(lot.flavor_id),
    }

    CrateLine {
      ordered,
      flavor: flavor.recipe.name,
      tint: flavor.recipe.tint,
      is_ready: planned.has_made(lot.flavor_id),
      cancelable: min(ordered.tubs, planned.unticked_tubs(lot.flavor_id)),
    }
  })
}

export mutation cancel(
  staff: Staff,
  edit db: State,
  edit tx: Tx,
  seen: Seen<OrderedTubs>,
  tubs: TubsToCancel,
  reason: Reason,
) {
  // Just this many of the tubs that the maker saw are canceled, and the order records that and why.
  claim if succeeds { has_canceled(old db, db, seen.value, tubs, reason) }
  claim if succeeds and (old db).makes_what_is_accepted() { db.makes_what_is_accepted() }
  claim if succeeds and (old db).goes_by_current_traces() { db.goes_by_current_traces() }

  OrderedTubs { date, restaurant_id, flavor_id, .. } = seen.value
  planned = db.day(date)
  var theirs = access.order_to_change(db, User.of_staff(staff), date, restaurant_id)
  ordered = theirs.tubs_of(flavor_id)
  if ordered == 0 { fail calls.invalid("Those tubs have already been canceled.") }
  seen.check_unchanged(OrderedTubs { ..seen.value, tubs: ordered })
  check_can_go(tubs, ordered, planned.unticked_tubs(flavor_id))

  theirs.cancel(flavor_id, tubs, reason)
  db.save_order(date, restaurant_id, theirs)

  // The order has lost just what the day is about to.
  prove every id: Text {
    db.tubs_ordered(date, restaurant_id, id)
      == (old db).tubs_ordered(date, restaurant_id, id) - if id == flavor_id { tubs } else { 0 }
  }

  replanned = if planned.takes_orders(tx.now) {
    left = planned.tubs_of(flavor_id) - tubs
    traces = db.flavor(flavor_id).recipe.traces
    planned.after_order(Lot { flavor_id, traces, tubs: left }, db.allergens)
  } else {
    planned.cut_by(flavor_id, tubs)
  }

  prove if (old db).makes_what_is_accepted() {
    replanned.has_one_lot_per_flavor() and every id: Text {
      replanned.tubs_of(id) == planned.tubs_of(id) - if id == flavor_id { tubs } else { 0 }
    }
  }

  // Some tubs weren't ticked, so the day had its flavors' current traces, and it keeps them.
  prove if (old db).goes_by_current_traces() {
    every lot in replanned.lots { lot.tubs > 0 and db.matches_recipe(lot) }
  }

  db.save_day(date, replanned)
}

fn check_can_go(tubs: Int, ordered: Int, unticked: Int) {
  most = min(ordered, unticked)
  if tubs <= most { return }
  limit = if most == 0 { "No tubs" } else { "Only {most.with_noun("tub", "tubs")}" }
  why = if most < ordered {
    " The rest are made. If a batch has spoiled, untick it first."
  } else {
    ""
  }

  fail calls.invalid("{limit} can be canceled.{why}", field: "tubs")
}
