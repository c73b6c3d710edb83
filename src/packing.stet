// A day's orders as a maker sees them: whose tubs to pack, and canceling those that can't be made.
import calls { Seen }
import time { Date }
import unicode
import server/backend { Staff, User }
import server/private_rows { Private }
import ../share/recipe { Tint }
import ./access
import ./account
import ./day { Day }
import ./days
import ./order { Order }
import ./schedule { Lot }
import ./state { State }

pub type Reason = order.Reason

// What a maker decides on when they cancel.
pub data OrderedTubs { date: Date, restaurant_id: Text, flavor_id: Text, tubs: Int }

pub data CrateLine { ordered: OrderedTubs, flavor: Text, tint: Tint, is_ready: Bool }
pub data Crate { key restaurant_id: Text, restaurant: Text, lines: List<CrateLine> }

export query crates(staff: Staff, db: State, date: Date) -> List<Crate> {
  planned = db.day(date)
  placed = access.orders_between(db, User.of_staff(staff), date, date)
    .filter(it => not it.order.accepted.is_empty())
  packed = placed.map(it => Crate {
    restaurant_id: it.restaurant_id,
    restaurant: account.name_of(db, it.restaurant_id),
    lines: crate_lines(db, planned, it),
  })

  packed.sorted_by(crate => unicode.name_key(crate.restaurant))
}

// These are in the order that they come out of the machine.
fn crate_lines(db: State, planned: Day, placed: access.PlacedOrder) -> List<CrateLine> {
  planned.lots.filter(lot => placed.order.tubs_of(lot.flavor_id) > 0).map(lot => {
    flavor = db.flavor(lot.flavor_id)
    ordered = OrderedTubs {
      date: placed.date,
      restaurant_id: placed.restaurant_id,
      flavor_id: lot.flavor_id,
      tubs: placed.order.tubs_of(lot.flavor_id),
    }

    CrateLine {
      ordered,
      flavor: flavor.recipe.name,
      tint: flavor.recipe.tint,
      is_ready: planned.has_made(lot.flavor_id),
    }
  })
}

export mutation cancel(staff: Staff, edit db: State, seen: Seen<OrderedTubs>, reason: Reason) {
  OrderedTubs { date, restaurant_id, flavor_id, .. } = seen.value
  planned = db.day(date)
  days.check_not_begun(planned)
  var theirs = access.order_to_change(db, User.of_staff(staff), date, restaurant_id)
  tubs = theirs.tubs_of(flavor_id)
  if tubs == 0 { fail calls.invalid("Those tubs have already been canceled.") }
  seen.check_unchanged(OrderedTubs { ..seen.value, tubs })

  theirs.cancel(flavor_id, reason)
  db.orders.put((date, restaurant_id), Private(restaurant_id, theirs))
  traces = db.flavor(flavor_id).recipe.traces
  db.save_day(date, planned.with_lot(Lot {
    flavor_id,
    traces,
    tubs: planned.tubs_of(flavor_id) - tubs,
  }))
}
