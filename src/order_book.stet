// A month's orders, to check or to bill from. A restaurant gets its own, and a maker everyone's.
import fields
import time { Date }
import server/backend { Now, ServerZone, User }
import ./access { PlacedOrder }
import ./account
import ./state { State }

pub type Status = accepted | ready | canceled

pub data Entry {
  id: Text,
  date: Date,
  restaurant: Text,
  flavor: Text,
  tubs: Int,
  status: Status,
  reason: Text,
}

pub Entry is fields.Fields

pub data MonthOfOrders { first_day: Date, entries: List<Entry> }

// Gives the month that `date` is in, or else this one.
export query month(
  user: User,
  db: State,
  now: Now,
  clock: ServerZone,
  date: Date?,
) -> MonthOfOrders {
  access.check_let_in(user)
  wanted = (date else clock.to_local(now).date).year_month()
  placed = access.orders_between(db, user, wanted.first_day(), wanted.last_day())
  MonthOfOrders {
    first_day: wanted.first_day(),
    entries: placed.flat_map(it => entries_for(db, it)),
  }
}

fn entries_for(db: State, placed: PlacedOrder) -> List<Entry> {
  planned = db.day(placed.date)
  accepted = placed.order.accepted.map((flavor_id, tubs) => {
    (
      flavor_id,
      tubs,
      if planned.has_made(flavor_id) { Status.ready } else { Status.accepted },
      Text(),
    )
  })

  lines = accepted
    + placed.order.canceled.map(it => (it.flavor_id, it.tubs, Status.canceled, Text(it.reason)))
  List.filled_by(lines.size, i => {
    (flavor_id, tubs, status, reason) = lines[i]
    Entry {
      id: "{placed.date}/{placed.restaurant_id}/{i}",
      date: placed.date,
      restaurant: account.name_of(db, placed.restaurant_id),
      flavor: db.flavor(flavor_id).recipe.name,
      tubs,
      status,
      reason,
    }
  })
}
