// A month's orders, to check or to bill from. A restaurant gets its own, and a maker everyone's.
import fields
import time { Date }
import server/backend { Now, Request, ServerZone, User }
import ./access { PlacedOrder }
import ./day { Day }
import ./order { Order }
import ./state { database, State }

pub type Status = accepted | ready | canceled

pub data Entry {
  id: Text,
  date: Date,
  restaurant: Text,
  flavor: Text,
  tubs: Int,
  status: Status,
  reason: Text,
}

pub Entry is fields.Fields

pub data MonthOfOrders { first_day: Date, entries: List<Entry> }

// Gives the month that `date` is in, or else this one.
export query month(
  user: User,
  request: Request,
  now: Now,
  clock: ServerZone,
  date: Date?,
) -> MonthOfOrders {
  access.check_let_in(user)
  wanted = (date else clock.to_local(now).date).year_month()
  accounts = database.members()
  entries = database.read(request, db => {
    placed = access.orders_between(db, user, wanted.first_day(), wanted.last_day())
    names = access.restaurant_names(db, accounts, user, placed)
    placed.flat_map(it => entries_for(db, it, names))
  })

  MonthOfOrders { first_day: wanted.first_day(), entries }
}

// What an order has of one flavor, or one of its cancellations.
data OrderLine { flavor_id: Text, tubs: Int, status: Status, reason: Text = "" }

fn lines_in(ordered: Order, planned: Day) -> List<OrderLine> {
  accepted = ordered.accepted.map((flavor_id, tubs) => OrderLine {
    flavor_id,
    tubs,
    status: if planned.has_made(flavor_id) { :ready } else { :accepted },
  })

  canceled = ordered.canceled.map(it => OrderLine {
    flavor_id: it.flavor_id,
    tubs: it.tubs,
    status: :canceled,
    reason: it.reason,
  })

  accepted + canceled
}

fn entries_for(db: State, placed: PlacedOrder, names: Map<Text, Text>) -> List<Entry> {
  lines = lines_in(placed.order, db.day(placed.date))
  List.filled_by(lines.size, i => Entry {
    id: "{placed.date}/{placed.restaurant_id}/{i}",
    date: placed.date,
    restaurant: names.get(placed.restaurant_id) else panic("each is named"),
    flavor: db.flavor(lines[i].flavor_id).recipe.name,
    tubs: lines[i].tubs,
    status: lines[i].status,
    reason: lines[i].reason,
  })
}
