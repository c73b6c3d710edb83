// Who may see and do what. An export that's only for makers takes `Staff`, and the rest ask here.
import calls
import time { Date }
import server/backend { Staff, User }
import server/members { Members }
import server/private_rows { Private }
import ../share/trace { respelled }
import ./account
import ./day { Day }
import ./order { Order }
import ./roles { Role }
import ./state { State }

pub fn check_let_in(user: User) {
  if user.role < Role.restaurant.rank() {
    fail calls.forbidden("Thanks for joining. You can order once the creamery has let you in.")
  }
}

pub fn check_may_order(rank: Int) {
  if rank != Role.restaurant.rank() { fail calls.forbidden("Only a restaurant can order.") }
}

// `mine` is the caller's own order for that day.
pub fn check_may_follow(planned: Day, mine: Order, now: Moment) {
  if planned.takes_orders(now) {
    fail calls.forbidden("Orders for that day haven't closed yet, so there's no run to follow.")
  }

  if not mine.accepted.any((_, tubs) => tubs > 0) {
    fail calls.forbidden("You have no tubs on that day, so there's no run to follow.")
  }
}

// Returns none if the order is another restaurant's.
pub fn readable(user: User, stored: Private<Order>) -> Order? {
  claim if result is not none { stored.owner == user.id or user.role >= Role.maker.rank() }

  reader_id = if user.role >= Role.maker.rank() { stored.owner } else { user.id }
  stored.read(private_rows.read_as(reader_id))
}

// This is empty if the restaurant hasn't ordered, or if the user may not see its order.
pub fn order_of(db: State, user: User, date: Date, restaurant_id: Str) -> Order {
  stored = db.orders.get((date, restaurant_id)) else return Order {}
  readable(user, stored) else Order {}
}

// An order that's to be saved again. If one that can't be read were taken as empty, saving it would
// wipe out its tubs and its cancellations.
pub fn order_to_change(db: State, user: User, date: Date, restaurant_id: Str) -> Order {
  stored = db.orders.get((date, restaurant_id)) else return Order {}
  readable(user, stored) else panic("only its restaurant or a maker changes an order")
}

// Whether any order, for any day, has accepted or canceled tubs of a flavor.
pub fn has_been_ordered(db: State, staff: Staff, flavor_id: Str) -> Bool {
  db.orders.all().values().any(stored => {
    (readable(User.of_staff(staff), stored) else panic("a maker can read it")).mentions(flavor_id)
  })
}

pub data PlacedOrder { date: Date, restaurant_id: Text, order: Order }

// A maker gets everyone's, and a restaurant gets its own.
pub fn orders_between(db: State, user: User, first: Date, last: Date) -> List<PlacedOrder> {
  rows = db.orders.all().from(first).through(last).to_list()
  rows.filter_map((((date, restaurant_id), stored)) => {
    readable(user, stored).map(found => PlacedOrder { date, restaurant_id, order: found })
  })
}

// What to call the restaurants that placed these orders, by id. If one shares its name with
// another, a maker is given its email address too.
pub fn restaurant_names(
  db: State,
  accounts: Members,
  user: User,
  placed: [PlacedOrder],
) -> Map<Text, Text> {
  claim if user.role < Role.maker.rank() {
    every id, name in result { name == account.name_of(db, id) }
  }

  var names = Map.of(placed, it => (it.restaurant_id, account.name_of(db, it.restaurant_id)))
  if user.role < Role.maker.rank() { return names }

  // Someone who has ordered may have been given another role since.
  restaurants = accounts.list().items
    .filter(member => member.role == Role.restaurant.rank() or names.has(member.id))
  spellings = restaurants.map(member => respelled(account.name_of(db, member.id)))
  var uses = Map<Text, Int>()
  for spelling in spellings { uses.get_or_insert(spelling, 0) += 1 }
  for i, member in restaurants {
    if uses.get(spellings[i]) != 1 and edit names.get(member.id) is some(name) {
      name.add(" ({member.name})")
    }
  }

  names
}
