// Who may see and do what. An export that's only for makers takes `Staff`, and the rest ask here.
import calls
import time { Date }
import server/backend { User }
import server/private_rows { Private }
import ./order { Order }
import ./roles { Role }
import ./state { State }

pub fn check_let_in(user: User) {
  if user.role < Role.restaurant.rank() {
    fail calls.forbidden("Thanks for joining. You can order once the creamery has let you in.")
  }
}

pub fn check_may_order(rank: Int) {
  if rank != Role.restaurant.rank() { fail calls.forbidden("Only a restaurant can order.") }
}

// Returns none if the order is another restaurant's.
pub fn readable(user: User, stored: Private<Order>) -> Order? {
  claim if result is not none { stored.owner == user.id or user.role >= Role.maker.rank() }

  reader_id = if user.role >= Role.maker.rank() { stored.owner } else { user.id }
  stored.read(private_rows.read_as(reader_id))
}

// This is empty if they haven't ordered.
pub fn own_order(db: State, user: User, date: Date) -> Order {
  stored = db.orders.get((date, user.id)) else return Order {}
  readable(user, stored) else panic("an order is saved under its owner's id")
}
