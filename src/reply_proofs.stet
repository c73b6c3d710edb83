// Proofs that compare two replies, such as one with another restaurant's order and one without.
// Nothing calls these.
part of main

import time { Date }
import server/backend { Now, Staff, User }
import server/private_rows { Private }
import ../share/trace { Traces }
import ./follow
import ./order { Order }
import ./orders
import ./run

// A restaurant is sent the same steps, times and ticks as a maker.
pub proof fn follows_the_makers_sheet(user: User, staff: Staff, db: State, now: Now, date: Date) {
  claim if follow.progress(user, db, now, date) returns followed
      and run.sheet(staff, db, now, date) returns makers {
    followed.sheet.day == makers.day
      and followed.sheet.lines == makers.lines
      and followed.sheet.steps_done == makers.steps_done
  }
}

// Given the day's totals, another restaurant's order makes no difference to a menu, or to its
// refusal.
pub fn menu_hides_other_orders(
  user: User,
  edit db: State,
  now: Now,
  date: Date,
  other: (Date, Text),
  theirs: Private<Order>?,
) -> ProofOnly<Bool> fails nothing {
  claim result

  if other.1 == user.id { return proof_only(true) }
  before = outcome(() => orders.menu(user, db, now, date))
  if theirs is some(stored) { db.orders.put(other, stored) } else { db.orders.remove(other) }
  after = outcome(() => orders.menu(user, db, now, date))
  proof_only(identical(before, after))
}

// Given the day's line, neither another restaurant's order nor the list of allergens makes any
// difference to what's followed, or to its refusal.
pub fn progress_hides_orders_and_allergens(
  user: User,
  edit db: State,
  now: Now,
  date: Date,
  other: (Date, Text),
  theirs: Private<Order>?,
  allergens: Traces,
) -> ProofOnly<Bool> fails nothing {
  claim result

  if other.1 == user.id { return proof_only(true) }
  before = outcome(() => follow.progress(user, db, now, date))
  if theirs is some(stored) { db.orders.put(other, stored) } else { db.orders.remove(other) }
  db.allergens = allergens
  after = outcome(() => follow.progress(user, db, now, date))
  proof_only(identical(before, after))
}

type Outcome<T, E> = replied(T) | refused(E)

fn outcome<T, E>(call: fn() -> T fails E) -> Outcome<T, E> {
  :replied(call() catch failure { return :refused(failure) })
}
