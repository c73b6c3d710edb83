// A day's run, as a restaurant follows it.
import time { Date }
import server/backend { Now, Staff, User }
import ./access { PlacedOrder }
import ./account
import ./days
import ./packing { Crate }
import ./roles { Role }
import ./run { RunSheet }
import ./state { State }

// A restaurant never learns who else has ordered, so its packing list is just its own crate.
pub data FollowedRun { sheet: RunSheet, crate: Crate }

export query progress(user: User, db: State, now: Now, date: Date) -> FollowedRun {
  // It's only for someone who has been let in, and has accepted tubs on a day that has closed.
  claim if succeeds {
    user.role >= Role.restaurant.rank()
      and db.days.row(date) is some(saved)
      and (saved.is_closed or now >= saved.starts)
      and db.saved_order(date, user.id) is some(own)
      and any _, tubs in own.accepted { tubs > 0 }
  }

  access.check_let_in(user)
  (planned, mine) = (db.day(date), access.order_of(db, user, date, user.id))
  access.check_may_follow(planned, mine, now)

  sheet = RunSheet {
    day: days.summary(date, planned, now),
    lines: run.lines_of(db, planned),
    steps_done: planned.steps_done,
    has_orders: true,
    may_reopen: false,

    // Only makers are shown the allergens, and the flavors at risk would tell which those are.
    allergens: [],
    at_risk: [],
  }

  placed = PlacedOrder { date, restaurant_id: user.id, order: mine }
  crate = Crate {
    restaurant_id: user.id,
    restaurant: account.name_of(db, user.id),
    lines: packing.crate_lines(db, planned, placed),
  }

  FollowedRun { sheet, crate }
}
