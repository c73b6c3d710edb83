// The production days, which makers plan and restaurants choose from.
import calls { Edit }
import time { Date }
import zone { LocalTime, Zone }
import server/backend { Now, ServerZone, Staff, Tx, User }
import ../share/recipe { Tint }
import ../share/setup { Setup }
import ../share/trace { Trace }
import ./access
import ./day { Day }
import ./state { Flavor, State }

pub type Stage = day.Stage

pub data DaySummary { key date: Date, setup: Setup, stage: Stage, minutes_free: Int }

pub fn summary(date: Date, day: Day, now: Moment) -> DaySummary {
  DaySummary {
    date,
    setup: day.setup,
    stage: day.stage(now),
    minutes_free: day.setup.minutes - day.minutes_used(),
  }
}

// How many more tubs of a flavor a restaurant could order now.
pub fn tubs_on_offer(
  day: Day,
  flavor_id: Str,
  flavor: Flavor,
  allergens: [Trace],
  now: Moment,
) -> Int {
  if flavor.is_on_menu and day.takes_orders(now) {
    day.room_for(flavor_id, flavor.recipe.traces, allergens)
  } else {
    0
  }
}

pub data FittingFlavor { key name: Text, tint: Tint }

// A restaurant is given its own tubs, and a maker everyone's.
pub data ListedDay { day: DaySummary, tubs: Int, tubs_canceled: Int, fitting: List<FittingFlavor> }

fn listed(db: State, user: User, date: Date, now: Moment) -> ListedDay {
  (planned, placed) = (db.day(date), access.orders_between(db, user, date, date))
  fitting = db.flavors_by_name()
    .filter(((id, flavor)) => tubs_on_offer(planned, id, flavor, db.allergens, now) > 0)
  ListedDay {
    day: summary(date, planned, now),
    tubs: placed.sum(it => it.order.accepted.values().sum()),
    tubs_canceled: placed.sum(it => it.order.canceled.sum(lost => lost.tubs)),
    fitting: fitting.map(((_, flavor)) => FittingFlavor {
      name: flavor.recipe.name,
      tint: flavor.recipe.tint,
    }),
  }
}

pub data Calendar {
  today: Date,
  coming: List<ListedDay>,
  past: List<ListedDay>,  // One page of them, with the latest first.
  next_page: Date?,
}

const page_size = 6

export query calendar(
  user: User,
  db: State,
  now: Now,
  clock: ServerZone,
  before: Date?,
) -> Calendar {
  access.check_let_in(user)
  today = clock.to_local(now).date
  coming = db.days.all().from(today).keys()
  past = db.days.all().before(min(before else today, today)).reversed().limit(page_size + 1).keys()
  Calendar {
    today,
    coming: coming.map(date => listed(db, user, date, now)),
    past: past[..min(past.size, page_size)].map(date => listed(db, user, date, now)),
    next_page: if past.size > page_size { past[page_size - 1] } else { none },
  }
}

export mutation open(
  _: Staff,
  edit db: State,
  now: Now,
  clock: ServerZone,
  date: Date,
  setup: Setup,
) {
  if db.days.has(date) {
    fail calls.invalid("That date already has a production day.", field: "date")
  }

  starts = start_of(date, setup, clock)
  if starts <= now {
    fail calls.invalid(start_has_passed(clock, now), field: "date")
  }

  db.save_day(date, Day { setup, starts })
}

export mutation update(
  _: Staff,
  edit db: State,
  edit tx: Tx,
  clock: ServerZone,
  date: Date,
  change: Edit<Setup>,
) -> Setup {
  saved = db.day(date)
  check_not_begun(saved)
  setup = change.over(saved.setup)
  (starts, is_open) = (start_of(date, setup, clock), saved.takes_orders(tx.now))
  if is_open and starts <= tx.now { fail calls.invalid(start_has_passed(clock, tx.now)) }

  // If orders closed at the old start, a later one mustn't reopen them.
  db.save_day(date, Day { ..saved, setup, starts, is_closed: not is_open })
  setup
}

export mutation delete(_: Staff, edit db: State, date: Date) {
  check_not_begun(db.days.get(date) else return)
  if db.orders.count_under(date) > 0 {
    fail calls.invalid("A restaurant has ordered for that day, so it can't be deleted.")
  }

  db.days.remove(date)
}

fn check_not_begun(day: Day) {
  if day.steps_done > 0 {
    fail calls.invalid("Churning has begun. To change that day, untick its run sheet first.")
  }
}

fn start_has_passed(clock: Zone, now: Moment) -> Text {
  time_now = clock.format("%-I:%M %p on %B %-d", now)
  "That start has passed. The creamery's clock says {time_now}."
}

// If the clocks change that night, a time may come twice or not at all.
fn start_of(date: Date, setup: Setup, clock: Zone) -> Moment {
  match clock.to_moment(LocalTime { date, time: setup.starts_at }) {
    :unique(moment) | :ambiguous(moment, _) | :skipped(_, moment) => moment
  }
}
