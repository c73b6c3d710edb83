// What's true of all the rows. A new server starts out so, and rules.stet proves that every change
// keeps it so. None of this runs.
part of state

pub proof fn new_state_is_valid() {
  claim State {}.goes_by_current_traces() and State {}.makes_what_is_accepted()
}

// A day's washes go by the traces in its lots, so until it's finished those are the recipes' own.
// No lot is empty, since a change of traces would pass it by.
pub spec fn State.goes_by_current_traces(self) -> Bool {
  every date: Date {
    if @days.row(date) is some(planned) {
      every lot in planned.lots {
        lot.tubs > 0 and (planned.is_all_ticked() or @matches_recipe(lot))
      }
    }
  }
}

pub spec fn State.matches_recipe(self, lot: Lot) -> Bool {
  @flavors.row(lot.flavor_id) is some(flavor) and flavor.recipe.traces == lot.traces
}

// Each day that takes orders has the best line for the list. Or else it already took orders, the
// list hasn't changed, and it has the same lots or already had an allergen early. That's how an
// earlier release's line stays.
spec fn State.gives_best_lines(self, before: State, now: Moment) -> Bool {
  every date: Date {
    if @days.row(date) is some(planned) and planned.takes_orders(now) {
      line_up.is_best_line(planned.lots, @allergens)
        or (before.days.row(date) is some(was)
          and was.takes_orders(now)
          and (was.lots == planned.lots or not schedule.runs_allergens_last(was.lots, @allergens))
          and before.allergens == @allergens)
    }
  }
}

// Each day has just as many tubs of a flavor as all the restaurants' orders do.
pub spec fn State.makes_what_is_accepted(self) -> Bool {
  every date: Date {
    (if @days.row(date) is some(planned) { planned.has_one_lot_per_flavor() })
      and every id: Text { @tubs_planned(date, id) == @tubs_accepted(date, id) }
  }
}

spec fn State.tubs_planned(self, date: Date, flavor_id: Str) -> Int {
  @days.row(date)?.tubs_of(flavor_id) else 0
}

spec fn State.tubs_accepted(self, date: Date, flavor_id: Str) -> Int {
  total_tubs(@orders, date, flavor_id)
}

pub spec fn State.tubs_ordered(self, date: Date, restaurant_id: Text, flavor_id: Str) -> Int {
  if @orders.row((date, restaurant_id)) is some(stored) { tubs_in(stored, flavor_id) } else { 0 }
}

pub spec fn State.saved_order(self, date: Date, restaurant_id: Text) -> Order? {
  stored = try @orders.row((date, restaurant_id))
  stored.read(private_rows.read_as(stored.owner))
}

spec fn tubs_in(stored: Private<Order>, flavor_id: Str) -> Int {
  stored.read(private_rows.read_as(stored.owner))?.tubs_of(flavor_id) else 0
}

// ## How saving one order moves the totals

type OrderKey = (Date, Text)
type OrderTable = store.Table<OrderKey, Private<Order>>

spec fn total_tubs(orders: OrderTable, date: Date, flavor_id: Str) -> Int {
  orders.entries()
    .sum(((key, stored)) => if key.0 == date { tubs_in(stored, flavor_id) } else { 0 })
}

pub spec fn totals_follow_order(
  before: State,
  after: State,
  date: Date,
  restaurant_id: Text,
) -> Bool {
  every on: Date {
    every id: Text {
      total_follows_order(before, after, (date, restaurant_id), on, id)
    }
  }
}

spec fn total_follows_order(
  before: State,
  after: State,
  key: OrderKey,
  on: Date,
  id: Text,
) -> Bool {
  (date, restaurant_id) = key
  more = after.tubs_ordered(date, restaurant_id, id) - before.tubs_ordered(date, restaurant_id, id)
  after.tubs_accepted(on, id) == before.tubs_accepted(on, id) + if on == date { more } else { 0 }
}

proof fn one_order_moves_totals(before: State, after: State, date: Date, restaurant_id: Text) {
  require after.orders.differs_only_at(before.orders, (date, restaurant_id))
  claim totals_follow_order(before, after, date, restaurant_id)

  prove every on: Date {
    every id: Text {
      total_follows_order(before, after, (date, restaurant_id), on, id)
    }
  } by {
    one_row_moves_sum(before.orders, after.orders, (date, restaurant_id), ((key, stored)) => {
      if key.0 == on { tubs_in(stored, id) } else { 0 }
    })
  }
}

proof fn one_row_moves_sum(
  before: OrderTable,
  after: OrderTable,
  key: OrderKey,
  amount: fn((OrderKey, Private<Order>)) -> Int,
) {
  require after.differs_only_at(before, key)
  claim after.entries().sum(amount)
      - (if after.row(key) is some(row) { amount((key, row)) } else { 0 })
    == before.entries().sum(amount)
      - (if before.row(key) is some(row) { amount((key, row)) } else { 0 })
}

// ## Respelling

// It has the same dates, and any day that has changed is respelled, and fits.
spec fn State.has_respelled_days_of(self, before: State, now: Moment) -> Bool {
  every date: Date {
    identical(@days.row(date), before.days.row(date))
      or (before.days.row(date) is some(old_day)
        and @days.row(date) is some(new_day)
        and is_respelled_day(old_day, new_day, now)
        and new_day.fits())
  }
}

// It has the same tubs and ticks. If orders have closed, its line keeps its order and its washes.
spec fn is_respelled_day(old_day: Day, new_day: Day, now: Moment) -> Bool {
  new_day.has_same_tubs(old_day)
    and if old_day.takes_orders(now) {
      identical(new_day, Day { ..old_day, lots: new_day.lots })
    } else {
      new_day.is_closed_with_ticks_of(old_day)
        and new_day.keeps_order_of(old_day)
        and new_day.keeps_washes_of(old_day)
    }
}

// Each lot is one of the old ones, respelled, and a day that was finished still is.
spec fn has_respelled_lots(before: Day?, after: Day?) -> Bool {
  old_day = before else return after is none
  new_day = after else return false
  (new_day.is_all_ticked() or not old_day.is_all_ticked()) and every lot in new_day.lots {
    any was in old_day.lots {
      lot.flavor_id == was.flavor_id
        and lot.tubs == was.tubs
        and lot.traces == respelled_traces(was.traces)
    }
  }
}

spec fn is_respelled_flavor(before: Flavor?, after: Flavor?) -> Bool {
  old_flavor = before else return after is none
  new_flavor = after else return false
  new_flavor.recipe.name == old_flavor.recipe.name
    and new_flavor.recipe.traces == respelled_traces(old_flavor.recipe.traces)
}
