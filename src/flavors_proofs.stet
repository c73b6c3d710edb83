// What the claims about new traces mean. None of this runs.
part of flavors

import ../share/trace { Trace }
import ./line_up

// Each day is as it was. Or else it had the old traces and hadn't begun, only its line has
// changed, it has the same tubs, and it still fits.
spec fn only_replanned(
  before: State,
  after: State,
  flavor_id: Str,
  traces: Traces,
  now: Moment,
) -> Bool {
  every date: Date {
    identical(after.days.row(date), before.days.row(date))
      or (before.days.row(date) is some(old_day)
        and after.days.row(date) is some(new_day)
        and has_other_traces(old_day, flavor_id, traces)
        and old_day.steps_done == 0
        and is_new_line(old_day, new_day, before.allergens, now)
        and new_day.has_same_tubs(old_day)
        and new_day.fits())
  }
}

spec fn is_new_line(old_day: Day, new_day: Day, allergens: [Trace], now: Moment) -> Bool {
  if old_day.takes_orders(now) {
    identical(new_day, Day { ..old_day, lots: new_day.lots })
      and line_up.is_best_line(new_day.lots, allergens)
  } else {
    identical(new_day, Day {
      ..old_day,
      lots: new_day.lots,
      is_closed: true,
      kept_washes: new_day.kept_washes,
    })
      and new_day.keeps_order_of(old_day)
      and new_day.keeps_washes_of(old_day)
  }
}

// Unless the day is finished, the flavor's lot has the new traces, and the rest are as they were.
spec fn has_new_traces(before: Day?, after: Day?, flavor_id: Str, traces: Traces) -> Bool {
  (some(old_day), some(new_day)) = (before, after) else return true
  new_day.is_all_ticked()
    or (any lot in old_day.lots { lot.tubs == 0 })
    or every lot in new_day.lots {
      lot.tubs > 0
        and if lot.flavor_id == flavor_id { lot.traces == traces } else { old_day.lots.has(lot) }
    }
}
