// What the claims about a new list mean. None of this runs.
part of allergens

import ../share/trace { Trace }
import ./day { Day }
import ./line_up

// An open day has the best line for the same lots, and still fits. Any other is as it was.
spec fn is_lined_up(before: Day?, after: Day?, allergens: [Trace], now: Moment) -> Bool {
  old_day = before else return after is none
  new_day = after else return false
  if not old_day.takes_orders(now) { return identical(new_day, old_day) }
  identical(new_day, Day { ..old_day, lots: new_day.lots })
    and line_up.is_best_line(new_day.lots, allergens)
    and new_day.has_same_tubs(old_day)
    and (every lot in new_day.lots { old_day.lots.has(lot) })
    and new_day.fits()
}
