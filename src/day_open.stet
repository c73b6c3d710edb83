// Lining up a day that takes orders, and what else would fit in it.
part of day

// The day with `lot` in place of what it has of that flavor, and not yet lined up.
pub fn Day.with_lot_in_place(self, lot: Lot) -> Day {
  claim result.changes_only_lot(self, lot)

  lots = if lot.tubs == 0 {
    @lots.filter(other => other.flavor_id != lot.flavor_id)
  } else if @has_flavor(lot.flavor_id) {
    @lots.map(other => if other.flavor_id == lot.flavor_id { lot } else { other })
  } else {
    @lots + [lot]
  }

  Day { ..self, lots }
}

// The day with its flavors in the best order. That may not fit.
pub fn Day.lined_up(self, allergens: [Trace]) -> Day {
  claim line_up.is_best_line(result.lots, allergens)
  claim identical(result, Day { ..self, lots: result.lots })
  claim result.has_same_tubs(self)
  claim every lot in result.lots { @lots.has(lot) }

  Day { ..self, lots: line_up.arrange(@lots, allergens) }
}

// After an upgrade, a day may have an allergen early, and no time to run it last. It then keeps its
// line.
pub fn Day.lined_up_if_it_fits(self, allergens: [Trace]) -> Day {
  fresh = @lined_up(allergens)
  if fresh.fits() { fresh } else { self }
}

// The day as an order or a cancellation leaves it, where `lot` is the flavor's new total. More tubs
// always need a fresh line. Fewer don't wait for one, so that they're never refused.
pub fn Day.after_order(self, lot: Lot, allergens: [Trace]) -> Day {
  claim result.changes_only_lot(self, lot)
  claim line_up.is_best_line(result.lots, allergens)
    or (lot.tubs <= @tubs_of(lot.flavor_id) and not schedule.runs_allergens_last(@lots, allergens))

  changed = @with_lot_in_place(lot)
  if lot.tubs <= @tubs_of(lot.flavor_id) and @has_early_allergen(allergens) {
    changed.lined_up_if_it_fits(allergens)
  } else {
    changed.lined_up(allergens)
  }
}

pub fn Day.has_early_allergen(self, allergens: [Trace]) -> Bool {
  any i in 1..@lots.size {
    has_allergen(@lots[i - 1].traces, allergens) and not has_allergen(@lots[i].traces, allergens)
  }
}

// A closed day that takes orders again, with a fresh line and no kept washes. That may not fit.
pub fn Day.reopened(self, allergens: [Trace]) -> Day {
  Day { ..@lined_up(allergens), is_closed: false, kept_washes: [] }
}

// How many more tubs of a flavor would fit. The first brings all the washes that the flavor needs,
// so the rest only need space in its last batch, or the minutes for more batches.
pub fn Day.room_for(self, flavor_id: Str, traces: Traces, allergens: [Trace]) -> Int {
  ordered = @tubs_of(flavor_id)
  with_one_more = @after_order(Lot { flavor_id, traces, tubs: ordered + 1 }, allergens)
  spare_minutes = @setup.minutes - with_one_more.minutes_used()
  if spare_minutes < 0 { return 0 }
  batches = (ordered + 1).ceil_div(@setup.tubs_per_batch) + spare_minutes / @setup.batch_minutes
  batches * @setup.tubs_per_batch - ordered
}
