// Lining up a day that takes orders, and what else would fit in it.
part of day

// An open day as it would be with `lot` in place of what it has of that flavor. That may not fit.
pub fn Day.with_lot(self, lot: Lot, allergens: [Trace]) -> Day {
  claim line_up.is_best_line(result.lots, allergens)
  claim every kept in result.lots {
    if kept.flavor_id == lot.flavor_id { kept == lot and kept.tubs > 0 } else { @lots.has(kept) }
  }

  // No other flavor gains or loses a tub.
  claim if @has_one_lot_per_flavor() {
    result.has_one_lot_per_flavor() and every id: Text {
      result.tubs_of(id) == if id == lot.flavor_id { lot.tubs } else { @tubs_of(id) }
    }
  }

  var lots = @lots.filter(other => other.flavor_id != lot.flavor_id)
  if lot.tubs > 0 { lots.push(lot) }
  Day { ..self, lots: line_up.arrange(lots, allergens) }
}

// An open day as an order or a cancellation leaves it. After an upgrade, a day may have an allergen
// early, and no time to run it last. It then keeps its line, or nobody could order fewer.
pub fn Day.with_order(self, lot: Lot, allergens: [Trace]) -> Day {
  claim line_up.is_best_line(result.lots, allergens)
    or (lot.tubs <= @tubs_of(lot.flavor_id) and not schedule.runs_allergens_last(@lots, allergens))
  claim identical(result, Day { ..self, lots: result.lots })
  claim every kept in result.lots {
    if kept.flavor_id == lot.flavor_id { kept == lot and kept.tubs > 0 } else { @lots.has(kept) }
  }

  claim if @has_one_lot_per_flavor() {
    result.has_one_lot_per_flavor() and every id: Text {
      result.tubs_of(id) == if id == lot.flavor_id { lot.tubs } else { @tubs_of(id) }
    }
  }

  fresh = @with_lot(lot, allergens)
  if lot.tubs > @tubs_of(lot.flavor_id) or not @has_early_allergen(allergens) or fresh.fits() {
    return fresh
  }

  lots = if lot.tubs == 0 {
    @lots.filter(other => other.flavor_id != lot.flavor_id)
  } else {
    @lots.map(other => if other.flavor_id == lot.flavor_id { lot } else { other })
  }

  Day { ..self, lots }
}

pub fn Day.has_early_allergen(self, allergens: [Trace]) -> Bool {
  any i in 1..@lots.size {
    has_allergen(@lots[i - 1].traces, allergens) and not has_allergen(@lots[i].traces, allergens)
  }
}

// The day lined up afresh, to take orders. That may not fit.
pub fn Day.lined_up(self, allergens: [Trace]) -> Day {
  claim line_up.is_best_line(result.lots, allergens)
  claim result.has_same_tubs(self)
  claim every lot in result.lots { @lots.has(lot) }

  Day { ..self, lots: line_up.arrange(@lots, allergens), is_closed: false, kept_washes: [] }
}

// How many more tubs of a flavor would fit. The first brings all the washes that the flavor needs,
// so the rest only need space in its last batch, or the minutes for more batches.
pub fn Day.room_for(self, flavor_id: Str, traces: Traces, allergens: [Trace]) -> Int {
  ordered = @tubs_of(flavor_id)
  with_one_more = @with_lot(Lot { flavor_id, traces, tubs: ordered + 1 }, allergens)
  spare_minutes = @setup.minutes - with_one_more.minutes_used()
  if spare_minutes < 0 { return 0 }
  batches = (ordered + 1).ceil_div(@setup.tubs_per_batch) + spare_minutes / @setup.batch_minutes
  batches * @setup.tubs_per_batch - ordered
}
