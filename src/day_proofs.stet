// What the claims about a day mean, and the lemmas that prove them. None of this runs.
part of day

spec fn Day.sheet(self) -> [Step] {
  schedule.sheet_for(@lots, @setup.tubs_per_batch, @kept_washes)
}

// This is for the store's proofs, which can't call code that builds a list.
pub spec fn Day.is_all_ticked(self) -> Bool {
  @steps_done > 0 and @steps_done >= schedule.step_count(@lots, @setup.tubs_per_batch, @kept_washes)
}

// A batch of the flavor ends this many minutes into the day, and none comes after it.
pub spec fn Day.ends_last_batch(self, steps: [Step], flavor_id: Str, minutes: Int) -> Bool {
  any last in 0..steps.size {
    steps[last].churns(flavor_id)
      and (every later in last + 1..steps.size { not steps[later].churns(flavor_id) })
      and minutes == @end_of_step(steps, last)
  }
}

// The lines of the run sheet are proved to end at these times too.
pub spec fn Day.end_of_step(self, steps: [Step], position: Size) -> Int {
  require position < steps.size

  steps[..position + 1].sum(step => @minutes_for(step))
}

// Otherwise `tubs_of` would miss some.
pub spec fn Day.has_one_lot_per_flavor(self) -> Bool {
  every j in 0..@lots.size {
    every i in 0..j { @lots[i].flavor_id != @lots[j].flavor_id }
  }
}

pub spec fn Day.has_same_tubs(self, earlier: Day) -> Bool {
  if earlier.has_one_lot_per_flavor() {
    @has_one_lot_per_flavor() and every id: Text { @tubs_of(id) == earlier.tubs_of(id) }
  }
}

// It has `lot` for that flavor, or nothing if that's empty. No other flavor gains or loses a tub,
// and only the lots have changed.
pub spec fn Day.changes_only_lot(self, earlier: Day, lot: Lot) -> Bool {
  identical(self, Day { ..earlier, lots: @lots })
    and (every kept in @lots {
      if kept.flavor_id == lot.flavor_id {
        kept == lot and kept.tubs > 0
      } else {
        earlier.lots.has(kept)
      }
    })
    and if earlier.has_one_lot_per_flavor() {
      @has_one_lot_per_flavor() and every id: Text {
        @tubs_of(id) == if id == lot.flavor_id { lot.tubs } else { earlier.tubs_of(id) }
      }
    }
}

// Each lot has the flavor and traces of one of `earlier`'s, and none has been emptied.
pub spec fn Day.has_no_new_lot(self, earlier: Day) -> Bool {
  every lot in @lots {
    any was in earlier.lots {
      lot == Lot { ..was, tubs: lot.tubs } and (lot.tubs > 0 or was.tubs == 0)
    }
  }
}

// Its orders have closed, and it has the same hours and ticks.
pub spec fn Day.is_closed_with_ticks_of(self, earlier: Day) -> Bool {
  @is_closed
    and identical(@setup, earlier.setup)
    and identical(@starts, earlier.starts)
    and @steps_done == earlier.steps_done
    and @has_had_tick == earlier.has_had_tick
}

// `kept_washes` has a count for each place in the line, and that has every wash that's needed.
spec fn Day.has_recorded_washes(self) -> Bool {
  @kept_washes.size == @lots.size + 1
    and every at in 0..@kept_washes.size { @kept_washes[at] == @washes_before(at) }
}

spec fn Day.has_same_sheet(self, earlier: Day) -> Bool {
  @sheet() == earlier.sheet()
    and every at in 0..=@lots.size { @washes_before(at) == earlier.washes_before(at) }
}

// ## What follows from the way that a cancellation cuts a closed day's line

// `was.lots[at]` has lost `tubs`, or has gone, and whichever lot now follows a wash's place has
// one.
spec fn Day.is_cut_from(self, was: Day, at: Size, tubs: Size) -> Bool {
  lot = was.lots.get(at) else return false
  if tubs < lot.tubs {
    @lots == was.lots.with_item_at(at, Lot { ..lot, tubs: lot.tubs - tubs })
      and every i in 0..@lots.size { was.washes_before(i) == 0 or @washes_before(i) > 0 }
  } else {
    tubs == lot.tubs and @lots == was.lots.without(at) and every i in 0..@lots.size {
      (if i <= at { was.washes_before(i) == 0 or @washes_before(i) > 0 })
        and (if i >= at { was.washes_before(i + 1) == 0 or @washes_before(i) > 0 })
    }
  }
}

proof fn cut_keeps_other_tubs(was: Day, cut: Day, at: Size, tubs: Size) {
  require cut.is_cut_from(was, at, tubs)
  claim if was.has_one_lot_per_flavor() {
    cut.has_one_lot_per_flavor() and every id: Text {
      cut.tubs_of(id) == was.tubs_of(id) - if id == was.lots[at].flavor_id { tubs } else { 0 }
    }
  }

  claim cut.has_no_new_lot(was)
}

proof fn cut_keeps_order(was: Day, cut: Day, at: Size, tubs: Size) {
  require cut.is_cut_from(was, at, tubs)
  claim if was.has_one_lot_per_flavor() { cut.keeps_order_of(was) }

  if not was.has_one_lot_per_flavor() { return }
  (ids, line) = (was.lots.map(lot => lot.flavor_id), cut.lots.map(lot => lot.flavor_id))
  if tubs < was.lots[at].tubs {
    prove line == ids
  } else {
    prove line == ids[..at] + ids[at + 1..]
    prove ids == ids[..at] + [ids[at]] + ids[at + 1..]
    prove not line.has(ids[at])
    prove ids[..at].filter(id => line.has(id)) == ids[..at]
    prove ids[at + 1..].filter(id => line.has(id)) == ids[at + 1..]
  }
}

proof fn cut_keeps_washes(was: Day, cut: Day, at: Size, tubs: Size) {
  require cut.is_cut_from(was, at, tubs)
  claim if was.has_one_lot_per_flavor() { cut.keeps_washes_of(was) }

  if not was.has_one_lot_per_flavor() { return }
  is_gone = tubs == was.lots[at].tubs
  prove every i in 0..was.lots.size { cut.keeps_wash(was, i) } by {
    if not is_gone or i < at {
      prove cut.lots[i].flavor_id == was.lots[i].flavor_id
    } else if i > at {
      prove cut.lots[i - 1] == was.lots[i]
    } else {
      prove not cut.has_flavor(was.lots[at].flavor_id)
      prove if at < cut.lots.size { cut.lots[at] == was.lots[at + 1] }
    }
  }
}

proof fn cut_keeps_ticked_steps(was: Day, cut: Day, steps: [Step]) {
  require cut.setup == was.setup and cut.steps_done == was.steps_done == cut.cleared.size
  require steps == was.sheet() and schedule.start_alike(was.sheet(), cut.sheet(), was.steps_done)
  require every i in 0..was.steps_done { cut.cleared[i] == was.clears_at(steps, i) }
  claim if cut.keeps_ticked_steps_of(was) returns is_kept { is_kept }
}

// ## What follows if only a closed day's traces change

pub proof fn new_traces_keep_line(was: Day, changed: Day) {
  require changed.setup == was.setup and changed.steps_done == was.steps_done
  require changed.lots.size == was.lots.size and every i in 0..was.lots.size {
    changed.lots[i] == Lot { ..was.lots[i], traces: changed.lots[i].traces }
  }

  require changed.kept_washes.size == was.lots.size + 1
    and every at in 0..=was.lots.size { changed.kept_washes[at] == was.washes_before(at) }

  claim changed.keeps_order_of(was) and changed.keeps_washes_of(was)

  // If they need no more washes, a finished day stays so.
  claim if schedule.taints_no_more(changed.lots, was.lots) {
    changed.is_all_ticked() == was.is_all_ticked()
  }

  if schedule.taints_no_more(changed.lots, was.lots) {
    prove every at in 0..=was.lots.size { changed.washes_before(at) == was.washes_before(at) }
    schedule.same_step_count(
      was.lots, was.kept_washes, changed.lots, changed.kept_washes, was.setup.tubs_per_batch,
    )
  }
}
