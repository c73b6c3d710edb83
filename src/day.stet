// A production day: its line of flavors, the minutes that they take, and what else would fit.
import ../share/recipe { Traces }
import ../share/setup { Setup }
import ./line_up
import ./schedule { Lot, Step }

// A day has only totals, so nothing that's worked out from it can tell who has ordered.
pub data Day {
  setup: Setup,
  starts: Moment,           // The date and `setup.starts_at`, by the creamery's clock.
  lots: List<Lot> = [],     // One for each flavor that's ordered, in the order that they run.
  is_closed: Bool = false,  // Orders close at `starts` even if this isn't set.
  steps_done: Size = 0,
} where is_closed or steps_done == 0

pub type Stage = taking_orders | closed | churning | finished

pub fn Day.takes_orders(self, now: Moment) -> Bool {
  // An order could put a flavor, or a wash, before a step that has already been done.
  claim if result { @steps_done == 0 }

  not @is_closed and now < @starts
}

pub fn Day.is_finished(self) -> Bool {
  // A finished day keeps its old traces, so it mustn't have a step left to run.
  claim if result {
    @steps_done > 0 and every i in 0..@steps().size { i < @steps_done }
  }

  claim result == @is_all_ticked()

  @steps_done > 0 and @steps_done >= @steps().size
}

// This is for the store's proofs, which can't call code that builds a list.
pub spec fn Day.is_all_ticked(self) -> Bool {
  @steps_done > 0 and @steps_done >= schedule.step_count(@lots, @setup.tubs_per_batch)
}

pub fn Day.stage(self, now: Moment) -> Stage {
  if @takes_orders(now) { return :taking_orders }
  if @steps_done == 0 { return :closed }
  if @is_finished() { :finished } else { :churning }
}

// Whether all the batches of a flavor are done. Until then, nobody's tubs of it are sure to be.
pub fn Day.has_made(self, flavor_id: Str) -> Bool {
  claim result
    == ((any i in 0..@steps().size { @steps()[i] is :batch(lot) and lot.flavor_id == flavor_id })
      and every i in 0..@steps().size {
        if @steps()[i] is :batch(lot) and lot.flavor_id == flavor_id { i < @steps_done }
      })

  @steps().find_last_where(step => step.churns(flavor_id)) is some(last) and last < @steps_done
}

pub fn Day.steps(self) -> List<Step> {
  claim schedule.is_never_tainted(result) and schedule.has_no_idle_wash(result)
  claim schedule.carries_own_traces(result, @lots)
  claim schedule.batches_in(result)
    == @lots.flat_map(lot => schedule.filled_batches(lot, @setup.tubs_per_batch))
  claim result.count(step => step is :batch(_))
    == schedule.fewest_batches(@lots, @setup.tubs_per_batch)
  claim result.size == schedule.step_count(@lots, @setup.tubs_per_batch)
  claim if schedule.has_fewer_traces_first(@lots) { schedule.runs_fewer_traces_first(result) }

  schedule.steps(@lots, @setup.tubs_per_batch)
}

pub fn Day.minutes_for(self, step: Step) -> Int {
  if step is :wash { @setup.wash_minutes } else { @setup.batch_minutes }
}

pub fn Day.minutes_used(self) -> Int {
  claim result
    == @steps().count(step => step is :batch(_)) * @setup.batch_minutes
      + @steps().count(step => step is :wash) * @setup.wash_minutes

  @steps().sum(step => @minutes_for(step))
}

pub fn Day.fits(self) -> Bool {
  claim result
    == (@steps().count(step => step is :batch(_)) * @setup.batch_minutes
        + @steps().count(step => step is :wash) * @setup.wash_minutes
      <= @setup.minutes)

  @minutes_used() <= @setup.minutes
}

pub fn Day.tubs_of(self, flavor_id: Str) -> Size {
  @lots.first_where(lot => lot.flavor_id == flavor_id)?.tubs else 0
}

// Otherwise `tubs_of` would miss some.
pub spec fn Day.has_one_lot_per_flavor(self) -> Bool {
  every j in 0..@lots.size {
    every i in 0..j { @lots[i].flavor_id != @lots[j].flavor_id }
  }
}

// Whether this runs the flavors of `earlier`, or some of them, in the same order.
pub fn Day.keeps_order_of(self, earlier: Day) -> Bool {
  line = @lots.map(lot => lot.flavor_id)
  line == earlier.lots.map(lot => lot.flavor_id).filter(id => line.has(id))
}

// The day as it would be with `lot` in place of what it has of that flavor. That may not fit.
pub fn Day.with_lot(self, lot: Lot) -> Day {
  claim schedule.has_fewer_traces_first(result.lots)
  claim every kept in result.lots {
    if kept.flavor_id == lot.flavor_id { kept == lot and kept.tubs > 0 } else { @lots.has(kept) }
  }

  // No other flavor gains or loses a tub.
  claim if @has_one_lot_per_flavor() {
    result.has_one_lot_per_flavor() and every id: Text {
      result.tubs_of(id) == if id == lot.flavor_id { lot.tubs } else { @tubs_of(id) }
    }
  }

  var lots = @lots.filter(other => other.flavor_id != lot.flavor_id)
  if lot.tubs > 0 { lots.push(lot) }
  Day { ..self, lots: line_up.arrange(lots) }
}

// The day with just `tubs` left of a flavor, and its line in the same order. That may miss a chance
// to save a wash, but it never adds one.
pub fn Day.cut_to(self, flavor_id: Str, tubs: Size) -> Day {
  claim if @has_one_lot_per_flavor() and tubs <= @tubs_of(flavor_id) {
    result.has_one_lot_per_flavor() and every id: Text {
      result.tubs_of(id) == if id == flavor_id { tubs } else { @tubs_of(id) }
    }
  }

  claim result.keeps_order_of(self)
  claim if @lots.is_sorted_by(lot => lot.traces.size) {
    result.lots.is_sorted_by(lot => lot.traces.size)
  }

  lots = if tubs == 0 {
    @lots.filter(lot => lot.flavor_id != flavor_id)
  } else {
    @lots.map(lot => if lot.flavor_id == flavor_id { Lot { ..lot, tubs } } else { lot })
  }

  Day { ..self, lots }
}

// How many more tubs of a flavor would fit. The first brings all the washes that the flavor needs,
// so the rest only need space in its last batch, or the minutes for more batches.
pub fn Day.room_for(self, flavor_id: Str, traces: Traces) -> Int {
  ordered = @tubs_of(flavor_id)
  with_one_more = @with_lot(Lot { flavor_id, traces, tubs: ordered + 1 })
  spare_minutes = @setup.minutes - with_one_more.minutes_used()
  if spare_minutes < 0 { return 0 }
  batches = (ordered + 1).ceil_div(@setup.tubs_per_batch) + spare_minutes / @setup.batch_minutes
  batches * @setup.tubs_per_batch - ordered
}
