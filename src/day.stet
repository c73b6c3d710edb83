// A production day: its stage, its steps and their times. day_open.stet and day_closed.stet change
// its line, before and after orders close.
part day_closed
part day_comparisons
part day_open
part day_proofs

import ../share/setup { Setup }
import ../share/trace { Trace, Traces, respelled_traces }
import ./line_up
import ./schedule { Lot, Step, has_allergen }

// A day has only totals, so nothing that's worked out from it can tell who has ordered.
pub data Day {
  setup: Setup,
  starts: Moment,           // The date and `setup.starts_at`, by the creamery's clock.
  lots: List<Lot> = [],     // One for each flavor that's ordered, in the order that they run.
  is_closed: Bool = false,  // Orders close at `starts` even if this isn't set.
  steps_done: Size = 0,
  // Days that were saved before this field lack it, so ask `was_ever_ticked`.
  has_had_tick: Bool = false,

  // `with_washes_kept` fills these in before a closed line is changed, whether by a cancellation,
  // new traces or respelling. Until then they're empty, and the traces say what the washes are.
  kept_washes: List<Size> = [],     // How many come before each lot, and then after the last.
  cleared: List<List<Trace>> = [],  // What each step that was ticked by then had cleared.
}
  where (is_closed or (steps_done == 0 and not has_had_tick and kept_washes.is_empty()))
    and cleared.size <= steps_done

fn Day.has_flavor(self, flavor_id: Str) -> Bool { @lots.any(lot => lot.flavor_id == flavor_id) }

pub fn Day.tubs_of(self, flavor_id: Str) -> Size {
  @lots.first_where(lot => lot.flavor_id == flavor_id)?.tubs else 0
}

// ## Stages

pub type Stage = taking_orders | closed | churning | finished

pub fn Day.takes_orders(self, now: Moment) -> Bool {
  // An order could put a flavor, or a wash, before a step that has already been done.
  claim if result { @steps_done == 0 }

  not @is_closed and now < @starts
}

// Whether a step has ever been ticked, even if that was taken back.
pub fn Day.was_ever_ticked(self) -> Bool { @has_had_tick or @steps_done > 0 }

pub fn Day.is_finished(self) -> Bool {
  // A finished day keeps its old traces, so it mustn't have a step left to run.
  claim if result {
    @steps_done > 0 and every i in 0..@steps().size { i < @steps_done }
  }

  claim result == @is_all_ticked()

  @steps_done > 0 and @steps_done >= @steps().size
}

pub fn Day.stage(self, now: Moment) -> Stage {
  if @takes_orders(now) { return :taking_orders }
  if @steps_done == 0 { return :closed }
  if @is_finished() { :finished } else { :churning }
}

pub fn Day.with_ticks(self, steps_done: Size) -> Day {
  cleared = @cleared[..min(@cleared.size, steps_done)]
  Day { ..self, is_closed: true, steps_done, has_had_tick: true, cleared }
}

// Whether all the batches of a flavor are done. Until then, nobody's tubs of it are sure to be.
pub fn Day.has_made(self, flavor_id: Str) -> Bool {
  claim result
    == ((any i in 0..@steps().size { @steps()[i] is :batch(lot) and lot.flavor_id == flavor_id })
      and every i in 0..@steps().size {
        if @steps()[i] is :batch(lot) and lot.flavor_id == flavor_id { i < @steps_done }
      })

  @steps().find_last_where(step => step.churns(flavor_id)) is some(last) and last < @steps_done
}

// ## Steps

pub fn Day.steps(self) -> List<Step> {
  claim result == @sheet()
  claim schedule.is_never_tainted(result)
  claim if not @is_closed { schedule.has_no_idle_wash(result) }
  claim if not @is_closed and @lots.all(lot => lot.tubs > 0) {
    result.count(step => step is :wash) == schedule.washes_between(@lots)
  }

  claim schedule.carries_own_traces(result, @lots)
  claim schedule.batches_in(result)
    == @lots.flat_map(lot => schedule.filled_batches(lot, @setup.tubs_per_batch))
  claim result.count(step => step is :batch(_))
    == schedule.fewest_batches(@lots, @setup.tubs_per_batch)
  claim result.size == schedule.step_count(@lots, @setup.tubs_per_batch, @kept_washes)
  claim every allergens: Traces {
    if schedule.runs_allergens_last(@lots, allergens) {
      schedule.churns_allergens_last(result, allergens)
    }
  }

  schedule.steps(@lots, @setup.tubs_per_batch, @kept_washes)
}

fn Day.washes_before(self, at: Size) -> Size { schedule.washes_before(@lots, @kept_washes, at) }

// The traces that one of the day's steps keeps out of the next batch. A wash has none if the
// batches around it don't need it.
pub fn Day.clears_at(self, steps: [Step], position: Size) -> List<Trace> {
  claim if position < @cleared.size {
    result == @cleared[position]
  } else {
    every trace: Trace {
      result.has(trace) == schedule.would_taint(trace, steps, position)
    }
  }

  if position < @cleared.size { return @cleared[position] }
  some(:batch(first)) = steps.get(position - 1) else return []
  some(:batch(second)) = steps[position..].first_where(step => step is :batch(_)) else return []
  first.traces.filter(trace => not second.traces.has(trace))
}

// ## Times

pub fn Day.minutes_for(self, step: Step) -> Int {
  if step is :wash { @setup.wash_minutes } else { @setup.batch_minutes }
}

// How many minutes into the day a flavor's last batch ends, if any of the day's steps churns it.
pub fn Day.made_after(self, steps: [Step], flavor_id: Str) -> Int? {
  claim (result is none) == not steps.any(step => step.churns(flavor_id))
  claim if result is some(minutes) { @ends_last_batch(steps, flavor_id, minutes) }

  last = try steps.find_last_where(step => step.churns(flavor_id))
  steps[..last + 1].sum(step => @minutes_for(step))
}

pub fn Day.minutes_used(self) -> Int {
  claim result
    == @steps().count(step => step is :batch(_)) * @setup.batch_minutes
      + @steps().count(step => step is :wash) * @setup.wash_minutes

  @steps().sum(step => @minutes_for(step))
}

pub fn Day.fits(self) -> Bool {
  claim result
    == (@steps().count(step => step is :batch(_)) * @setup.batch_minutes
        + @steps().count(step => step is :wash) * @setup.wash_minutes
      <= @setup.minutes)

  @minutes_used() <= @setup.minutes
}
