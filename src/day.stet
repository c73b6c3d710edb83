// A production day: its line of flavors, the minutes that they take, and what else would fit.
part day_proofs

import ../share/recipe { Trace, Traces }
import ../share/setup { Setup }
import ./line_up
import ./schedule { Lot, Step, has_allergen }
import ./spelling { plain_traces }

// A day has only totals, so nothing that's worked out from it can tell who has ordered.
pub data Day {
  setup: Setup,
  starts: Moment,           // The date and `setup.starts_at`, by the creamery's clock.
  lots: List<Lot> = [],     // One for each flavor that's ordered, in the order that they run.
  is_closed: Bool = false,  // Orders close at `starts` even if this isn't set.
  steps_done: Size = 0,
  // Days that were saved before this field lack it, so ask `was_ever_ticked`.
  has_had_tick: Bool = false,

  // Once orders have closed, nobody knows what's in the machine, so a change to the line first
  // records its `washes` here.
  kept_washes: List<Size> = [],

  // A cancellation may take the batch after a ticked wash, so it records what the ticked steps
  // cleared.
  cleared: List<List<Trace>> = [],
}
  where (is_closed or (steps_done == 0 and not has_had_tick and kept_washes.is_empty()))
    and cleared.size <= steps_done

pub type Stage = taking_orders | closed | churning | finished

pub fn Day.takes_orders(self, now: Moment) -> Bool {
  // An order could put a flavor, or a wash, before a step that has already been done.
  claim if result { @steps_done == 0 }

  not @is_closed and now < @starts
}

// Whether a step has ever been ticked, even if that was taken back.
pub fn Day.was_ever_ticked(self) -> Bool { @has_had_tick or @steps_done > 0 }

pub fn Day.is_finished(self) -> Bool {
  // A finished day keeps its old traces, so it mustn't have a step left to run.
  claim if result {
    @steps_done > 0 and every i in 0..@steps().size { i < @steps_done }
  }

  claim result == @is_all_ticked()

  @steps_done > 0 and @steps_done >= @steps().size
}

// This is for the store's proofs, which can't call code that builds a list.
pub spec fn Day.is_all_ticked(self) -> Bool {
  @steps_done > 0 and @steps_done >= schedule.step_count(@lots, @setup.tubs_per_batch, @kept_washes)
}

pub fn Day.stage(self, now: Moment) -> Stage {
  if @takes_orders(now) { return :taking_orders }
  if @steps_done == 0 { return :closed }
  if @is_finished() { :finished } else { :churning }
}

// Whether all the batches of a flavor are done. Until then, nobody's tubs of it are sure to be.
pub fn Day.has_made(self, flavor_id: Str) -> Bool {
  claim result
    == ((any i in 0..@steps().size { @steps()[i] is :batch(lot) and lot.flavor_id == flavor_id })
      and every i in 0..@steps().size {
        if @steps()[i] is :batch(lot) and lot.flavor_id == flavor_id { i < @steps_done }
      })

  @steps().find_last_where(step => step.churns(flavor_id)) is some(last) and last < @steps_done
}

pub fn Day.steps(self) -> List<Step> {
  claim result == @sheet()
  claim schedule.is_never_tainted(result)
  claim if not @is_closed { schedule.has_no_idle_wash(result) }
  claim if not @is_closed and @lots.all(lot => lot.tubs > 0) {
    result.count(step => step is :wash) == schedule.washes_between(@lots)
  }

  claim schedule.carries_own_traces(result, @lots)
  claim schedule.batches_in(result)
    == @lots.flat_map(lot => schedule.filled_batches(lot, @setup.tubs_per_batch))
  claim result.count(step => step is :batch(_))
    == schedule.fewest_batches(@lots, @setup.tubs_per_batch)
  claim result.size == schedule.step_count(@lots, @setup.tubs_per_batch, @kept_washes)
  claim every allergens: Traces {
    if schedule.runs_allergens_last(@lots, allergens) {
      schedule.churns_allergens_last(result, allergens)
    }
  }

  schedule.steps(@lots, @setup.tubs_per_batch, @kept_washes)
}

spec fn Day.sheet(self) -> [Step] {
  schedule.sheet_for(@lots, @setup.tubs_per_batch, @kept_washes)
}

fn Day.washes_before(self, at: Size) -> Size { schedule.washes_before(@lots, @kept_washes, at) }

// How many washes come before each lot, and then how many come after the last.
fn Day.washes(self) -> List<Size> { List.filled_by(@lots.size + 1, at => @washes_before(at)) }

// The traces that one of the day's steps keeps out of the next batch. A wash has none if the
// batches around it don't need it.
pub fn Day.clears_at(self, steps: [Step], position: Size) -> List<Trace> {
  claim if position < @cleared.size {
    result == @cleared[position]
  } else {
    every trace: Trace {
      result.has(trace) == schedule.would_taint(trace, steps, position)
    }
  }

  if position < @cleared.size { return @cleared[position] }
  some(:batch(first)) = steps.get(position - 1) else return []
  some(:batch(second)) = steps[position..].first_where(step => step is :batch(_)) else return []
  first.traces.filter(trace => not second.traces.has(trace))
}

pub fn Day.with_ticks(self, steps_done: Size) -> Day {
  cleared = @cleared[..min(@cleared.size, steps_done)]
  Day { ..self, is_closed: true, steps_done, has_had_tick: true, cleared }
}

// How many ticks are left over by the first `count` lots, and the washes before each of them.
fn Day.ticks_after(self, count: Size, washes: [Size]) -> Int {
  require count <= @lots.size and washes.size == @lots.size + 1
  proved require every at in 0..washes.size { washes[at] == @washes_before(at) }
  claim result == max(
    @steps_done - schedule.steps_for_first(count, @lots, @setup.tubs_per_batch, @kept_washes).size,
    0,
  )

  proof schedule.count_first_steps(count, @lots, @setup.tubs_per_batch, @kept_washes, washes)
  batches = @lots[..count].sum(lot => Int(lot.tubs).ceil_div(@setup.tubs_per_batch))
  max(@steps_done - washes[..count].sum() - batches, 0)
}

// How many tubs of a flavor are in batches that aren't ticked.
pub fn Day.unticked_tubs(self, flavor_id: Str) -> Int {
  claim if result > 0 { not @is_all_ticked() }

  at = @lots.find_where(lot => lot.flavor_id == flavor_id) else return 0
  proof {
    schedule.first_steps_come_first(at + 1, @lots, @setup.tubs_per_batch, @kept_washes)
    unfold schedule.step_count(@lots, @setup.tubs_per_batch, @kept_washes)
  }

  max(@lots[at].tubs - @ticked_batches(at) * @setup.tubs_per_batch, 0)
}

// This may be more than `lots[at]` has.
fn Day.ticked_batches(self, at: Size) -> Size {
  max(@ticks_after(at, @washes()) - @washes_before(at), 0)
}

pub fn Day.minutes_for(self, step: Step) -> Int {
  if step is :wash { @setup.wash_minutes } else { @setup.batch_minutes }
}

// How many minutes into the day a flavor's last batch ends, if any of the day's steps churns it.
pub fn Day.made_after(self, steps: [Step], flavor_id: Str) -> Int? {
  claim (result is none) == not steps.any(step => step.churns(flavor_id))
  claim if result is some(minutes) { @ends_last_batch(steps, flavor_id, minutes) }

  last = try steps.find_last_where(step => step.churns(flavor_id))
  steps[..last + 1].sum(step => @minutes_for(step))
}

// A batch of the flavor ends this many minutes into the day, and none comes after it.
pub spec fn Day.ends_last_batch(self, steps: [Step], flavor_id: Str, minutes: Int) -> Bool {
  any last in 0..steps.size {
    steps[last].churns(flavor_id)
      and (every later in last + 1..steps.size { not steps[later].churns(flavor_id) })
      and minutes == @end_of_step(steps, last)
  }
}

// The lines of the run sheet are proved to end at these times too.
pub spec fn Day.end_of_step(self, steps: [Step], position: Size) -> Int {
  require position < steps.size

  steps[..position + 1].sum(step => @minutes_for(step))
}

pub fn Day.minutes_used(self) -> Int {
  claim result
    == @steps().count(step => step is :batch(_)) * @setup.batch_minutes
      + @steps().count(step => step is :wash) * @setup.wash_minutes

  @steps().sum(step => @minutes_for(step))
}

pub fn Day.fits(self) -> Bool {
  claim result
    == (@steps().count(step => step is :batch(_)) * @setup.batch_minutes
        + @steps().count(step => step is :wash) * @setup.wash_minutes
      <= @setup.minutes)

  @minutes_used() <= @setup.minutes
}

pub fn Day.tubs_of(self, flavor_id: Str) -> Size {
  @lots.first_where(lot => lot.flavor_id == flavor_id)?.tubs else 0
}

// Otherwise `tubs_of` would miss some.
pub spec fn Day.has_one_lot_per_flavor(self) -> Bool {
  every j in 0..@lots.size {
    every i in 0..j { @lots[i].flavor_id != @lots[j].flavor_id }
  }
}

pub spec fn Day.has_same_tubs(self, earlier: Day) -> Bool {
  if earlier.has_one_lot_per_flavor() {
    @has_one_lot_per_flavor() and every id: Text { @tubs_of(id) == earlier.tubs_of(id) }
  }
}

// Each lot has the flavor and traces of one of `earlier`'s, and none has been emptied.
pub spec fn Day.has_no_new_lot(self, earlier: Day) -> Bool {
  every lot in @lots {
    any was in earlier.lots {
      lot == Lot { ..was, tubs: lot.tubs } and (lot.tubs > 0 or was.tubs == 0)
    }
  }
}

// Whether this runs the flavors of `earlier`, or some of them, in the same order.
pub fn Day.keeps_order_of(self, earlier: Day) -> Bool {
  line = @lots.map(lot => lot.flavor_id)
  line == earlier.lots.map(lot => lot.flavor_id).filter(id => line.has(id))
}

// Whether each wash of `earlier` still comes before the first flavor that's left of those after it.
pub fn Day.keeps_washes_of(self, earlier: Day) -> Bool {
  every at in 0..earlier.lots.size { @keeps_wash(earlier, at) }
}

fn Day.keeps_wash(self, earlier: Day, at: Size) -> Bool {
  if earlier.washes_before(at) == 0 { return true }
  next = earlier.lots[at..].first_where(lot => @has_flavor(lot.flavor_id)) else return true
  any i in 0..@lots.size {
    @lots[i].flavor_id == next.flavor_id and @washes_before(i) > 0
  }
}

fn Day.has_flavor(self, flavor_id: Str) -> Bool { @lots.any(lot => lot.flavor_id == flavor_id) }

// Whether each step that's ticked on both days is the same, and takes the same time.
pub fn Day.keeps_ticked_steps_of(self, earlier: Day) -> Bool {
  ticks = min(@steps_done, earlier.steps_done)
  (steps, had) = (@steps(), earlier.steps())
  @setup == earlier.setup and every i in 0..ticks {
    steps.get(i) == had.get(i) and @clears_at(steps, i) == earlier.clears_at(had, i)
  }
}

// Whether it has the same hours and ticks, and the same batches and washes if orders have closed.
pub fn Day.keeps_work_of(self, earlier: Day, now: Moment) -> Bool {
  (@setup, @starts) == (earlier.setup, earlier.starts)
    and (@steps_done, @has_had_tick) == (earlier.steps_done, earlier.has_had_tick)
    and @takes_orders(now) == earlier.takes_orders(now)
    and (@takes_orders(now) or @outline() == earlier.outline())
}

// Each batch's flavor and tubs, and none for each wash.
fn Day.outline(self) -> List<(Text, Size)?> {
  @steps().map(step => if step is :batch(lot) { some((lot.flavor_id, lot.tubs)) } else { none })
}

// Whether each lot has the traces that it had, and each ticked wash clears the same, but for
// spelling.
pub fn Day.keeps_traces_of(self, earlier: Day) -> Bool {
  lots_keep_traces = @lots.all(lot => {
    earlier.lots.any(was => was.flavor_id == lot.flavor_id and spells_same(lot.traces, was.traces))
  })

  (steps, had) = (@steps(), earlier.steps())
  lots_keep_traces and every i in 0..@steps_done {
    spells_same(@clears_at(steps, i), earlier.clears_at(had, i))
  }
}

fn spells_same(traces: [Trace], earlier: [Trace]) -> Bool {
  traces == earlier or traces == plain_traces(earlier)
}

// An open day as it would be with `lot` in place of what it has of that flavor. That may not fit.
pub fn Day.with_lot(self, lot: Lot, allergens: [Trace]) -> Day {
  claim line_up.is_best_line(result.lots, allergens)
  claim every kept in result.lots {
    if kept.flavor_id == lot.flavor_id { kept == lot and kept.tubs > 0 } else { @lots.has(kept) }
  }

  // No other flavor gains or loses a tub.
  claim if @has_one_lot_per_flavor() {
    result.has_one_lot_per_flavor() and every id: Text {
      result.tubs_of(id) == if id == lot.flavor_id { lot.tubs } else { @tubs_of(id) }
    }
  }

  var lots = @lots.filter(other => other.flavor_id != lot.flavor_id)
  if lot.tubs > 0 { lots.push(lot) }
  Day { ..self, lots: line_up.arrange(lots, allergens) }
}

// An open day as an order or a cancellation leaves it. After an upgrade, a day may have an allergen
// early, and no time to run it last. It then keeps its line, or nobody could order fewer.
pub fn Day.with_order(self, lot: Lot, allergens: [Trace]) -> Day {
  claim line_up.is_best_line(result.lots, allergens)
    or (lot.tubs <= @tubs_of(lot.flavor_id) and not schedule.runs_allergens_last(@lots, allergens))
  claim identical(result, Day { ..self, lots: result.lots })
  claim every kept in result.lots {
    if kept.flavor_id == lot.flavor_id { kept == lot and kept.tubs > 0 } else { @lots.has(kept) }
  }

  claim if @has_one_lot_per_flavor() {
    result.has_one_lot_per_flavor() and every id: Text {
      result.tubs_of(id) == if id == lot.flavor_id { lot.tubs } else { @tubs_of(id) }
    }
  }

  fresh = @with_lot(lot, allergens)
  if lot.tubs > @tubs_of(lot.flavor_id) or not @has_early_allergen(allergens) or fresh.fits() {
    return fresh
  }

  lots = if lot.tubs == 0 {
    @lots.filter(other => other.flavor_id != lot.flavor_id)
  } else {
    @lots.map(other => if other.flavor_id == lot.flavor_id { lot } else { other })
  }

  Day { ..self, lots }
}

pub fn Day.has_early_allergen(self, allergens: [Trace]) -> Bool {
  any i in 1..@lots.size {
    has_allergen(@lots[i - 1].traces, allergens) and not has_allergen(@lots[i].traces, allergens)
  }
}

// A closed day with new traces for a flavor. That can add washes, and changes nothing else.
pub fn Day.with_traces(self, flavor_id: Str, traces: Traces) -> Day {
  claim result.keeps_order_of(self) and result.keeps_washes_of(self)

  lots = @lots.map(lot => if lot.flavor_id == flavor_id { Lot { ..lot, traces } } else { lot })
  Day { ..self, lots, is_closed: true, kept_washes: @washes() }
}

pub fn Day.has_plain_traces(self) -> Bool {
  @lots.all(lot => plain_traces(lot.traces) == lot.traces)
    and @cleared.all(traces => plain_traces(traces) == traces)
}

// The day with its traces as they'd be saved today. Two spellings may then be one trace, with no
// need of a wash between them, so once orders have closed the washes are kept.
pub fn Day.respelled(self, allergens: [Trace], now: Moment) -> Day {
  lots = @lots.map(lot => Lot { ..lot, traces: plain_traces(lot.traces) })
  if @takes_orders(now) {
    in_place = Day { ..self, lots }
    fresh = in_place.lined_up(allergens)
    return if fresh.fits() { fresh } else { in_place }
  }

  steps = @steps()
  cleared = List.filled_by(@steps_done, i => plain_traces(@clears_at(steps, i)))
  Day { ..self, lots, is_closed: true, kept_washes: @washes(), cleared }
}

// A closed day with `tubs` fewer of a flavor. They come off its last batches.
pub fn Day.cut_by(self, flavor_id: Str, tubs: Size) -> Day {
  require 0 < tubs <= @unticked_tubs(flavor_id)
  claim if result.keeps_ticked_steps_of(self) returns is_kept { is_kept }
  claim if @has_one_lot_per_flavor() {
    result.has_one_lot_per_flavor() and every id: Text {
      result.tubs_of(id) == @tubs_of(id) - if id == flavor_id { tubs } else { 0 }
    }
  }

  claim if @has_one_lot_per_flavor() {
    result.keeps_order_of(self) and result.keeps_washes_of(self)
  }

  claim result.has_no_new_lot(self)

  at = @lots.find_where(lot => lot.flavor_id == flavor_id) else panic("ordered tubs are planned")
  steps = @steps()
  cleared = List.filled_by(@steps_done, i => @clears_at(steps, i))
  cut = Day { ..@cut_at(at, tubs).without_spare_washes(), cleared }
  proof {
    prove cut.is_cut_from(self, at, tubs)
    cut_keeps_ticked_steps(self, cut, steps)
    cut_keeps_other_tubs(self, cut, at, tubs)
    cut_keeps_order(self, cut, at, tubs)
    cut_keeps_washes(self, cut, at, tubs)
  }

  cut
}

// If this leaves none of the lot, the next one gets its washes.
fn Day.cut_at(self, at: Size, tubs: Size) -> Day {
  require at < @lots.size
    and 0 < tubs <= @lots[at].tubs - @ticked_batches(at) * @setup.tubs_per_batch
  claim schedule.start_alike(@sheet(), result.sheet(), @steps_done)
  claim result.is_cut_from(self, at, tubs)

  var lots = copy @lots, kept_washes = @washes()
  lots[at].tubs -= tubs
  if lots[at].tubs == 0 {
    _ = lots.remove(at)
    passed_on = kept_washes.remove(at)
    kept_washes[at] += passed_on
  }

  prove every i in 0..at {
    schedule.washes_before(lots, kept_washes, i) == @washes_before(i)
  } by {
    prove lots[..i] == @lots[..i]
  }

  prove lots[..at] == @lots[..at]
  proof schedule.same_until_lot(
    at,
    @ticked_batches(at),
    @lots,
    @kept_washes,
    lots,
    kept_washes,
    @setup.tubs_per_batch,
  )
  Day { ..self, lots, is_closed: true, kept_washes }
}

// Unticked washes in a row become one, and any with no batch after them go.
fn Day.without_spare_washes(self) -> Day {
  claim schedule.start_alike(@sheet(), result.sheet(), @steps_done)
  claim every at in 0..@lots.size { (result.washes_before(at) > 0) == (@washes_before(at) > 0) }

  washes = @washes()
  kept_washes: List<Size> = List.filled_by(washes.size, at => {
    min(washes[at], @ticks_after(at, washes) + if at < @lots.size { 1 } else { 0 })
  })

  proof schedule.same_until_washes(
    0,
    @steps_done,
    @lots,
    @kept_washes,
    kept_washes,
    @setup.tubs_per_batch,
  )
  Day { ..self, kept_washes }
}

// The day lined up afresh, to take orders. That may not fit.
pub fn Day.lined_up(self, allergens: [Trace]) -> Day {
  claim line_up.is_best_line(result.lots, allergens)
  claim result.has_same_tubs(self)
  claim every lot in result.lots { @lots.has(lot) }

  Day { ..self, lots: line_up.arrange(@lots, allergens), is_closed: false, kept_washes: [] }
}

// How many more tubs of a flavor would fit. The first brings all the washes that the flavor needs,
// so the rest only need space in its last batch, or the minutes for more batches.
pub fn Day.room_for(self, flavor_id: Str, traces: Traces, allergens: [Trace]) -> Int {
  ordered = @tubs_of(flavor_id)
  with_one_more = @with_lot(Lot { flavor_id, traces, tubs: ordered + 1 }, allergens)
  spare_minutes = @setup.minutes - with_one_more.minutes_used()
  if spare_minutes < 0 { return 0 }
  batches = (ordered + 1).ceil_div(@setup.tubs_per_batch) + spare_minutes / @setup.batch_minutes
  batches * @setup.tubs_per_batch - ordered
}
