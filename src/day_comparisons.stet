// What a day keeps of its earlier self. rules.stet asks these about each change.
part of day

// Whether this runs the flavors of `earlier`, or some of them, in the same order.
pub fn Day.keeps_order_of(self, earlier: Day) -> Bool {
  line = @lots.map(lot => lot.flavor_id)
  line == earlier.lots.map(lot => lot.flavor_id).filter(id => line.has(id))
}

// Whether each wash of `earlier` still comes before the first flavor that's left of those after it.
pub fn Day.keeps_washes_of(self, earlier: Day) -> Bool {
  every at in 0..earlier.lots.size { @keeps_wash(earlier, at) }
}

fn Day.keeps_wash(self, earlier: Day, at: Size) -> Bool {
  if earlier.washes_before(at) == 0 { return true }
  next = earlier.lots[at..].first_where(lot => @has_flavor(lot.flavor_id)) else return true
  any i in 0..@lots.size {
    @lots[i].flavor_id == next.flavor_id and @washes_before(i) > 0
  }
}

// Whether each step that's ticked on both days is the same, and takes the same time.
pub fn Day.keeps_ticked_steps_of(self, earlier: Day) -> Bool {
  ticks = min(@steps_done, earlier.steps_done)
  (steps, had) = (@steps(), earlier.steps())
  @setup == earlier.setup and every i in 0..ticks {
    steps.get(i) == had.get(i) and @clears_at(steps, i) == earlier.clears_at(had, i)
  }
}

// ## Across a respelling

// Whether it has the same hours and ticks, and the same batches and washes if orders have closed.
pub fn Day.keeps_work_of(self, earlier: Day, now: Moment) -> Bool {
  (@setup, @starts) == (earlier.setup, earlier.starts)
    and (@steps_done, @has_had_tick) == (earlier.steps_done, earlier.has_had_tick)
    and @takes_orders(now) == earlier.takes_orders(now)
    and (@takes_orders(now) or @outline() == earlier.outline())
}

// Each batch's flavor and tubs, and none for each wash.
fn Day.outline(self) -> List<(Text, Size)?> {
  @steps().map(step => if step is :batch(lot) { some((lot.flavor_id, lot.tubs)) } else { none })
}

// Whether each lot has the traces that it had, and each ticked wash clears the same, but for
// spelling.
pub fn Day.keeps_traces_of(self, earlier: Day) -> Bool {
  lots_keep_traces = @lots.all(lot => {
    earlier.lots.any(was => was.flavor_id == lot.flavor_id and spells_same(lot.traces, was.traces))
  })

  (steps, had) = (@steps(), earlier.steps())
  lots_keep_traces
    and every i in 0..@steps_done { spells_same(@clears_at(steps, i), earlier.clears_at(had, i)) }
}

fn spells_same(traces: [Trace], earlier: [Trace]) -> Bool {
  traces == earlier or traces == respelled_traces(earlier)
}
