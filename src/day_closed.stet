// Changing the line of a day whose orders have closed. It keeps its order and its washes.
part of day

// Nobody knows what's in the machine once orders have closed, so each change to the line starts
// from this. It has the same sheet, but records the washes and what the ticked ones cleared, which
// then stay whatever becomes of the batches around them.
pub fn Day.with_washes_kept(self) -> Day {
  claim result.has_recorded_washes() and result.has_same_sheet(self)
  claim result.is_closed_with_ticks_of(self) and identical(result.lots, @lots)

  steps = @steps()
  cleared = List.filled_by(@steps_done, i => @clears_at(steps, i))
  Day { ..self, is_closed: true, kept_washes: @washes(), cleared }
}

// How many washes come before each lot, and then how many come after the last.
fn Day.washes(self) -> List<Size> { List.filled_by(@lots.size + 1, at => @washes_before(at)) }

// A closed day with new traces for a flavor. That can add washes, and changes nothing else.
pub fn Day.with_traces(self, flavor_id: Str, traces: Traces) -> Day {
  claim result.keeps_order_of(self) and result.keeps_washes_of(self)

  lots = @lots.map(lot => if lot.flavor_id == flavor_id { Lot { ..lot, traces } } else { lot })
  Day { ..@with_washes_kept(), lots }
}

// ## Canceling tubs

// How many tubs of a flavor are in batches that aren't ticked.
pub fn Day.unticked_tubs(self, flavor_id: Str) -> Int {
  claim if result > 0 { not @is_all_ticked() }

  at = @lots.find_where(lot => lot.flavor_id == flavor_id) else return 0
  proof {
    schedule.first_steps_come_first(at + 1, @lots, @setup.tubs_per_batch, @kept_washes)
    unfold schedule.step_count(@lots, @setup.tubs_per_batch, @kept_washes)
  }

  max(@lots[at].tubs - @ticked_batches(at) * @setup.tubs_per_batch, 0)
}

// This may be more than `lots[at]` has.
fn Day.ticked_batches(self, at: Size) -> Size {
  max(@ticks_after(at, @washes()) - @washes_before(at), 0)
}

// How many ticks are left over by the first `count` lots, and the washes before each of them.
fn Day.ticks_after(self, count: Size, washes: [Size]) -> Int {
  require count <= @lots.size and washes.size == @lots.size + 1
  proved require every at in 0..washes.size { washes[at] == @washes_before(at) }
  claim result == max(
    @steps_done - schedule.steps_for_first(count, @lots, @setup.tubs_per_batch, @kept_washes).size,
    0,
  )

  proof schedule.count_first_steps(count, @lots, @setup.tubs_per_batch, @kept_washes, washes)
  batches = @lots[..count].sum(lot => Int(lot.tubs).ceil_div(@setup.tubs_per_batch))
  max(@steps_done - washes[..count].sum() - batches, 0)
}

// A closed day with `tubs` fewer of a flavor. They come off its last batches.
pub fn Day.cut_by(self, flavor_id: Str, tubs: Size) -> Day {
  require 0 < tubs <= @unticked_tubs(flavor_id)
  claim if result.keeps_ticked_steps_of(self) returns is_kept { is_kept }
  claim if @has_one_lot_per_flavor() {
    result.has_one_lot_per_flavor() and every id: Text {
      result.tubs_of(id) == @tubs_of(id) - if id == flavor_id { tubs } else { 0 }
    }
  }

  claim if @has_one_lot_per_flavor() {
    result.keeps_order_of(self) and result.keeps_washes_of(self)
  }

  claim result.has_no_new_lot(self)
  claim result.is_closed_with_ticks_of(self)

  at = @lots.find_where(lot => lot.flavor_id == flavor_id) else panic("ordered tubs are planned")
  cut = @with_washes_kept().cut_at(at, tubs).without_spare_washes()
  proof {
    prove cut.is_cut_from(self, at, tubs)
    cut_keeps_ticked_steps(self, cut, @steps())
    cut_keeps_other_tubs(self, cut, at, tubs)
    cut_keeps_order(self, cut, at, tubs)
    cut_keeps_washes(self, cut, at, tubs)
  }

  cut
}

// If this leaves none of the lot, the next one gets its washes.
fn Day.cut_at(self, at: Size, tubs: Size) -> Day {
  require at < @lots.size
    and 0 < tubs <= @lots[at].tubs - @ticked_batches(at) * @setup.tubs_per_batch
  proved require @has_recorded_washes()
  claim schedule.start_alike(@sheet(), result.sheet(), @steps_done)
  claim result.is_cut_from(self, at, tubs)
  claim identical(result, Day { ..self, lots: result.lots, kept_washes: result.kept_washes })

  var lots = copy @lots, kept_washes = copy @kept_washes
  lots[at].tubs -= tubs
  if lots[at].tubs == 0 {
    _ = lots.remove(at)
    passed_on = kept_washes.remove(at)
    kept_washes[at] += passed_on
  }

  prove every i in 0..at {
    schedule.washes_before(lots, kept_washes, i) == @washes_before(i)
  } by {
    prove lots[..i] == @lots[..i]
  }

  prove lots[..at] == @lots[..at]
  proof schedule.same_until_lot(
    at,
    @ticked_batches(at),
    @lots,
    @kept_washes,
    lots,
    kept_washes,
    @setup.tubs_per_batch,
  )
  Day { ..self, lots, kept_washes }
}

// Unticked washes in a row become one, and any with no batch after them go.
fn Day.without_spare_washes(self) -> Day {
  claim schedule.start_alike(@sheet(), result.sheet(), @steps_done)
  claim every at in 0..@lots.size { (result.washes_before(at) > 0) == (@washes_before(at) > 0) }
  claim identical(result, Day { ..self, kept_washes: result.kept_washes })

  washes = @washes()
  kept_washes: List<Size> = List.filled_by(washes.size, at => {
    min(washes[at], @ticks_after(at, washes) + if at < @lots.size { 1 } else { 0 })
  })

  proof schedule.same_until_washes(
    0,
    @steps_done,
    @lots,
    @kept_washes,
    kept_washes,
    @setup.tubs_per_batch,
  )
  Day { ..self, kept_washes }
}
