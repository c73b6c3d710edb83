// When two lines begin with the same steps, which shows that a cancellation leaves the ticked ones
// alone. None of this runs.
part of schedule

pub spec fn start_alike(one: [Step], other: [Step], count: Int) -> Bool {
  every i in 0..count { one.get(i) == other.get(i) }
}

// `counts` has the number of washes at each place in the line.
pub proof fn count_first_steps(
  count: Size,
  lots: [Lot],
  tubs_per_batch: Size,
  kept: [Size],
  counts: [Size],
) {
  require tubs_per_batch > 0 and count <= lots.size and counts.size == lots.size + 1
  require every at in 0..counts.size { counts[at] == washes_before(lots, kept, at) }
  claim steps_for_first(count, lots, tubs_per_batch, kept).size
    == counts[..count].sum() + fewest_batches(lots[..count], tubs_per_batch)

  if count > 0 {
    count_first_steps(count - 1, lots, tubs_per_batch, kept, counts)
  }
}

pub proof fn first_steps_come_first(count: Size, lots: [Lot], tubs_per_batch: Size, kept: [Size]) {
  require tubs_per_batch > 0 and count <= lots.size
  decreases lots.size - count
  claim (
    steps_for_first(count, lots, tubs_per_batch, kept)
      + washes_in_a_row(washes_before(lots, kept, count))
  ).is_prefix_of(sheet_for(lots, tubs_per_batch, kept))

  if count < lots.size {
    first_steps_come_first(count + 1, lots, tubs_per_batch, kept)
  }
}

proof fn same_first_steps(
  count: Size,
  lots: [Lot],
  kept: [Size],
  other: [Lot],
  other_kept: [Size],
  tubs_per_batch: Size,
) {
  require tubs_per_batch > 0 and count <= lots.size and count <= other.size
  require every at in 0..count {
    lots[at] == other[at] and washes_before(lots, kept, at) == washes_before(other, other_kept, at)
  }

  claim steps_for_first(count, lots, tubs_per_batch, kept)
    == steps_for_first(count, other, tubs_per_batch, other_kept)

  if count > 0 {
    same_first_steps(count - 1, lots, kept, other, other_kept, tubs_per_batch)
  }
}

// Two lines are the same up to `lots[at]`, and for the first `full` batches of that.
pub proof fn same_until_lot(
  at: Size,
  full: Size,
  lots: [Lot],
  kept: [Size],
  other: [Lot],
  other_kept: [Size],
  tubs_per_batch: Size,
) {
  require tubs_per_batch > 0 and at < lots.size and at <= other.size
  require every i in 0..at {
    lots[i] == other[i] and washes_before(lots, kept, i) == washes_before(other, other_kept, i)
  }

  require washes_before(lots, kept, at) <= washes_before(other, other_kept, at)
  require full == 0
    or (at < other.size
      and washes_before(lots, kept, at) == washes_before(other, other_kept, at)
      and other[at] == Lot { ..lots[at], tubs: other[at].tubs }
      and full * tubs_per_batch <= other[at].tubs <= lots[at].tubs)
  claim start_alike(
    sheet_for(lots, tubs_per_batch, kept),
    sheet_for(other, tubs_per_batch, other_kept),
    steps_for_first(at, lots, tubs_per_batch, kept).size + washes_before(lots, kept, at) + full,
  )

  same_first_steps(at, lots, kept, other, other_kept, tubs_per_batch)
  first_steps_come_first(at, lots, tubs_per_batch, kept)
  first_steps_come_first(at, other, tubs_per_batch, other_kept)
  if full > 0 {
    first_steps_come_first(at + 1, lots, tubs_per_batch, kept)
    first_steps_come_first(at + 1, other, tubs_per_batch, other_kept)
    prove full <= other[at].tubs / tubs_per_batch and full <= lots[at].tubs / tubs_per_batch
    prove every i in 0..full {
      filled_batches(lots[at], tubs_per_batch)[i] == filled_batches(other[at], tubs_per_batch)[i]
    }
  }
}

// Wherever the two lines have different washes, that's after the first `ticks` steps.
pub spec fn washes_differ_after(
  ticks: Size,
  lots: [Lot],
  kept: [Size],
  other_kept: [Size],
  tubs_per_batch: Size,
) -> Bool {
  require tubs_per_batch > 0

  every at in 0..=lots.size {
    washes_before(lots, kept, at) == washes_before(lots, other_kept, at)
      or ticks
        <= steps_for_first(at, lots, tubs_per_batch, kept).size
          + min(washes_before(lots, kept, at), washes_before(lots, other_kept, at))
  }
}

// This looks from `at` for the first place where they differ.
pub proof fn same_until_washes(
  at: Size,
  ticks: Size,
  lots: [Lot],
  kept: [Size],
  other_kept: [Size],
  tubs_per_batch: Size,
) {
  require tubs_per_batch > 0 and at <= lots.size
  require washes_differ_after(ticks, lots, kept, other_kept, tubs_per_batch)
  require steps_for_first(at, lots, tubs_per_batch, kept)
    == steps_for_first(at, lots, tubs_per_batch, other_kept)
  decreases lots.size - at
  claim start_alike(
    sheet_for(lots, tubs_per_batch, kept),
    sheet_for(lots, tubs_per_batch, other_kept),
    ticks,
  )

  if washes_before(lots, kept, at) != washes_before(lots, other_kept, at) {
    first_steps_come_first(at, lots, tubs_per_batch, kept)
    first_steps_come_first(at, lots, tubs_per_batch, other_kept)
  } else if at < lots.size {
    same_until_washes(at + 1, ticks, lots, kept, other_kept, tubs_per_batch)
  }
}
