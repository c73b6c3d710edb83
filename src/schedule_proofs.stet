// What the claims about steps mean, and the lemmas that prove them. None of this runs.
part of schedule

// If one batch comes straight after another, it contains every trace that the other left.
pub spec fn is_never_tainted(sheet: [Step]) -> Bool {
  every i in 1..sheet.size {
    if sheet[i - 1] is :batch(first) and sheet[i] is :batch(second) {
      every trace in first.traces { second.traces.has(trace) }
    }
  }
}

// Each wash is between two batches, of which the first left a trace that the second lacks.
pub spec fn has_no_idle_wash(sheet: [Step]) -> Bool {
  every i in 0..sheet.size {
    if sheet[i] is :wash {
      0 < i < sheet.size - 1
        and sheet[i - 1] is :batch(first)
        and sheet[i + 1] is :batch(second)
        and (any trace in first.traces { not second.traces.has(trace) })
    }
  }
}

// How many of these lots lack a trace of the one before.
pub spec fn washes_between(lots: [Lot]) -> Int {
  claim result >= 0

  if lots.size < 2 { return 0 }
  washes_between(lots[..lots.size - 1])
    + Int(taints(lots[lots.size - 2].traces, lots[lots.size - 1].traces))
}

// The step before `position` is a batch that leaves the trace, and the next batch lacks it.
pub spec fn would_taint(trace: Trace, steps: [Step], position: Int) -> Bool {
  steps.get(position - 1) is some(:batch(first))
    and steps[position..].first_where(step => step is :batch(_)) is some(:batch(second))
    and first.traces.has(trace)
    and not second.traces.has(trace)
}

// The washes go by the batches' traces, so they're only right if these are.
pub spec fn carries_own_traces(sheet: [Step], lots: [Lot]) -> Bool {
  every step in sheet {
    if step is :batch(batch) { is_from(batch, lots) }
  }
}

spec fn is_from(batch: Lot, lots: [Lot]) -> Bool {
  any lot in lots {
    lot.flavor_id == batch.flavor_id and lot.traces == batch.traces
  }
}

pub spec fn runs_allergens_last(line: [Lot], allergens: [Trace]) -> Bool {
  every j in 0..line.size {
    every i in 0..j {
      if has_allergen(line[i].traces, allergens) { has_allergen(line[j].traces, allergens) }
    }
  }
}

pub spec fn churns_allergens_last(sheet: [Step], allergens: [Trace]) -> Bool {
  every j in 0..sheet.size {
    every i in 0..j {
      if sheet[i] is :batch(earlier) and sheet[j] is :batch(later) {
        if has_allergen(earlier.traces, allergens) { has_allergen(later.traces, allergens) }
      }
    }
  }
}

pub spec fn batches_in(sheet: [Step]) -> [Lot] {
  sheet.flat_map(step => if step is :batch(batch) { [batch] } else { [] })
}

pub spec fn filled_batches(lot: Lot, tubs_per_batch: Size) -> [Lot] {
  require tubs_per_batch > 0
  claim result.size == Int(lot.tubs).ceil_div(tubs_per_batch)

  full = range_list(0, lot.tubs / tubs_per_batch).map(_ => Lot { ..lot, tubs: tubs_per_batch })
  left_over = lot.tubs % tubs_per_batch
  if left_over == 0 { full } else { full + [Lot { ..lot, tubs: left_over }] }
}

pub spec fn fewest_batches(lots: [Lot], tubs_per_batch: Size) -> Int {
  require tubs_per_batch > 0

  lots.sum(lot => Int(lot.tubs).ceil_div(tubs_per_batch))
}

// Each lot has its washes and then its batches, and any washes that are left come last.
pub spec fn sheet_for(lots: [Lot], tubs_per_batch: Size, kept: [Size]) -> [Step] {
  require tubs_per_batch > 0

  steps_for_first(lots.size, lots, tubs_per_batch, kept)
    + washes_in_a_row(washes_before(lots, kept, lots.size))
}

pub spec fn steps_for_first(
  count: Size,
  lots: [Lot],
  tubs_per_batch: Size,
  kept: [Size],
) -> [Step] {
  require tubs_per_batch > 0 and count <= lots.size

  if count == 0 { return [] }
  steps_for_first(count - 1, lots, tubs_per_batch, kept)
    + washes_in_a_row(washes_before(lots, kept, count - 1))
    + filled_batches(lots[count - 1], tubs_per_batch).map(batch => Step.batch(batch))
}

pub spec fn washes_in_a_row(count: Size) -> [Step] { range_list(0, count).map(_ => Step.wash) }

// The store's proofs only need to know that this is the same for the same line.
pub spec fn step_count(lots: [Lot], tubs_per_batch: Size, kept: [Size]) -> Int {
  opaque

  require tubs_per_batch > 0

  sheet_for(lots, tubs_per_batch, kept).size
}

// If the sheet ends with a batch, that's of the last lot that has any. With no kept washes, it
// does.
spec fn ends_as_lots_do(sheet: [Step], lots: [Lot], has_none_kept: Bool) -> Bool {
  last = lots.last_where(lot => lot.tubs > 0)
  if sheet.last() is some(:batch(batch)) {
    last is some(lot) and lot.traces == batch.traces
  } else {
    not has_none_kept or last is none
  }
}

spec fn tubs_of(lots: [Lot], id: Str) -> Int {
  lots.sum(lot => if lot.flavor_id == id { Int(lot.tubs) } else { 0 })
}

spec fn tubs_churned(sheet: [Step], id: Str) -> Int {
  sheet.sum(step => if step is :batch(lot) and lot.flavor_id == id { Int(lot.tubs) } else { 0 })
}

// This is the harm that the washes are for. A trace stays in the machine until it's washed out, so
// however many batches ago it was left, it mustn't reach a flavor that doesn't have it.
pub proof fn no_trace_strays(sheet: [Step], from: Int, to: Int, trace: Trace) {
  require is_never_tainted(sheet) and 0 <= from <= to < sheet.size
  require sheet[from] is :batch(source) and source.traces.has(trace)
  require every i in from..=to { sheet[i] is not :wash }
  claim sheet[to] is :batch(later) and later.traces.has(trace)

  if from < to { no_trace_strays(sheet, from, to - 1, trace) }
}

// A lot's batches are its first one, and then the batches of what that leaves.
proof fn first_batch(lot: Lot, tubs: Size, tubs_per_batch: Size) {
  require 0 < tubs and tubs == min(lot.tubs, tubs_per_batch)
  claim filled_batches(lot, tubs_per_batch)
    == [Lot { ..lot, tubs }] + filled_batches(Lot { ..lot, tubs: lot.tubs - tubs }, tubs_per_batch)
}

// ## When two lines begin with the same steps

// These show that a cancellation leaves the ticked steps alone.
pub spec fn start_alike(one: [Step], other: [Step], count: Int) -> Bool {
  every i in 0..count { one.get(i) == other.get(i) }
}

// `counts` has the number of washes at each place in the line.
pub proof fn count_first_steps(
  count: Size,
  lots: [Lot],
  tubs_per_batch: Size,
  kept: [Size],
  counts: [Size],
) {
  require tubs_per_batch > 0 and count <= lots.size and counts.size == lots.size + 1
  require every at in 0..counts.size { counts[at] == washes_before(lots, kept, at) }
  claim steps_for_first(count, lots, tubs_per_batch, kept).size
    == counts[..count].sum() + fewest_batches(lots[..count], tubs_per_batch)

  if count > 0 {
    count_first_steps(count - 1, lots, tubs_per_batch, kept, counts)
  }
}

pub proof fn first_steps_come_first(count: Size, lots: [Lot], tubs_per_batch: Size, kept: [Size]) {
  require tubs_per_batch > 0 and count <= lots.size
  decreases lots.size - count
  claim (
    steps_for_first(count, lots, tubs_per_batch, kept)
      + washes_in_a_row(washes_before(lots, kept, count))
  ).is_prefix_of(sheet_for(lots, tubs_per_batch, kept))

  if count < lots.size {
    first_steps_come_first(count + 1, lots, tubs_per_batch, kept)
  }
}

proof fn same_first_steps(
  count: Size,
  lots: [Lot],
  kept: [Size],
  other: [Lot],
  other_kept: [Size],
  tubs_per_batch: Size,
) {
  require tubs_per_batch > 0 and count <= lots.size and count <= other.size
  require every at in 0..count {
    lots[at] == other[at] and washes_before(lots, kept, at) == washes_before(other, other_kept, at)
  }

  claim steps_for_first(count, lots, tubs_per_batch, kept)
    == steps_for_first(count, other, tubs_per_batch, other_kept)

  if count > 0 {
    same_first_steps(count - 1, lots, kept, other, other_kept, tubs_per_batch)
  }
}

// Two lines are the same up to `lots[at]`, and for the first `full` batches of that.
pub proof fn same_until_lot(
  at: Size,
  full: Size,
  lots: [Lot],
  kept: [Size],
  other: [Lot],
  other_kept: [Size],
  tubs_per_batch: Size,
) {
  require tubs_per_batch > 0 and at < lots.size and at <= other.size
  require every i in 0..at {
    lots[i] == other[i] and washes_before(lots, kept, i) == washes_before(other, other_kept, i)
  }

  require washes_before(lots, kept, at) <= washes_before(other, other_kept, at)
  require full == 0
    or (at < other.size
      and washes_before(lots, kept, at) == washes_before(other, other_kept, at)
      and other[at] == Lot { ..lots[at], tubs: other[at].tubs }
      and full * tubs_per_batch <= other[at].tubs <= lots[at].tubs)
  claim start_alike(
    sheet_for(lots, tubs_per_batch, kept),
    sheet_for(other, tubs_per_batch, other_kept),
    steps_for_first(at, lots, tubs_per_batch, kept).size + washes_before(lots, kept, at) + full,
  )

  same_first_steps(at, lots, kept, other, other_kept, tubs_per_batch)
  first_steps_come_first(at, lots, tubs_per_batch, kept)
  first_steps_come_first(at, other, tubs_per_batch, other_kept)
  if full > 0 {
    first_steps_come_first(at + 1, lots, tubs_per_batch, kept)
    first_steps_come_first(at + 1, other, tubs_per_batch, other_kept)
    prove full <= other[at].tubs / tubs_per_batch and full <= lots[at].tubs / tubs_per_batch
    prove every i in 0..full {
      filled_batches(lots[at], tubs_per_batch)[i] == filled_batches(other[at], tubs_per_batch)[i]
    }
  }
}

// Wherever the two lines have different washes, that's after the first `ticks` steps.
pub spec fn washes_differ_after(
  ticks: Size,
  lots: [Lot],
  kept: [Size],
  other_kept: [Size],
  tubs_per_batch: Size,
) -> Bool {
  require tubs_per_batch > 0

  every at in 0..=lots.size {
    washes_before(lots, kept, at) == washes_before(lots, other_kept, at)
      or ticks
        <= steps_for_first(at, lots, tubs_per_batch, kept).size
          + min(washes_before(lots, kept, at), washes_before(lots, other_kept, at))
  }
}

// This looks from `at` for the first place where they differ.
pub proof fn same_until_washes(
  at: Size,
  ticks: Size,
  lots: [Lot],
  kept: [Size],
  other_kept: [Size],
  tubs_per_batch: Size,
) {
  require tubs_per_batch > 0 and at <= lots.size
  require washes_differ_after(ticks, lots, kept, other_kept, tubs_per_batch)
  require steps_for_first(at, lots, tubs_per_batch, kept)
    == steps_for_first(at, lots, tubs_per_batch, other_kept)
  decreases lots.size - at
  claim start_alike(
    sheet_for(lots, tubs_per_batch, kept),
    sheet_for(lots, tubs_per_batch, other_kept),
    ticks,
  )

  if washes_before(lots, kept, at) != washes_before(lots, other_kept, at) {
    first_steps_come_first(at, lots, tubs_per_batch, kept)
    first_steps_come_first(at, lots, tubs_per_batch, other_kept)
  } else if at < lots.size {
    same_until_washes(at + 1, ticks, lots, kept, other_kept, tubs_per_batch)
  }
}

// ## When two lines have as many steps

// These show that respelling leaves a finished day finished.
pub spec fn taints_no_more(lots: [Lot], earlier: [Lot]) -> Bool {
  lots.size == earlier.size and every j in 0..lots.size {
    every i in 0..j {
      taints(earlier[i].traces, earlier[j].traces) or not taints(lots[i].traces, lots[j].traces)
    }
  }
}

pub proof fn same_step_count(
  lots: [Lot],
  kept: [Size],
  other: [Lot],
  other_kept: [Size],
  tubs_per_batch: Size,
) {
  require tubs_per_batch > 0 and lots.size == other.size
  require every i in 0..lots.size { lots[i].tubs == other[i].tubs }
  require every at in 0..=lots.size {
    washes_before(lots, kept, at) == washes_before(other, other_kept, at)
  }

  claim step_count(lots, tubs_per_batch, kept) == step_count(other, tubs_per_batch, other_kept)

  unfold step_count(lots, tubs_per_batch, kept)
  unfold step_count(other, tubs_per_batch, other_kept)
  as_many_first_steps(lots.size, lots, kept, other, other_kept, tubs_per_batch)
}

proof fn as_many_first_steps(
  count: Size,
  lots: [Lot],
  kept: [Size],
  other: [Lot],
  other_kept: [Size],
  tubs_per_batch: Size,
) {
  require tubs_per_batch > 0 and count <= lots.size and count <= other.size
  require every at in 0..count {
    lots[at].tubs == other[at].tubs
      and washes_before(lots, kept, at) == washes_before(other, other_kept, at)
  }

  claim steps_for_first(count, lots, tubs_per_batch, kept).size
    == steps_for_first(count, other, tubs_per_batch, other_kept).size

  if count > 0 {
    as_many_first_steps(count - 1, lots, kept, other, other_kept, tubs_per_batch)
  }
}
