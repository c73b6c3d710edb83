// Turns a line of flavors into the machine's steps: batches, and the washes between them.
import ../share/trace { Trace, Traces }

part schedule_proofs

// Some tubs of one flavor. That's all of a day's, or else one batch of them.
pub data Lot { flavor_id: Text, traces: Traces, tubs: Size }

pub type Step = batch(Lot) | wash

pub fn Step.churns(self, flavor_id: Str) -> Bool {
  self is :batch(lot) and lot.flavor_id == flavor_id
}

// Whether a batch that leaves `first` would taint one that contains `second`.
pub fn taints(first: [Trace], second: [Trace]) -> Bool {
  claim result == not (every trace in first { second.has(trace) })

  not first.all(trace => second.has(trace))
}

pub fn has_allergen(traces: [Trace], allergens: [Trace]) -> Bool {
  claim result == any trace in traces { allergens.has(trace) }

  traces.any(trace => allergens.has(trace))
}

// How many washes come before `lots[at]`, or after the last lot if `at` is past it. `kept` has a
// count for each of those places, of the washes that stay whether or not they're needed.
pub fn washes_before(lots: [Lot], kept: [Size], at: Size) -> Size {
  is_needed = lots.get(at) is some(next)
    and next.tubs > 0
    and lots[..at].last_where(lot => lot.tubs > 0) is some(last)
    and taints(last.traces, next.traces)
  max(kept.get(at) else 0, if is_needed { 1 } else { 0 })
}

pub fn count_washes(lots: [Lot]) -> Int {
  claim result == washes_between(lots)

  var count = 0
  for i, lot in lots {
    invariant count == washes_between(lots[..i])

    if i > 0 and taints(lots[i - 1].traces, lot.traces) { count += 1 }
  }

  count
}

// The steps that make these lots, in the order that they're given.
pub fn steps(lots: [Lot], tubs_per_batch: Size, kept: [Size] = []) -> List<Step> {
  require tubs_per_batch > 0
  claim result == sheet_for(lots, tubs_per_batch, kept)
  claim is_never_tainted(result)
  claim if kept.is_empty() { has_no_idle_wash(result) }
  claim if kept.is_empty() and lots.all(lot => lot.tubs > 0) {
    result.count(step => step is :wash) == washes_between(lots)
  }

  claim every step in result {
    if step is :batch(batch) { 1 <= batch.tubs <= tubs_per_batch }
  }

  claim every id: Text { tubs_churned(result, id) == tubs_of(lots, id) }
  claim carries_own_traces(result, lots)
  claim every allergens: Traces {
    if runs_allergens_last(lots, allergens) { churns_allergens_last(result, allergens) }
  }

  // The batches are full, but for each lot's last, so there are as few as the tubs allow.
  claim batches_in(result) == lots.flat_map(lot => filled_batches(lot, tubs_per_batch))
  claim result.count(step => step is :batch(_)) == fewest_batches(lots, tubs_per_batch)
  claim result.size == step_count(lots, tubs_per_batch, kept)

  proof { unfold step_count(lots, tubs_per_batch, kept) }
  var made = List<Step>()
  for i, lot in lots {
    invariant made == steps_for_first(i, lots, tubs_per_batch, kept)
    invariant is_never_tainted(made)
    invariant if kept.is_empty() { has_no_idle_wash(made) }
    invariant if kept.is_empty() and lots.all(it => it.tubs > 0) {
      made.count(step => step is :wash) == washes_between(lots[..i])
    }

    invariant ends_as_lots_do(made, lots[..i], kept.is_empty())
    invariant every step in made {
      if step is :batch(batch) { 1 <= batch.tubs <= tubs_per_batch }
    }

    invariant every id: Text { tubs_churned(made, id) == tubs_of(lots[..i], id) }
    invariant carries_own_traces(made, lots[..i])
    invariant every allergens: Traces {
      if runs_allergens_last(lots, allergens) { churns_allergens_last(made, allergens) }
    }

    invariant batches_in(made) == lots[..i].flat_map(it => filled_batches(it, tubs_per_batch))
    invariant made.count(step => step is :batch(_)) == fewest_batches(lots[..i], tubs_per_batch)

    made.append(washes(washes_before(lots, kept, i)))
    made.append(batches(lot, tubs_per_batch))
  }

  made.append(washes(washes_before(lots, kept, lots.size)))
  made
}

fn washes(count: Size) -> List<Step> {
  claim result == washes_in_a_row(count)
  claim result.size == count and every step in result { step is :wash }
  claim batches_in(result).is_empty() and result.count(step => step is :batch(_)) == 0
  claim every id: Text { tubs_churned(result, id) == 0 }

  List.filled(count, Step.wash)
}

// A lot becomes full batches, and then one with what's left over.
fn batches(lot: Lot, tubs_per_batch: Size) -> List<Step> {
  require tubs_per_batch > 0
  claim result == filled_batches(lot, tubs_per_batch).map(batch => Step.batch(batch))
  claim batches_in(result) == filled_batches(lot, tubs_per_batch)
  claim result.count(step => step is :batch(_)) == result.size
  claim result.size == Int(lot.tubs).ceil_div(tubs_per_batch)
  claim every step in result {
    step is :batch(batch)
      and batch.flavor_id == lot.flavor_id
      and batch.traces == lot.traces
      and 1 <= batch.tubs <= tubs_per_batch
  }

  claim every id: Text {
    tubs_churned(result, id) == if id == lot.flavor_id { Int(lot.tubs) } else { 0 }
  }

  var made = List<Step>(), left = lot.tubs
  while left > 0 {
    invariant made == batches_in(made).map(batch => Step.batch(batch))
    invariant batches_in(made) + filled_batches(Lot { ..lot, tubs: left }, tubs_per_batch)
      == filled_batches(lot, tubs_per_batch)
    invariant every id: Text {
      tubs_churned(made, id) == if id == lot.flavor_id { lot.tubs - left } else { 0 }
    }

    tubs = min(left, tubs_per_batch)
    proof first_batch(Lot { ..lot, tubs: left }, tubs, tubs_per_batch)
    made.push(:batch(Lot { ..lot, tubs }))
    left -= tubs
  }

  made
}

// ## What the claims mean

// If one batch comes straight after another, it contains every trace that the other left.
pub spec fn is_never_tainted(sheet: [Step]) -> Bool {
  every i in 1..sheet.size {
    if sheet[i - 1] is :batch(first) and sheet[i] is :batch(second) {
      every trace in first.traces { second.traces.has(trace) }
    }
  }
}

// Each wash is between two batches, of which the first left a trace that the second lacks.
pub spec fn has_no_idle_wash(sheet: [Step]) -> Bool {
  every i in 0..sheet.size {
    if sheet[i] is :wash {
      0 < i < sheet.size - 1
        and sheet[i - 1] is :batch(first)
        and sheet[i + 1] is :batch(second)
        and (any trace in first.traces { not second.traces.has(trace) })
    }
  }
}

// How many of these lots lack a trace of the one before.
pub spec fn washes_between(lots: [Lot]) -> Int {
  claim result >= 0

  if lots.size < 2 { return 0 }
  washes_between(lots[..lots.size - 1])
    + Int(taints(lots[lots.size - 2].traces, lots[lots.size - 1].traces))
}

// The step before `position` is a batch that leaves the trace, and the next batch lacks it.
pub spec fn would_taint(trace: Trace, steps: [Step], position: Int) -> Bool {
  steps.get(position - 1) is some(:batch(first))
    and steps[position..].first_where(step => step is :batch(_)) is some(:batch(second))
    and first.traces.has(trace)
    and not second.traces.has(trace)
}

// The washes go by the batches' traces, so they're only right if these are.
pub spec fn carries_own_traces(sheet: [Step], lots: [Lot]) -> Bool {
  every step in sheet {
    if step is :batch(batch) { is_from(batch, lots) }
  }
}

spec fn is_from(batch: Lot, lots: [Lot]) -> Bool {
  any lot in lots {
    lot.flavor_id == batch.flavor_id and lot.traces == batch.traces
  }
}

pub spec fn runs_allergens_last(line: [Lot], allergens: [Trace]) -> Bool {
  every j in 0..line.size {
    every i in 0..j {
      if has_allergen(line[i].traces, allergens) { has_allergen(line[j].traces, allergens) }
    }
  }
}

pub spec fn churns_allergens_last(sheet: [Step], allergens: [Trace]) -> Bool {
  every j in 0..sheet.size {
    every i in 0..j {
      if sheet[i] is :batch(earlier) and sheet[j] is :batch(later) {
        if has_allergen(earlier.traces, allergens) { has_allergen(later.traces, allergens) }
      }
    }
  }
}

pub spec fn batches_in(sheet: [Step]) -> [Lot] {
  sheet.flat_map(step => if step is :batch(batch) { [batch] } else { [] })
}

pub spec fn filled_batches(lot: Lot, tubs_per_batch: Size) -> [Lot] {
  require tubs_per_batch > 0
  claim result.size == Int(lot.tubs).ceil_div(tubs_per_batch)

  full = range_list(0, lot.tubs / tubs_per_batch).map(_ => Lot { ..lot, tubs: tubs_per_batch })
  left_over = lot.tubs % tubs_per_batch
  if left_over == 0 { full } else { full + [Lot { ..lot, tubs: left_over }] }
}

pub spec fn fewest_batches(lots: [Lot], tubs_per_batch: Size) -> Int {
  require tubs_per_batch > 0

  lots.sum(lot => Int(lot.tubs).ceil_div(tubs_per_batch))
}

// Each lot has its washes and then its batches, and any washes that are left come last.
pub spec fn sheet_for(lots: [Lot], tubs_per_batch: Size, kept: [Size]) -> [Step] {
  require tubs_per_batch > 0

  steps_for_first(lots.size, lots, tubs_per_batch, kept)
    + washes_in_a_row(washes_before(lots, kept, lots.size))
}

pub spec fn steps_for_first(
  count: Size,
  lots: [Lot],
  tubs_per_batch: Size,
  kept: [Size],
) -> [Step] {
  require tubs_per_batch > 0 and count <= lots.size

  if count == 0 { return [] }
  steps_for_first(count - 1, lots, tubs_per_batch, kept)
    + washes_in_a_row(washes_before(lots, kept, count - 1))
    + filled_batches(lots[count - 1], tubs_per_batch).map(batch => Step.batch(batch))
}

pub spec fn washes_in_a_row(count: Size) -> [Step] { range_list(0, count).map(_ => Step.wash) }

// The store's proofs only need to know that this is the same for the same line.
pub spec fn step_count(lots: [Lot], tubs_per_batch: Size, kept: [Size]) -> Int {
  opaque

  require tubs_per_batch > 0

  sheet_for(lots, tubs_per_batch, kept).size
}

// If the sheet ends with a batch, that's of the last lot that has any. With no kept washes, it
// does.
spec fn ends_as_lots_do(sheet: [Step], lots: [Lot], has_none_kept: Bool) -> Bool {
  last = lots.last_where(lot => lot.tubs > 0)
  if sheet.last() is some(:batch(batch)) {
    last is some(lot) and lot.traces == batch.traces
  } else {
    not has_none_kept or last is none
  }
}

spec fn tubs_of(lots: [Lot], id: Str) -> Int {
  lots.sum(lot => if lot.flavor_id == id { Int(lot.tubs) } else { 0 })
}

spec fn tubs_churned(sheet: [Step], id: Str) -> Int {
  sheet.sum(step => if step is :batch(lot) and lot.flavor_id == id { Int(lot.tubs) } else { 0 })
}

// This is the harm that the washes are for. A trace stays in the machine until it's washed out, so
// however many batches ago it was left, it mustn't reach a flavor that doesn't have it.
pub proof fn no_trace_strays(sheet: [Step], from: Int, to: Int, trace: Trace) {
  require is_never_tainted(sheet) and 0 <= from <= to < sheet.size
  require sheet[from] is :batch(source) and source.traces.has(trace)
  require every i in from..=to { sheet[i] is not :wash }
  claim sheet[to] is :batch(later) and later.traces.has(trace)

  if from < to { no_trace_strays(sheet, from, to - 1, trace) }
}

// A lot's batches are its first one, and then the batches of what that leaves.
proof fn first_batch(lot: Lot, tubs: Size, tubs_per_batch: Size) {
  require 0 < tubs and tubs == min(lot.tubs, tubs_per_batch)
  claim filled_batches(lot, tubs_per_batch)
    == [Lot { ..lot, tubs }] + filled_batches(Lot { ..lot, tubs: lot.tubs - tubs }, tubs_per_batch)
}
