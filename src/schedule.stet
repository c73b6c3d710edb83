// Turns a line of flavors into the machine's steps: batches, and the washes between them.
import ../share/trace { Trace, Traces }

part schedule_proofs

// Some tubs of one flavor. That's all of a day's, or else one batch of them.
pub data Lot { flavor_id: Text, traces: Traces, tubs: Size }

pub type Step = batch(Lot) | wash

pub fn Step.churns(self, flavor_id: Str) -> Bool {
  self is :batch(lot) and lot.flavor_id == flavor_id
}

// Whether a batch that leaves `first` would taint one that contains `second`.
pub fn taints(first: [Trace], second: [Trace]) -> Bool {
  claim result == not (every trace in first { second.has(trace) })

  not first.all(trace => second.has(trace))
}

pub fn has_allergen(traces: [Trace], allergens: [Trace]) -> Bool {
  claim result == any trace in traces { allergens.has(trace) }

  traces.any(trace => allergens.has(trace))
}

// How many washes come before `lots[at]`, or after the last lot if `at` is past it. `kept` has a
// count for each of those places, of the washes that stay whether or not they're needed.
pub fn washes_before(lots: [Lot], kept: [Size], at: Size) -> Size {
  is_needed = lots.get(at) is some(next)
    and next.tubs > 0
    and lots[..at].last_where(lot => lot.tubs > 0) is some(last)
    and taints(last.traces, next.traces)
  max(kept.get(at) else 0, if is_needed { 1 } else { 0 })
}

pub fn count_washes(lots: [Lot]) -> Int {
  claim result == washes_between(lots)

  var count = 0
  for i, lot in lots {
    invariant count == washes_between(lots[..i])

    if i > 0 and taints(lots[i - 1].traces, lot.traces) { count += 1 }
  }

  count
}

// The steps that make these lots, in the order that they're given.
pub fn steps(lots: [Lot], tubs_per_batch: Size, kept: [Size] = []) -> List<Step> {
  require tubs_per_batch > 0
  claim result == sheet_for(lots, tubs_per_batch, kept)
  claim is_never_tainted(result)
  claim if kept.is_empty() { has_no_idle_wash(result) }
  claim if kept.is_empty() and lots.all(lot => lot.tubs > 0) {
    result.count(step => step is :wash) == washes_between(lots)
  }

  claim every step in result {
    if step is :batch(batch) { 1 <= batch.tubs <= tubs_per_batch }
  }

  claim every id: Text { tubs_churned(result, id) == tubs_of(lots, id) }
  claim carries_own_traces(result, lots)
  claim every allergens: Traces {
    if runs_allergens_last(lots, allergens) { churns_allergens_last(result, allergens) }
  }

  // The batches are full, but for each lot's last, so there are as few as the tubs allow.
  claim batches_in(result) == lots.flat_map(lot => filled_batches(lot, tubs_per_batch))
  claim result.count(step => step is :batch(_)) == fewest_batches(lots, tubs_per_batch)
  claim result.size == step_count(lots, tubs_per_batch, kept)

  proof { unfold step_count(lots, tubs_per_batch, kept) }
  var made = List<Step>()
  for i, lot in lots {
    invariant made == steps_for_first(i, lots, tubs_per_batch, kept)
    invariant is_never_tainted(made)
    invariant if kept.is_empty() { has_no_idle_wash(made) }
    invariant if kept.is_empty() and lots.all(it => it.tubs > 0) {
      made.count(step => step is :wash) == washes_between(lots[..i])
    }

    invariant ends_as_lots_do(made, lots[..i], kept.is_empty())
    invariant every step in made {
      if step is :batch(batch) { 1 <= batch.tubs <= tubs_per_batch }
    }

    invariant every id: Text { tubs_churned(made, id) == tubs_of(lots[..i], id) }
    invariant carries_own_traces(made, lots[..i])
    invariant every allergens: Traces {
      if runs_allergens_last(lots, allergens) { churns_allergens_last(made, allergens) }
    }

    invariant batches_in(made) == lots[..i].flat_map(it => filled_batches(it, tubs_per_batch))
    invariant made.count(step => step is :batch(_)) == fewest_batches(lots[..i], tubs_per_batch)

    made.append(washes(washes_before(lots, kept, i)))
    made.append(batches(lot, tubs_per_batch))
  }

  made.append(washes(washes_before(lots, kept, lots.size)))
  made
}

fn washes(count: Size) -> List<Step> {
  claim result == washes_in_a_row(count)
  claim result.size == count and every step in result { step is :wash }
  claim batches_in(result).is_empty() and result.count(step => step is :batch(_)) == 0
  claim every id: Text { tubs_churned(result, id) == 0 }

  List.filled(count, Step.wash)
}

// A lot becomes full batches, and then one with what's left over.
fn batches(lot: Lot, tubs_per_batch: Size) -> List<Step> {
  require tubs_per_batch > 0
  claim result == filled_batches(lot, tubs_per_batch).map(batch => Step.batch(batch))
  claim batches_in(result) == filled_batches(lot, tubs_per_batch)
  claim result.count(step => step is :batch(_)) == result.size
  claim result.size == Int(lot.tubs).ceil_div(tubs_per_batch)
  claim every step in result {
    step is :batch(batch)
      and batch.flavor_id == lot.flavor_id
      and batch.traces == lot.traces
      and 1 <= batch.tubs <= tubs_per_batch
  }

  claim every id: Text {
    tubs_churned(result, id) == if id == lot.flavor_id { Int(lot.tubs) } else { 0 }
  }

  var made = List<Step>(), left = lot.tubs
  while left > 0 {
    invariant made == batches_in(made).map(batch => Step.batch(batch))
    invariant batches_in(made) + filled_batches(Lot { ..lot, tubs: left }, tubs_per_batch)
      == filled_batches(lot, tubs_per_batch)
    invariant every id: Text {
      tubs_churned(made, id) == if id == lot.flavor_id { lot.tubs - left } else { 0 }
    }

    tubs = min(left, tubs_per_batch)
    proof first_batch(Lot { ..lot, tubs: left }, tubs, tubs_per_batch)
    made.push(:batch(Lot { ..lot, tubs }))
    left -= tubs
  }

  made
}
