// Turns a line of flavors into the machine's steps: batches, and the washes between them.
import ../share/recipe { Trace, Traces }

// Some tubs of one flavor. That's all of a day's, or else one batch of them.
pub data Lot { flavor_id: Text, traces: Traces, tubs: Size }

pub type Step = batch(Lot) | wash

pub fn Step.churns(self, flavor_id: Str) -> Bool {
  self is :batch(lot) and lot.flavor_id == flavor_id
}

// Whether a batch that leaves `first` would taint one that contains `second`.
pub fn taints(first: [Trace], second: [Trace]) -> Bool {
  claim result == not (every trace in first { second.has(trace) })

  not first.all(trace => second.has(trace))
}

// The steps that make these lots, in the order that they're given.
pub fn steps(lots: [Lot], tubs_per_batch: Size) -> List<Step> {
  require tubs_per_batch > 0
  claim is_never_tainted(result) and has_no_idle_wash(result)
  claim every step in result {
    if step is :batch(batch) { 1 <= batch.tubs <= tubs_per_batch }
  }

  claim every id: Text { tubs_churned(result, id) == tubs_of(lots, id) }

  with_washes(batches(lots, tubs_per_batch))
}

// Each lot becomes full batches, and then one with what's left over.
fn batches(lots: [Lot], tubs_per_batch: Size) -> List<Lot> {
  require tubs_per_batch > 0
  claim every batch in result { 1 <= batch.tubs <= tubs_per_batch }
  claim every id: Text { tubs_of(result, id) == tubs_of(lots, id) }

  var made = List<Lot>()
  for i, lot in lots {
    invariant every id: Text { tubs_of(made, id) == tubs_of(lots[..i], id) }

    var left = lot.tubs
    while left > 0 {
      invariant every id: Text {
        tubs_of(made, id)
          == tubs_of(lots[..i], id) + (if id == lot.flavor_id { lot.tubs - left } else { 0 })
      }

      tubs = min(left, tubs_per_batch)
      made.push(Lot { ..lot, tubs })
      left -= tubs
    }
  }

  made
}

fn with_washes(line: [Lot]) -> List<Step> {
  claim is_never_tainted(result) and has_no_idle_wash(result)
  claim every step in result {
    if step is :batch(batch) { line.has(batch) }
  }

  claim every id: Text { tubs_churned(result, id) == tubs_of(line, id) }

  var made = List<Step>()
  for i, batch in line {
    invariant is_never_tainted(made) and has_no_idle_wash(made)
    invariant if i == 0 { made.is_empty() } else { made.last() == some(Step.batch(line[i - 1])) }

    if i > 0 and taints(line[i - 1].traces, batch.traces) { made.push(:wash) }
    made.push(:batch(batch))
  }

  made
}

// ## What the claims mean

// If one batch comes straight after another, it contains every trace that the other left.
spec fn is_never_tainted(sheet: [Step]) -> Bool {
  every i in 1..sheet.size {
    if sheet[i - 1] is :batch(first) and sheet[i] is :batch(second) {
      every trace in first.traces { second.traces.has(trace) }
    }
  }
}

// Each wash is between two batches, of which the first left a trace that the second lacks.
spec fn has_no_idle_wash(sheet: [Step]) -> Bool {
  every i in 0..sheet.size {
    if sheet[i] is :wash {
      0 < i < sheet.size - 1
        and sheet[i - 1] is :batch(first)
        and sheet[i + 1] is :batch(second)
        and (any trace in first.traces { not second.traces.has(trace) })
    }
  }
}

spec fn tubs_of(lots: [Lot], id: Str) -> Int {
  lots.sum(lot => if lot.flavor_id == id { Int(lot.tubs) } else { 0 })
}

spec fn tubs_churned(sheet: [Step], id: Str) -> Int {
  sheet.sum(step => if step is :batch(lot) and lot.flavor_id == id { Int(lot.tubs) } else { 0 })
}

// This is the harm that the washes are for. A trace stays in the machine until it's washed out, so
// however many batches ago it was left, it mustn't reach a flavor that doesn't have it.
pub proof fn no_trace_strays(sheet: [Step], from: Int, to: Int, trace: Trace) {
  require is_never_tainted(sheet) and 0 <= from <= to < sheet.size
  require sheet[from] is :batch(source) and source.traces.has(trace)
  require every i in from..=to { sheet[i] is not :wash }
  claim sheet[to] is :batch(later) and later.traces.has(trace)

  if from < to { no_trace_strays(sheet, from, to - 1, trace) }
}
