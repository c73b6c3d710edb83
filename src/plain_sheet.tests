// What each change does to a closed day's sheet, worked out on its steps as a maker would on paper.
import ../share/trace { Traces }
import ./run { SheetLine }
import ./schedule { Lot, Step }

pub fn steps_on(lines: [SheetLine]) -> List<Step> {
  lines.map(line => match line.work {
    :churn(batch) =>
      Step.batch(Lot { flavor_id: batch.name, traces: batch.traces, tubs: batch.tubs })
    :wash(_) => Step.wash
  })
}

pub fn tubs_in(steps: [Step], flavor_id: Str) -> Int {
  steps.sum(step => if step is :batch(lot) and lot.flavor_id == flavor_id {
    Int(lot.tubs)
  } else {
    0
  })
}

pub fn canceled(sheet: [Step], ticks: Int, flavor_id: Str, tubs: Int) -> List<Step> {
  var left = List<Step>(), to_cancel = tubs
  for step in sheet[ticks..].reversed() {
    match step {
      :batch(lot) => {
        lost = if lot.flavor_id == flavor_id { min(lot.tubs, to_cancel) } else { 0 }
        to_cancel -= lost
        if lost < lot.tubs { left.insert(0, :batch(Lot { ..lot, tubs: lot.tubs - lost })) }
      }
      :wash => if left.first() is some(:batch(_)) { left.insert(0, :wash) }
    }
  }

  sheet[..ticks] + left
}

pub fn with_traces(sheet: [Step], flavor_id: Str, traces: Traces) -> List<Step> {
  var changed = List<Step>()
  for step in sheet {
    :batch(lot) = step else {
      changed.push(:wash)
      continue
    }

    next = if lot.flavor_id == flavor_id { Lot { ..lot, traces } } else { lot }
    if changed.last() is some(:batch(last)) and last.traces.any(it => not next.traces.has(it)) {
      changed.push(:wash)
    }

    changed.push(:batch(next))
  }

  changed
}

// The flavors with an unticked batch that has no allergen, and comes after a batch that has one.
pub fn after_allergens(sheet: [Step], ticks: Int, allergens: Traces) -> List<Text> {
  var found = List<Text>()
  for position in ticks..sheet.size {
    :batch(lot) = sheet[position] else continue
    is_at_risk = not leaves_any(sheet[position], allergens)
      and sheet[..position].any(step => leaves_any(step, allergens))
    if is_at_risk and not found.has(lot.flavor_id) { found.push(lot.flavor_id) }
  }

  found
}

fn leaves_any(step: Step, traces: Traces) -> Bool {
  step is :batch(lot) and traces.any(trace => lot.traces.has(trace))
}

// Pours the tubs into batches of another size, one at a time.
pub fn in_batches_of(sheet: [Step], size: Int) -> List<Step> {
  var poured = List<Step>()
  for step in sheet {
    :batch(lot) = step else {
      poured.push(:wash)
      continue
    }

    for _ in 0..lot.tubs {
      had = match poured.last() {
        some(:batch(last)) if last.flavor_id == lot.flavor_id => last.tubs % size
        else => 0
      }

      if had > 0 { _ = poured.pop() }
      poured.push(:batch(Lot { ..lot, tubs: had + 1 }))
    }
  }

  poured
}
