// What the claims about a run sheet mean. None of this runs.
part of run

// There's a line for each step, in the same order, and each starts as the one before it ends.
spec fn shows_steps(lines: [SheetLine], db: State, planned: Day, steps: [Step]) -> Bool {
  lines.size == steps.size and every i in 0..lines.size {
    lines[i].position == i
      and shows_step(lines[i].work, db, planned, steps, i)
      and lines[i].minutes
        == (if steps[i] is :wash {
          planned.setup.wash_minutes
        } else {
          planned.setup.batch_minutes
        })
      and lines[i].starts_after
        == (if i == 0 { 0 } else { lines[i - 1].starts_after + lines[i - 1].minutes })
  }
}

// The times that restaurants are told to expect go by `end_of_step` too.
spec fn ends_with_steps(lines: [SheetLine], planned: Day, steps: [Step]) -> Bool {
  lines.size == steps.size and every i in 0..lines.size {
    lines[i].starts_after + lines[i].minutes == planned.end_of_step(steps, i)
  }
}

spec fn shows_step(work: Work, db: State, planned: Day, steps: [Step], position: Int) -> Bool {
  match steps.get(position) {
    some(:batch(lot)) => work is :churn(batch)
      and db.flavors.row(lot.flavor_id) is some(flavor)
      and batch.name == flavor.recipe.name
      and batch.traces == lot.traces
      and batch.tubs == lot.tubs
    some(:wash) => work is :wash(clears)
      and if position < planned.cleared.size {
        clears == planned.cleared[position]
      } else {
        every trace: Trace {
          clears.has(trace) == schedule.would_taint(trace, steps, position)
        }
      }
    none => false
  }
}

// A maker who does just what the lines say never churns a flavor in a trace that it doesn't list.
spec fn is_safe_to_follow(lines: [SheetLine]) -> Bool {
  every i in 1..lines.size {
    if lines[i - 1].work is :churn(first) and lines[i].work is :churn(second) {
      every trace in first.traces { second.traces.has(trace) }
    }
  }
}

spec fn churns_allergen(line: SheetLine, allergens: [Trace]) -> Bool {
  line.work is :churn(batch) and has_allergen(batch.traces, allergens)
}

spec fn lists_allergens_last(lines: [SheetLine], allergens: [Trace]) -> Bool {
  every j in 0..lines.size {
    every i in 0..j {
      if churns_allergen(lines[i], allergens) and lines[j].work is :churn(_) {
        churns_allergen(lines[j], allergens)
      }
    }
  }
}

// A flavor is named, once, just if it has an unticked batch with no allergen that comes anywhere
// after a batch with one.
spec fn warns_of_each(names: [Text], lines: [SheetLine], ticks: Int, allergens: [Trace]) -> Bool {
  (every j in 0..names.size { not names[..j].has(names[j]) }) and every name: Text {
    names.has(name) == any j in 0..lines.size {
      j >= ticks
        and lines[j].work is :churn(batch)
        and batch.name == name
        and not churns_allergen(lines[j], allergens)
        and any i in 0..j { churns_allergen(lines[i], allergens) }
    }
  }
}

spec fn ends_after(lines: [SheetLine]) -> Int {
  if lines.last() is some(last) { last.starts_after + last.minutes } else { 0 }
}
