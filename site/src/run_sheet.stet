// The day's batches and washes, which a maker ticks off in order.
import calls
import icons { Icon }
import ../../share/trace { Trace }
import ../../src/run { Batch, RunSheet, SheetLine }
import ./day_parts { clock_time, in_tubs }
import ./flavor_parts { Allergen, Scoop, TraceList }

pub view SheetLines(sheet: RunSheet, is_maker: Bool) {
  <div class="stack">
    <hgroup>
      <h2>"Run sheet"</h2>
      if not sheet.lines.is_empty() { <p role="status">{progress_in_words(sheet)}</p> }
    </hgroup>
    if sheet.lines.is_empty() { <p class="empty">"No tubs are ordered for this day."</p> }
    <ol class="run-sheet">
      for line in sheet.lines {
        <StepRow sheet={sheet} line={line} is_maker={is_maker}/>
      }
    </ol>
  </div>
}

fn progress_in_words(sheet: RunSheet) -> Text {
  match sheet.day.stage {
    :taking_orders => "This changes as orders come in. Close orders to start ticking it off."
    :closed | :churning => "Step {sheet.steps_done + 1} of {sheet.lines.size} is next."
    :finished => "Every tub is made."
  }
}

view StepRow(sheet: RunSheet, line: SheetLine, is_maker: Bool) {
  live is_fixed = sheet.day.stage is not :taking_orders
  live is_next = @is_fixed and line.position == sheet.steps_done
  live is_done =
    Server.run.set_done.pending_for(line.position)?.is_done else (line.position < sheet.steps_done)

  <li>
    <label
      class="step"
      class.wash={line.work is :wash(_)}
      class.next={@is_next}
      class.done={@is_done}
    >
      if not is_maker {
        <StepMark is_done={@is_done} is_next={@is_next}/>
      } else if @is_fixed {
        <Tick sheet={sheet} line={line} is_done={@is_done}/>
      }
      <time>{clock_time(sheet.day.setup, line.starts_after)}</time>
      match line.work {
        :churn(batch) => <BatchText batch={batch} allergens={sheet.allergens}/>
        :wash(clears) => {
          <span class="drop"><Icon name={icons.droplets}/></span>
          <span class="what">
            <strong>"Wash"</strong>
            <WashText clears={clears} allergens={sheet.allergens}/>
          </span>
        }
      }
    </label>
  </li>
}

// Only the next step can be ticked, and only the last one unticked.
view Tick(sheet: RunSheet, line: SheetLine, is_done: Bool) {
  live decision = calls.deciding_on(line.work)

  <input
    type="checkbox"
    checked={is_done}
    disabled={line.position != sheet.steps_done and line.position != sheet.steps_done - 1}
    on.change={Server.run.set_done(line.position, sheet.day.date, @decision.seen, checked)}
  />
}

// What a restaurant sees in place of a box to tick.
view StepMark(is_done: Bool, is_next: Bool) {
  <span class="mark">
    if is_done {
      <Icon name={icons.check}/><span class="sr-only">"Done"</span>
    } else if is_next {
      <Icon name={icons.arrow_right}/><span class="sr-only">"Next"</span>
    }
  </span>
}

view WashText(clears: [Trace], allergens: [Trace]) {
  <small>
    if clears.is_empty() { "Kept to be safe" } else { "Clears " }
    for i, trace in clears key i {
      if i > 0 { ", " }
      if allergens.has(trace) { <Allergen trace={trace}/> } else { {trace} }
    }
  </small>
}

view BatchText(batch: Batch, allergens: [Trace]) {
  // A phone has no room for the other traces.
  live listed = batch.traces.filter(trace => allergens.has(trace))

  <Scoop tint={batch.tint}/>
  <span class="what">
    <strong>{batch.name}</strong>
    if batch.count > 1 { <small>"Batch {batch.number} of {batch.count}"</small> }
  </span>
  <span class="wide-only"><TraceList traces={batch.traces} allergens={allergens}/></span>
  <span class="tubs">{in_tubs(batch.tubs)}</span>
  if not @listed.is_empty() {
    <span class="narrow-only"><TraceList traces={@listed} allergens={allergens}/></span>
  }
}
