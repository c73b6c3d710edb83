// The day's batches and washes, in order.
import icons { Icon }
import ../../src/run { Batch, RunSheet }
import ./day_parts { clock_time, in_tubs }
import ./flavor_parts { Scoop, TraceList }

pub view SheetLines(sheet: RunSheet) {
  <div class="stack">
    <h2>"Run sheet"</h2>
    if sheet.lines.is_empty() { <p class="empty">"No tubs are ordered for this day."</p> }
    <ol class="run-sheet">
      for line in sheet.lines {
        <li class.wash={line.work is :wash(_)}>
          <time>{clock_time(sheet.day.setup, line.starts_after)}</time>
          match line.work {
            :churn(batch) => <BatchText batch={batch}/>
            :wash(clears) => {
              <span class="drop"><Icon name={icons.droplets}/></span>
              <span class="what">
                <strong>"Wash"</strong><small>"Clears {clears.join(", ")}"</small>
              </span>
            }
          }
        </li>
      }
    </ol>
  </div>
}

view BatchText(batch: Batch) {
  <Scoop tint={batch.tint}/>
  <span class="what">
    <strong>{batch.name}</strong>
    if batch.count > 1 { <small>"Batch {batch.number} of {batch.count}"</small> }
  </span>
  <span class="wide-only"><TraceList traces={batch.traces}/></span>
  <span class="tubs">{in_tubs(batch.tubs)}</span>
}
