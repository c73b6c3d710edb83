// A day drawn to scale, with a block for each batch and wash.
import ../../src/run { RunSheet }
import ./day_parts { clock_time, in_tubs }

// The run sheet says the same in words, so screen readers skip this.
pub view Timeline(sheet: RunSheet) {
  live setup = sheet.day.setup

  <div class="timeline" aria-hidden="true">
    <div class="blocks">
      for line in sheet.lines {
        width = F64(line.minutes) * 100 / F64(@setup.minutes)
        start = clock_time(@setup, line.starts_after)
        <div class="slot" class.done={line.position < sheet.steps_done} style.width="{width}%">
          match line.work {
            :churn(batch) => <div
              style.background-color={batch.tint.color}
              data-tip="{start}: {in_tubs(batch.tubs)} of {batch.name}"
            ></div>
            :wash(_) => <div class="wash" data-tip="{start}: wash"></div>
          }
        </div>
      }
    </div>
    <div class="row">
      <small class="muted">{clock_time(@setup, 0)}</small>
      <small class="muted end">{clock_time(@setup, @setup.minutes)}</small>
    </div>
  </div>
}
