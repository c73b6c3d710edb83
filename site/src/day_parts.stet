// How a production day looks, wherever it's shown.
import locale
import time { Date }
import ../../share/setup { Setup }
import ../../src/days { DaySummary, Stage }

pub fn day_name(date: Date) -> Text {
  "{locale.date(date, :weekday)}, {locale.date(date, :month_and_day)}"
}

// What the creamery's clock shows, this many minutes into a day.
pub fn clock_time(setup: Setup, minutes: Int) -> Text {
  locale.time(setup.starts_at.plus(1m * minutes))
}

pub fn hours_of(setup: Setup) -> Text {
  "{clock_time(setup, 0)} to {clock_time(setup, setup.minutes)}"
}

pub fn link_to_day(date: Date, is_maker: Bool) -> Href {
  if is_maker { "/days/{date}/run" } else { "/days/{date}" }
}

pub fn in_tubs(count: Int) -> Text { count.with_noun("tub", "tubs") }

pub view StageBadge(stage: Stage) {
  match stage {
    :taking_orders => <span class="badge stage success">"Taking orders"</span>
    :closed => <span class="badge stage">"Orders closed"</span>
    :churning => <span class="badge stage warning">"Churning"</span>
    :finished => <span class="badge stage primary">"Finished"</span>
  }
}

pub view MinutesLeft(day: DaySummary) {
  live used = day.setup.minutes - day.minutes_free

  <div class="minutes-left">
    <div class="track" aria-hidden="true">
      <div class="used" style.width="{@used * 100 / day.setup.minutes}%"></div>
    </div>
    <small class="muted">"{day.minutes_free} of {day.setup.minutes} minutes free"</small>
  </div>
}
