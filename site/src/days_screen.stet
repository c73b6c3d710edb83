// The first screen, which lists the production days.
import icons { Icon }
import time { Date, TimeOfDay }
import ../../share/setup { Setup }
import ../../src/account
import ../../src/days { Calendar }
import ./day_card { DayCard }
import ./day_forms { NewDayDialog }
import ./layout { Shell }

view DaysScreen(before: Date? = none) at "/" in Shell {
  live me = await Server.account.me()
  live calendar = await Server.days.calendar(before)
  var is_adding = false

  <title>"Production days"</title>
  <header>
    <hgroup>
      <h1>"Production days"</h1>
      <p>
        if @me.is_maker {
          "Each day's run sheet fills in as restaurants order."
        } else {
          "Choose a day to see which flavors still fit."
        }
      </p>
    </hgroup>
    if @me.is_maker {
      <button class="primary" on.click={@is_adding = true}>
        <Icon name={icons.plus}/>"New day"
      </button>
    }
  </header>
  if @calendar.coming.is_empty() {
    <div class="empty">
      <p>"No production days are coming up."</p>
      if @me.is_maker {
        <p>
          <a href="/flavors">"List your flavors"</a>
          ", and open a day for restaurants to order from."
        </p>
      }
    </div>
  }
  <ul class="cards coming">
    for listed in @calendar.coming key listed.day.date {
      <DayCard listed={listed} today={@calendar.today} is_maker={@me.is_maker}/>
    }
  </ul>
  if not @calendar.past.is_empty() {
    <section>
      <h2>"Earlier days"</h2>
      <ul class="cards past">
        for listed in @calendar.past key listed.day.date {
          <DayCard listed={listed} today={@calendar.today} is_maker={@me.is_maker}/>
        }
      </ul>
      <nav class="row" aria-label="Earlier days">
        if before is not none { <a href="/">"Latest days"</a> }
        if @calendar.next_page is some(next) {
          <a href="/?before={next}" class="end">"Older days"</a>
        }
      </nav>
    </section>
  }
  if @is_adding {
    <NewDayDialog
      suggested={next_free_date(@calendar)}
      usual={latest_setup(@calendar)}
      on.close={@is_adding = false}
    />
  }
}

fn next_free_date(calendar: Calendar) -> Date {
  last = calendar.coming.last()?.day.date else calendar.today
  last.plus_days(1) else last
}

// A creamery's machine and hours seldom change, so a new day begins as a copy of the last.
fn latest_setup(calendar: Calendar) -> Setup {
  calendar.coming.last()?.day.setup else calendar.past.first()?.day.setup else first_setup
}

const first_setup = Setup {
  starts_at: TimeOfDay { hour: 8, minute: 0, second: 0, ms: 0 },
  minutes: 360,
  tubs_per_batch: 4,
  batch_minutes: 20,
  wash_minutes: 15,
}
