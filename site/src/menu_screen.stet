// A production day as a restaurant sees it: the flavors that still fit, and its own order.
import calls { Edit }
import time { Date }
import widgets/dialog
import ../../src/account
import ../../src/days { DaySummary }
import ../../src/orders { MenuItem }
import ./day_parts { MinutesLeft, StageBadge, clock_time, day_name, hours_of, in_tubs }
import ./flavor_parts { Scoop }
import ./layout { Shell }
import ./menu_card { MenuCard, as_seen }

view MenuScreen(date: Date) at "/days/{date}" in Shell {
  live me = await Server.account.me()
  live menu = await Server.orders.menu(date)
  live is_open = @menu.day.stage is :taking_orders

  <title>{day_name(date)}</title>
  <header>
    <hgroup>
      <h1>{day_name(date)}</h1>
      <p class="row">
        {hours_of(@menu.day.setup)} <StageBadge stage={@menu.day.stage}/>
      </p>
    </hgroup>
  </header>
  for i, lost in @menu.canceled key i {
    <p class="alert warning">
      "The creamery canceled {in_tubs(lost.tubs)} of {lost.flavor}: {lost.reason}"
    </p>
  }
  <div class="with-aside">
    if @menu.items.is_empty() {
      <p class="empty">"There are no flavors on the menu yet."</p>
    } else {
      <ul class="cards">
        for item in @menu.items {
          <MenuCard date={date} item={item} is_open={@is_open} may_order={not @me.is_maker}/>
        }
      </ul>
    }
    <aside class="stack">
      if not @me.is_maker {
        <OwnOrder day={@menu.day} lines={@menu.items.filter(item => item.ordered > 0)}/>
      }
      if @is_open {
        <div class="card stack">
          <h2 class="wide-only">"The machine's day"</h2>
          <MinutesLeft day={@menu.day}/>
          <small class="muted wide-only">
            "All the flavors draw on these minutes, so ordering one leaves less room for the rest. A flavor has more room if it can top up a batch, or run without a wash."
          </small>
        </div>
      }
    </aside>
  </div>
}

view OwnOrder(day: DaySummary, lines: List<MenuItem>) {
  live is_open = day.stage is :taking_orders

  <div class="card stack own-order" tabindex="-1">
    <div class="row">
      <h2>"Your order"</h2>
      if not lines.is_empty() {
        <strong class="end">{in_tubs(lines.sum(line => line.ordered))}</strong>
      }
    </div>
    if lines.is_empty() {
      <p class="muted">"You have no tubs on this day."</p>
    } else {
      <ul class="list">
        for line in lines {
          <OrderLine day={day} line={line} is_open={@is_open}/>
        }
      </ul>
      if not @is_open {
        <a class="button primary" href="/days/{day.date}/follow">"Follow the run"</a>
      }
    }
    <small class="muted">
      if @is_open {
        "Orders close at {clock_time(day.setup, 0)} that day, or sooner if the creamery closes them."
      } else {
        "Orders have closed. Ask the creamery if you need a change."
      }
    </small>
  </div>
}

view OrderLine(day: DaySummary, line: MenuItem, is_open: Bool) {
  fn cancel() {
    // This is read before asking, so tubs that a colleague adds meanwhile aren't canceled unseen.
    change = Edit.of(line.ordered, 0)
    is_sure = await dialog.confirm(
      "Cancel {in_tubs(line.ordered)} of {line.recipe.name}?",
      detail: "Another restaurant may then take their place.",
      accept: "Cancel the tubs",
      decline: "Keep them",
      is_destructive: true,
    )
    if is_sure {
      _ = await Server.orders.set_tubs(day.date, as_seen(line), change)
    }
  }

  <li>
    <Scoop tint={line.recipe.tint}/>
    <p>"{line.ordered} × {line.recipe.name}"</p>
    if line.is_ready { <span class="badge success">"Ready"</span> }
    if line.expected_after is some(minutes) {
      <small class="muted expected">"Expected {clock_time(day.setup, minutes)}"</small>
    }
    if is_open {
      <button class="ghost small" aria-label="Cancel {line.recipe.name}" on.click={await cancel()}>
        "Cancel"
      </button>
    }
  </li>
}
