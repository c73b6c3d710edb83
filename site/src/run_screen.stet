// A production day as a maker sees it.
import icons { Icon }
import router
import time { Date }
import widgets/dialog
import ../../src/days
import ../../src/packing { Crate }
import ../../src/run { RunSheet }
import ./day_forms { DayEditor }
import ./day_parts { StageBadge, day_name, hours_of }
import ./layout { Shell }
import ./packing_list { PackingList }
import ./run_sheet { SheetLines }
import ./timeline { Timeline }

view RunScreen(date: Date) at "/days/{date}/run" in Shell {
  live sheet = await Server.run.sheet(date)
  live crates = await Server.packing.crates(date)

  <RunPage sheet={@sheet} crates={@crates} is_maker={true}><DayButtons sheet={@sheet}/></RunPage>
}

// A restaurant that follows the run sees this too, with nothing to tick or cancel. `children` go
// beside the heading.
pub view RunPage(sheet: RunSheet, crates: List<Crate>, is_maker: Bool, children: view()) {
  <title>"Run sheet for {day_name(sheet.day.date)}"</title>
  <header>
    <hgroup>
      <h1>{day_name(sheet.day.date)}</h1>
      <p class="row">{hours_of(sheet.day.setup)} <StageBadge stage={sheet.day.stage}/></p>
    </hgroup>
    children()
  </header>
  if not sheet.at_risk.is_empty() { <OrderWarning flavors={sheet.at_risk}/> }
  <Totals sheet={sheet}/>
  <Timeline sheet={sheet}/>
  <div class="with-aside">
    <SheetLines sheet={sheet} is_maker={is_maker}/>
    <PackingList crates={crates} is_maker={is_maker}/>
  </div>
}

view DayButtons(sheet: RunSheet) {
  live date = sheet.day.date
  var is_editing = false

  fn delete() {
    if await dialog.confirm("Delete {day_name(@date)}?", accept: "Delete", is_destructive: true) {
      await Server.days.delete(@date)
      router.push("/")
    }
  }

  <div class="row screen-only">
    if sheet.has_orders {
      <button class="ghost wide-only" on.click={Window.print()}>
        <Icon name={icons.printer}/>"Print"
      </button>
    } else {
      <button class="ghost" on.click={await delete()}>
        <Icon name={icons.trash}/>"Delete day"
      </button>
    }
    if sheet.steps_done == 0 {
      <button class="ghost" on.click={@is_editing = true}>
        <Icon name={icons.pencil}/>"Edit day"
      </button>
    }
    if sheet.day.stage is :taking_orders {
      <a class="button ghost" href="/days/{@date}"><Icon name={icons.ice_cream_bowl}/>"Menu"</a>
      <button class="primary" on.click={await Server.run.close_orders(@date)}>
        "Close orders"
      </button>
    } else if sheet.may_reopen {
      <button on.click={await Server.run.reopen_orders(@date)}>"Reopen orders"</button>
    }
    if @is_editing {
      <DayEditor day={sheet.day} on.close={@is_editing = false}/>
    }
  </div>
}

view OrderWarning(flavors: List<Text>) {
  <p class="alert warning" role="alert">
    <Icon name={icons.triangle_alert}/>
    <span>
      <strong>"This sheet is out of order."</strong>
      " Still to be churned after an allergen, with none of their own: {flavors.join(", ")}."
    </span>
  </p>
}

view Totals(sheet: RunSheet) {
  live setup = sheet.day.setup
  live washes = sheet.lines.count(line => line.work is :wash(_))
  live tubs = sheet.lines.sum(line => if line.work is :churn(batch) { batch.tubs } else { 0 })

  <dl class="stats">
    <div><dt>"Tubs"</dt><dd>"{@tubs}"</dd><dd>"Up to {@setup.tubs_per_batch} in a batch"</dd></div>
    <div>
      <dt>"Batches"</dt>
      <dd>"{sheet.lines.size - @washes}"</dd>
      <dd>"{@setup.batch_minutes} min each"</dd>
    </div>
    <div><dt>"Washes"</dt><dd>"{@washes}"</dd><dd>"{@setup.wash_minutes} min each"</dd></div>
    <div>
      <dt>"Minutes free"</dt><dd>"{sheet.day.minutes_free}"</dd><dd>"Out of {@setup.minutes}"</dd>
    </div>
  </dl>
}
