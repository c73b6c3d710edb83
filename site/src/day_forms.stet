// The dialogs that open a production day and edit one.
import editing { Draft }
import time { Date }
import widgets/dialog { Dialog }
import ../../share/setup { Setup }
import ../../src/days { DaySummary }
import ./layout { DialogButtons, Field }

pub view NewDayDialog(suggested: Date, usual: Setup, on.close) {
  var draft = Draft<Setup>.blank().preset((edit blank) => blank.set(usual))

  <Dialog aria-label="New production day" on.close={on.close()}>
    <form
      edits={edit @draft}
      key="new"
      on.submit={
        await Server.days.open(form)
        on.close()
      }
    >
      <h2>"New production day"</h2>
      <Field label="Date" name="date" type="date" value="{suggested}" required/>
      <SetupFields draft={edit @draft}/>
      <DialogButtons accept="Open for orders" on.cancel={on.close()}/>
    </form>
  </Dialog>
}

pub view DayEditor(day: DaySummary, on.close) {
  var draft = Draft.of(day.setup)

  <Dialog aria-label="Edit production day" on.close={on.close()}>
    <form
      edits={edit @draft}
      key={day.date}
      on.submit={
        await Server.days.update(day.date, form)
        on.close()
      }
    >
      <h2>"Edit production day"</h2>
      <SetupFields draft={edit @draft}/>
      <DialogButtons accept="Save" on.cancel={on.close()}/>
    </form>
  </Dialog>
}

view SetupFields(edit draft: Draft<Setup>) {
  <div class="fields">
    <Field label="Churning starts" type="time" value={edit @draft.starts_at} required/>
    <Field label="Minutes available" type="number" value={edit @draft.minutes} required/>
  </div>
  <div class="fields">
    <Field label="Tubs per batch" type="number" value={edit @draft.tubs_per_batch} required/>
    <Field label="Minutes per batch" type="number" value={edit @draft.batch_minutes} required/>
    <Field label="Minutes per wash" type="number" value={edit @draft.wash_minutes} required/>
  </div>
  <small class="muted">
    "Restaurants can order until churning starts, unless you close orders sooner."
  </small>
}
