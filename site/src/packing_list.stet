// Who has ordered what on one day, beside its run sheet.
import calls
import icons { Icon }
import widgets/dialog { Dialog }
import ../../src/packing { Crate, CrateLine }
import ./day_parts { in_tubs }
import ./flavor_parts { Scoop }
import ./layout { Field }

pub view PackingList(crates: List<Crate>, is_maker: Bool) {
  <aside class="stack packing" tabindex="-1">
    <hgroup>
      <h2>"Packing list"</h2>
      <p>
        if is_maker { "What each restaurant gets." } else { "What you get." }
      </p>
    </hgroup>
    if crates.is_empty() { <p class="empty">"There's nothing to pack."</p> }
    for crate in crates {
      <div class="card crate">
        <div class="row">
          <h3>{crate.restaurant}</h3>
          <strong class="end">{in_tubs(crate.lines.sum(line => line.ordered.tubs))}</strong>
        </div>
        <ul>
          for line in crate.lines key line.ordered.flavor_id {
            <PackingLine line={line} restaurant={crate.restaurant} is_maker={is_maker}/>
          }
        </ul>
      </div>
    }
  </aside>
}

view PackingLine(line: CrateLine, restaurant: Str, is_maker: Bool) {
  var is_canceling = false

  <li>
    <Scoop tint={line.tint}/>
    <p>"{line.ordered.tubs} × {line.flavor}"</p>
    if line.is_ready { <span class="badge success">"Ready"</span> }
    if is_maker and line.cancelable > 0 {
      <button
        class="ghost icon small screen-only"
        aria-label="Cancel {line.flavor} for {restaurant}"
        data-tip="Cancel tubs"
        on.click={@is_canceling = true}
      >
        <Icon name={icons.x}/>
      </button>
    }
    if @is_canceling {
      <CancelDialog line={line} restaurant={restaurant} on.close={@is_canceling = false}/>
    }
  </li>
}

view CancelDialog(line: CrateLine, restaurant: Str, on.close) {
  live decision = calls.deciding_on(line.ordered)

  <Dialog aria-label="Cancel tubs" on.close={on.close()}>
    <form
      on.submit={
        await Server.packing.cancel(@decision.seen, form)
        on.close()
      }
    >
      <h2>"Cancel tubs of {line.flavor}?"</h2>
      <p>
        "{restaurant} has {in_tubs(line.ordered.tubs)}."
        if line.cancelable < line.ordered.tubs { " The unticked batches hold {line.cancelable}." }
      </p>
      <Field
        label="Tubs to cancel"
        name="tubs"
        inputmode="numeric"
        value="{line.cancelable}"
        required
      />
      <Field label="Reason to show {restaurant}" name="reason" required autocomplete="off"/>
      <footer>
        <button type="button" on.click={on.close()}>"Keep them"</button>
        <button class="danger">"Cancel the tubs"</button>
      </footer>
    </form>
  </Dialog>
}
