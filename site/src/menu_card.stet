// One flavor on a day's menu, with the form that orders it.
import editing { Draft }
import icons { Icon }
import time { Date }
import widgets/toasts
import ../../src/orders { MenuItem, SeenFlavor, Tubs }
import ./day_parts { in_tubs }
import ./flavor_parts { FlavorHeading }

pub view MenuCard(date: Date, item: MenuItem, is_open: Bool, may_order: Bool) {
  live is_out = is_open and item.room == 0 and item.ordered == 0

  <li class="card" class.ordered={item.ordered > 0} class.out={@is_out}>
    <FlavorHeading recipe={item.recipe}/>
    if is_open {
      <footer class="stack">
        <span class="status room" class.success={item.room > 0}>{room_in_words(item)}</span>
        if may_order and not @is_out { <TubsForm date={date} item={item}/> }
      </footer>
    }
  </li>
}

pub fn as_seen(item: MenuItem) -> SeenFlavor {
  SeenFlavor { id: item.id, name: item.recipe.name, traces: item.recipe.traces }
}

fn room_in_words(item: MenuItem) -> Text {
  if not item.is_on_menu { return "Off the menu" }
  match (item.room, item.ordered) {
    (0, 0) => "Doesn't fit this day"
    (0, _) => "No room for more"
    (room, 0) => "Room for {in_tubs(room)}"
    (room, _) => "Room for {room} more"
  }
}

// The room may be out of date by the time this is sent, so the server decides.
view TubsForm(date: Date, item: MenuItem) {
  var draft = Draft.of(item.ordered)
  live name = item.recipe.name
  live typed = @draft.value() else 0

  fn add(more: Int) {
    if Tubs.of(@typed + more) is some(tubs) { @draft.set(tubs) }
  }

  <form
    edits={edit @draft}
    key={item.id}
    on.submit={
      notice = if @typed == 0 {
        "Canceled your {@name}."
      } else {
        "Accepted: {in_tubs(@typed)} of {@name}."
      }
      await Server.orders.set_tubs(date, as_seen(item), form)
      toasts.show(notice, kind: :success)
    }
  >
    <button
      type="button"
      class="icon"
      aria-label="Less {@name}"
      disabled={@typed == 0}
      on.click={add(-1)}
    >
      <Icon name={icons.minus}/>
    </button>
    <input
      inputmode="numeric"
      aria-label="Tubs of {@name}"
      value={edit @draft}
      data-never-store=""
      required
    />
    <button
      type="button"
      class="icon"
      aria-label="More {@name}"
      disabled={@typed >= item.ordered + item.room}
      on.click={add(1)}
    >
      <Icon name={icons.plus}/>
    </button>
    verb = if item.ordered == 0 { "Order" } else { "Update" }
    is_changed = @draft.value() != item.ordered
    <button class.primary={is_changed} aria-label="{verb} {@name}" disabled={not is_changed}>
      {verb}
    </button>
  </form>
}
