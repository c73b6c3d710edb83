// What the screens share.
import avatar { Avatar }
import icons { Icon }
import router
import widgets/dialog
import widgets/toasts
import widgets/tooltips
import ../../share/recipe { Tint }
import ../../src/account
import ../../src/people
import ./flavor_parts { Scoop }
import ./sign_in { SignInAgain }

// Goes around every screen.
pub view Layout(children: view()) {
  <title>"Churning Order"</title>
  if Server.session_ended { <SignInAgain/> }

  // An invisible screen keeps its typing and its scroll position.
  <div class.signed-out={Server.session_ended}>
    children()
    <dialog.ConfirmDialog/>
    <toasts.ToastList/>
    <tooltips.Tooltips/>
  </div>

  // The last title wins, and the screen's may be private.
  if Server.session_ended { <title>"Sign in again"</title> }
}

// Goes around the screens that need no account.
pub view Doorway(children: view()) {
  <main class="flow doorway">
    <div class="shopfront">
      <div class="row">
        for tint in [Tint.cream, Tint.pink, Tint.mint, Tint.caramel, Tint.chocolate] {
          <Scoop tint={tint}/>
        }
      </div>
      <strong>"Churning Order"</strong>
      <p class="muted">"Small-batch ice cream, churned to order for restaurants."</p>
    </div>
    children()
  </main>
}

pub view VisitorLayout(children: view()) in Layout { <Doorway>children()</Doorway> }

// Goes around the screens that need an account.
pub view Shell(children: view()) in Layout {
  live me = await Server.account.me()
  live section = router.segments().first() else "days"

  task live { await Server.follow_changes() }

  <div class="shell">
    <header>
      <a class="brand" href="/"><Scoop tint={:pink}/>"Churning Order"</a>
      <nav>
        <a href="/" aria-current={if @section == "days" { "page" }}>
          <Icon name={icons.calendar_days}/>"Days"
        </a>
        <a href="/orders" aria-current={if @section == "orders" { "page" }}>
          <Icon name={icons.clipboard_list}/>"Orders"
        </a>
        if @me.is_maker {
          <a href="/flavors" aria-current={if @section == "flavors" { "page" }}>
            <Icon name={icons.ice_cream_bowl}/>"Flavors"
          </a>
          <a href="/people" aria-current={if @section == "people" { "page" }}>
            <Icon name={icons.users}/>"People"<WaitingCount/>
          </a>
        }
      </nav>
      <div class="row">
        <a class="button ghost" href="/account" aria-label="Your account">
          <Avatar name={@me.name}/><span class="wide-only my-name">{@me.name}</span>
        </a>
        <button class="ghost" on.click={Server.sign_out("/")}>"Sign out"</button>
      </div>
    </header>
    <main class="flow">children()</main>
  </div>
}

view WaitingCount() {
  live waiting = Server.people.count_waiting()

  if @waiting is some(count) and count > 0 {
    <span class="badge waiting">"{count}"<span class="sr-only">" waiting"</span></span>
  }
}

// An input and its label. If what's typed is refused, Stet puts the reason after the label, inside
// the div.
pub view Field(label: Str, ...input) {<div><label>{label} <input .../></label></div>}

pub view DialogButtons(accept: Str, on.cancel) {
  <footer>
    <button type="button" on.click={on.cancel()}>"Cancel"</button>
    <button class="primary">{accept}</button>
  </footer>
}
