// A production day's run, for a restaurant to look at.
import icons { Icon }
import time { Date }
import ../../src/follow
import ./layout { Shell }
import ./run_screen { RunPage }

view FollowScreen(date: Date) at "/days/{date}/follow" in Shell {
  live followed = await Server.follow.progress(date)

  <RunPage sheet={@followed.sheet} crates={[@followed.crate]} is_maker={false}>
    <a class="button ghost screen-only" href="/days/{date}">
      <Icon name={icons.arrow_left}/>"Back to the menu"
    </a>
  </RunPage>
}
