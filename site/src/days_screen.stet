// The first screen, which lists the production days.
import ./layout { Shell }

view DaysScreen() at "/" in Shell {
  <title>"Production days"</title>
  <h1>"Production days"</h1>
  <p class="empty">"No production days are planned yet."</p>
}
