// The first screen.
import ../../share/dates
import ./layout { Shell }
import ../../src/closures

view HomeScreen() at "/" in Shell {
  live closures = await Server.closures.upcoming()

  <h1>"When school is closed"</h1>
  <ul class="list">
    for closure in @closures {
      <li><div>{dates.short(closure.day)} <small>{closure.reason}</small></div></li>
    }
  </ul>
}
