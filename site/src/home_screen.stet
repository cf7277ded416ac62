// The first screen.
import ../../share/dates
import ../../src/closures
import ../../src/households
import ./getting_started { Removed, SetUpHousehold, Waiting }
import ./layout { Shell }

view HomeScreen() at "/" in Shell {
  live mine = await Server.households.mine()
  live closures = await Server.closures.upcoming()

  match @mine?.standing {
    none => <SetUpHousehold/>
    some(:waiting) => <Waiting/>
    some(:removed) => <Removed/>
    some(:admitted) => {
      <h1>"When school is closed"</h1>
      <ul class="list">
        for closure in @closures {
          <li><div>{dates.short(closure.day)} <small>{closure.reason}</small></div></li>
        }
      </ul>
    }
  }
}
