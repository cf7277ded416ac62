// The frame around the organizer's screens.
import router
import ../../src/account
import ../../src/navigation
import ../../src/school
import ./layout { Shell, WaitingCount }

pub view Organize(children: view()) in Shell {
  live school = await Server.school.details()
  live bar = await Server.navigation.bar()
  live is_admin = await Server.account.is_admin()
  live section = router.segments().get(1) else ""

  <header>
    <hgroup>
      <h1>"Organize"</h1>
      if @school is some(school) { <p>{school.name}</p> }
    </hgroup>
    <nav class="sections" aria-label="Organize">
      <a href="/organize" aria-current={if @section == "" { "page" }}>
        "Closures"
      </a>
      <a href="/organize/households" aria-current={if @section == "households" { "page" }}>
        "Households"
        <WaitingCount count={@bar.applicants else 0}/>
      </a>
      <a href="/organize/people" aria-current={if @section == "people" { "page" }}>
        "Accounts"
      </a>
      <a href="/organize/school" aria-current={if @section == "school" { "page" }}>
        "School"
      </a>
    </nav>
  </header>
  if @school is none and not (@is_admin and @section == "school") {
    <div class="callout">
      <p>"No closure can be listed until an admin has set the school's time zone."</p>
      if @is_admin {
        <a class="button" href="/organize/school">"Set up the school"</a>
      }
    </div>
  }
  children()
}
