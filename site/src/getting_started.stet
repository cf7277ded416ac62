// What a parent sees until their household is in the swap.
import editing { Draft }
import ../../src/account
import ../../src/adults
import ../../src/households { Profile }
import ./household_fields { ProfileFields }

pub view SetUpHousehold() {
  live answer = Server.account.is_organizer()
  live is_organizer = @answer == true
  var draft = Draft<Profile>.blank()

  <hgroup>
    <h1>"Set up your household"</h1>
    <p>"Count the children who need care when school is closed. They'll always go together."</p>
  </hgroup>
  <Invitations has_household={false}/>
  if @is_organizer {
    <div class="callout">
      <p>"You're an organizer. You only need a household if you'd like to swap days too."</p>
      <a class="button" href="/organize">"List the closures"</a>
    </div>
  }
  <form class="card" edits={edit @draft} key={1} on.submit={await Server.households.create(form)}>
    <ProfileFields profile={edit @draft}/>
    <footer>
      <button class="primary">
        if @is_organizer { "Join the swap" } else { "Ask to join" }
      </button>
    </footer>
  </form>
  <p class="muted">
    "Has someone you live with already joined? Ask them to invite you to their household."
  </p>
}

pub view Invitations(has_household: Bool) {
  live invitations = Server.adults.invitations()

  for invitation in @invitations else [] {
    <div class="callout">
      <p>"{invitation.by} has invited you to share a household: {invitation.household}."</p>
      if has_household {
        <b>"To join it, leave your own household first."</b>
      } else {
        <button class="primary" on.click={await Server.adults.join(invitation.household_id)}>
          "Join {invitation.household}"
        </button>
      }
    </div>
  }
}

pub view Waiting() {
  <hgroup>
    <h1>"An organizer will let you in soon"</h1>
    <p>"They check that each household belongs to the school. We'll email you when they have."</p>
  </hgroup>
  <div class="callout">
    <p>
      "Meanwhile, mark the days that you could host. Other households will see them once you're in."
    </p>
    <a class="button primary" href="/days">"Mark your days"</a>
  </div>
}

pub view Removed() {
  <hgroup>
    <h1>"Your household isn't in the swap"</h1>
    <p>"If you think that's a mistake, ask an organizer to let you in."</p>
  </hgroup>
}
