// Where a parent edits their own household.
import editing { Draft }
import widgets/toasts
import ../../src/households { Profile }
import ./getting_started { SetUpHousehold }
import ./household_fields { ProfileFields }
import ./layout { Shell }

view HouseholdScreen() at "/household" in Shell {
  live mine = await Server.households.mine()

  <title>"Your household"</title>
  if @mine is some(household) {
    <h1>"Your household"</h1>
    <ProfileForm profile={household.profile}/>
  } else {
    <SetUpHousehold/>
  }
}

view ProfileForm(profile: Profile) {
  var draft = Draft.of(profile)

  <form
    class="card"
    edits={edit @draft}
    key={1}
    on.submit={
      await Server.households.update(form)
      toasts.show("Saved", kind: :success)
    }
  >
    <hgroup><h2>"About you"</h2><p>"Every household in the swap can see this."</p></hgroup>
    <ProfileFields profile={edit @draft}/>
    <footer><button class="primary">"Save household"</button></footer>
  </form>
}
