// Where a parent edits their own household.
import editing { Draft }
import widgets/toasts
import ../../src/adults
import ../../src/contacts { Details }
import ../../src/households { Profile }
import ./adults_card { AdultsCard }
import ./getting_started { Invitations, SetUpHousehold }
import ./household_fields { ProfileFields }
import ./layout { Field, Shell }

view HouseholdScreen() at "/household" in Shell {
  live mine = await Server.households.mine()
  live adults = await Server.adults.list()
  live details = await Server.contacts.mine()

  <title>"Your household"</title>
  if @mine is some(household) {
    <h1>"Your household"</h1>
    <Invitations has_household={true}/>
    <div class="cards">
      <ProfileForm profile={household.profile}/>
      <ContactForm details={@details}/>
      <AdultsCard adults={@adults} may_invite={household.standing is :admitted}/>
    </div>
  } else {
    <SetUpHousehold/>
  }
}

view ProfileForm(profile: Profile) {
  var draft = Draft.of(profile)

  <form
    class="card"
    edits={edit @draft}
    key={1}
    on.submit={
      await Server.households.update(form)
      toasts.show("Saved", kind: :success)
    }
  >
    <hgroup><h2>"About you"</h2><p>"Every household in the swap can see this."</p></hgroup>
    <ProfileFields profile={edit @draft}/>
    <footer><button class="primary">"Save household"</button></footer>
  </form>
}

view ContactForm(details: Details) {
  var draft = Draft.of(details)

  <form
    class="card"
    data-never-store=""
    edits={edit @draft}
    key={1}
    on.submit={
      await Server.contacts.update(form)
      toasts.show("Saved", kind: :success)
    }
  >
    <hgroup>
      <h2>"For your swap partners"</h2>
      <p>
        "A household only sees this from when you agree a swap or a single day until its last day."
      </p>
    </hgroup>
    <div class="fields">
      <Field label="Phone" type="tel" autocomplete="tel" value={edit @draft.phone}/>
      <Field label="Address" autocomplete="street-address" value={edit @draft.address}/>
    </div>
    <label>
      "Care notes"
      <textarea
        value={edit @draft.care_notes}
        placeholder="Allergies, medicines, and who may pick up"
      ></textarea>
    </label>
    <footer><button class="primary">"Save details"</button></footer>
  </form>
}
