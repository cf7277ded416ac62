// The adults in a household, and the way to invite another or to leave.
import avatar { Avatar }
import widgets/dialog
import ../../src/adults { Adult, Adults }
import ./layout { Field }

pub view AdultsCard(adults: Adults, may_invite: Bool) {
  <div class="card stack">
    <hgroup>
      <h2>"Adults"</h2>
      <p>"Each of you signs in separately, and can answer and swap for the household."</p>
    </hgroup>
    <ul class="list">
      for adult in adults.joined { <AdultRow adult={adult}/> }
      for email in adults.invited key email {
        <li>
          <div>{email} <small>"Invited"</small></div>
          <button
            class="ghost"
            aria-label="Withdraw {email}"
            on.click={await Server.adults.withdraw(email)}
          >
            "Withdraw"
          </button>
        </li>
      }
    </ul>
    if may_invite {
      <form
        on.submit={
          await Server.adults.invite(form)
          form.reset()
        }
      >
        <Field label="Another adult's email" name="email" type="email" required autocomplete="off"/>
        <footer><button>"Invite them"</button></footer>
      </form>
    }
  </div>
}

view AdultRow(adult: Adult) {
  action leave() {
    skip if running

    is_last = await Server.adults.is_last()
    detail = if is_last {
      "No other adult in it can sign in, so it leaves the swap, and its contact details are deleted."
    } else {
      "The other adults keep the household and its swaps."
    }

    if await dialog.confirm(
      "Leave this household?",
      detail: detail,
      accept: "Leave it",
      is_destructive: true,
    ) {
      await Server.adults.remove(adult.id)
    }
  }

  action remove() {
    skip if running

    if await dialog.confirm("Remove {adult.name}?", accept: "Remove them", is_destructive: true) {
      await Server.adults.remove(adult.id)
    }
  }

  <li class="adult">
    <Avatar name={adult.name}/>
    <div>{adult.name}</div>
    if adult.is_me {
      <button class="ghost" on.click={leave()}>"Leave"</button>
    } else {
      <button class="ghost" aria-label="Remove {adult.name}" on.click={remove()}>"Remove"</button>
    }
  </li>
}
