// The organizer's list of the days when school is closed.
import editing { Draft }
import icons { Icon }
import widgets/dialog
import ../../share/dates
import ../../src/closures { ClosedDay }
import ./layout { Field }
import ./organize_layout { Organize }

view ClosuresScreen() at "/organize" in Organize {
  live closures = await Server.closures.upcoming()

  <title>"Closure days"</title>
  <NewClosureForm/>
  if @closures.is_empty() { <p class="empty">"No closures are listed yet."</p> }
  <ul class="list">
    for closure in @closures {
      <li>
        <div>
          <b class="closure-day">{dates.short(closure.day)}</b>
          <small class="closure-reason">{closure.reason}</small>
        </div>
        <ClosureButtons closure={closure}/>
      </li>
    }
  </ul>
}

view NewClosureForm() {
  <form
    class="card"
    on.submit={
      await Server.closures.add(form)
      form.reset()
    }
  >
    <div class="fields">
      <Field label="Reason" name="reason" placeholder="Teacher training" required/>
      <Field label="First day" name="first_day" type="date" required/>
      <Field label="Last day" name="last_day" type="date"/>
    </div>
    <div class="row">
      <button class="primary">"Add to the list"</button>
      <small class="muted">"For one day, leave the last day blank. A break skips weekends."</small>
    </div>
  </form>
}

view ClosureButtons(closure: ClosedDay) {
  live day = dates.short(closure.day)
  var is_renaming = false

  <button class="ghost icon" aria-label="Rename {@day}" on.click={@is_renaming = true}>
    <Icon name={icons.pencil}/>
  </button>
  <button
    class="ghost icon"
    aria-label="Remove {@day}"
    on.click={
      question = "Is school open on {@day} after all?"
      detail = "Each swap that uses it is canceled, along with its other day."
      if await dialog.confirm(
        question,
        detail: detail,
        accept: "Remove the day",
        is_destructive: true,
      ) {
        await Server.closures.remove(closure.day)
      }
    }
  >
    <Icon name={icons.trash_2}/>
  </button>
  if @is_renaming {
    <RenameDialog closure={closure} on.close={@is_renaming = false}/>
  }
}

view RenameDialog(closure: ClosedDay, on.close) {
  var draft = Draft.of(closure.reason)

  <dialog.Dialog aria-label="Rename a closure" on.close={on.close()}>
    <form
      edits={edit @draft}
      key={closure.day}
      on.submit={
        await Server.closures.rename(closure.day, form)
        on.close()
      }
    >
      <h2>{dates.short(closure.day)}</h2>
      <Field label="New reason" value={edit @draft} required autofocus/>
      <footer>
        <button type="button" on.click={on.close()}>"Cancel"</button>
        <button class="primary">"Save"</button>
      </footer>
    </form>
  </dialog.Dialog>
}
