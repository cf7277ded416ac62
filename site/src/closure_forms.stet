// Adding a closure, renaming one and removing one.
import editing { Draft }
import icons { Icon }
import time { Date }
import widgets/dialog
import widgets/menus
import ../../share/dates
import ../../share/words
import ../../src/closures
import ../../src/rows { Reason }
import ./layout { Field }

pub view NewClosureForm() {
  <form
    class="card full-width"
    on.submit={
      await Server.closures.add(form)
      form.reset()
    }
  >
    <h2>"Add a closure"</h2>
    <div class="fields">
      <Field label="Reason" name="reason" placeholder="Teacher training" required/>
      <Field label="First day" name="first_day" type="date" required/>
      <Field label="Last day" name="last_day" type="date"/>
    </div>
    <div class="row">
      <button class="primary">"Add to the list"</button>
      <small class="muted">"For one day, leave the last day blank. A break skips weekends."</small>
    </div>
  </form>
}

pub view ClosureMenu(day: Date, reason: Reason) {
  var is_renaming = false

  action remove() {
    skip if running

    question = "Is school open on {dates.short(day)} after all?"
    detail = "Each swap or single day that uses it is canceled, along with a swap's other day. {words.calling_off_counts}"
    if await dialog.confirm(
      question,
      detail: detail,
      accept: "Remove the day",
      is_destructive: true,
    ) {
      await Server.closures.remove(day)
    }
  }

  <menus.Menu aria-label="Change {dates.short(day)}" class="ghost icon">
    view label() { <Icon name={icons.ellipsis}/> }
    <menus.MenuItem on.click={@is_renaming = true}>"Rename"</menus.MenuItem>
    <menus.MenuItem on.click={remove()}>"Remove"</menus.MenuItem>
  </menus.Menu>
  if @is_renaming {
    <RenameDialog day={day} reason={reason} on.close={@is_renaming = false}/>
  }
}

view RenameDialog(day: Date, reason: Reason, on.close) {
  var draft = Draft.of(reason)

  <dialog.Dialog aria-label="Rename a closure" on.close={on.close()}>
    <form
      edits={edit @draft}
      key={day}
      on.submit={
        await Server.closures.rename(day, form)
        on.close()
      }
    >
      <h2>{dates.short(day)}</h2>
      <Field label="New reason" value={edit @draft} required autofocus/>
      <footer>
        <button type="button" on.click={on.close()}>"Cancel"</button>
        <button class="primary">"Save"</button>
      </footer>
    </form>
  </dialog.Dialog>
}
