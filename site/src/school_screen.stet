// Where an admin sets the school's name and time zone, and any organizer renames it.
import editing { Draft }
import locale
import text_search
import widgets/combobox
import widgets/toasts
import ../../src/account
import ../../src/school
import ./layout { Field }
import ./organize_layout { Organize }

view SchoolScreen() at "/organize/school" in Organize {
  live school = await Server.school.details()
  live zones = await Server.school.zone_names()
  live is_admin = await Server.account.is_admin()
  var draft = Draft.of(@school).preset((edit new) => {
    if @school is none { new.zone.set(locale.zone_name() else "UTC") }
  })

  live typed_zone = @draft.zone.text()

  <title>"The school"</title>
  if @school is none and not @is_admin { return }
  <form
    class="card"
    edits={edit @draft}
    key={1}
    on.submit={
      await Server.school.update(form)
      toasts.show("Saved", kind: :success)
    }
  >
    <Field label="School's name" value={edit @draft.name} required/>
    if @is_admin {
      <label form-part={edit @draft.zone}>
        "Time zone"
        <combobox.Combobox
          text={@typed_zone}
          options={@zones.filter(zone => text_search.contains(zone, @typed_zone))}
          no_options="Try the nearest large city."
          on.input={@draft.zone.set(value)}
          on.pick={@draft.zone.set(value)}
        >
          view row(zone) { {zone} }
        </combobox.Combobox>
      </label>
    } else {
      <p class="muted">"The time zone is {@typed_zone}. Only an admin can change it."</p>
    }
    <footer><button class="primary">"Save"</button></footer>
  </form>
}
