// The organizer's list of accounts. For anyone else the query is refused, and they get the error
// page.
import calls
import fields
import icons { Icon }
import extra/data_table
import widgets/menus
import ../../src/account
import ../../src/people { Person }
import ../../src/roles { Role }
import ../../src/roster { Entry }
import ./layout { Field }
import ./organize_layout { Organize }
import ./removal_dialog { RemovalDialog }

view PeopleScreen() at "/organize/people" in Organize {
  live everyone = await Server.people.list()
  live is_admin = await Server.account.is_admin()
  var disabling: Person? = none

  action disable(person: Person) {
    overlap if running

    if person.removed_with_them is not none {
      @disabling = person
      return
    }

    await Server.people.set_disabled(person.id, true, may_remove_household: false)
  }

  action disable_and_remove(person: Person, household: Entry) {
    overlap if running

    @disabling = none
    await Server.people.set_disabled(person.id, true, may_remove_household: true)

    // That leaves it in if another adult has joined since the question was asked.
    // allow(unchecked-edit): the household's own edits mustn't stop this.
    await Server.roster.remove(calls.Seen.of(household))
  }

  <title>"Accounts"</title>
  <InviteForm is_admin={@is_admin}/>
  <h2>"Accounts"</h2>
  <p class="muted">
    "Disabling the last adult who can sign in removes their household too. Otherwise its swaps stay."
  </p>
  <PeopleTable everyone={@everyone} is_admin={@is_admin} on.disable={disable(value)}/>
  if @disabling is some(person) and person.removed_with_them is some(household) {
    <RemovalDialog
      title="Disable {person.name}, and remove {household.profile.name}?"
      detail="Nobody else there can sign in, so that household is removed too. Any swaps or single days that it has ahead are canceled, and enabling the account won't undo that."
      accept="Disable and remove"
      on.confirm={disable_and_remove(person, household)}
      on.close={@disabling = none}
    />
  }
}

view InviteForm(is_admin: Bool) {
  <form
    class="card full-width"
    on.submit={
      await Server.people.invite(form)
      form.reset()
    }
  >
    <h2>"Invite someone"</h2>
    <div class="fields">
      <Field label="Their name" name="name" required autocomplete="off"/>
      <Field label="Their email" name="email" type="email" required autocomplete="off"/>
      <label>
        "Their role"
        <select name="role">
          for role in Role.all.filter(it => is_admin or it is :parent) key role {
            <option value={role}>{role.name}</option>
          }
        </select>
      </label>
    </div>
    <div class="row">
      <button class="primary">"Invite"</button>
      if is_admin {
        <small class="muted">
          "An admin can demote or disable any other admin, including you."
        </small>
      }
    </div>
  </form>
}

data Row { id: Text, name: Text, email: Text, role: Text, status: Text }

Row is fields.Fields

fn status(person: Person) -> Text {
  if person.is_disabled { "Disabled" } else if person.is_invited { "Invited" } else { "Active" }
}

view PeopleTable(everyone: List<Person>, is_admin: Bool, on.disable: Person) {
  live rows = everyone.map(it => Row {
    id: it.id,
    name: it.name,
    email: it.email,
    role: it.role.name,
    status: status(it),
  })

  live columns = [
    data_table.column("name", "Name"),
    data_table.column("email", "Email"),
    data_table.column("role", "Role"),
    data_table.column("status", "Status"),
    data_table.actions_column("Change"),
  ]
  live table = data_table.table(@rows, row => row.id, @columns, default_sort: "name")

  <data_table.Search table={@table}/>
  <data_table.Table table={@table} label="Accounts">
    view cell(row, field) {
      if field != "actions" {
        "{@table.cell_text(row, field)}"
      } else if everyone.first_where(it => it.id == row.id) is some(person) and person.may_change {
        <PersonMenu person={person} is_admin={is_admin} on.disable={on.disable(person)}/>
      }
    }
  </data_table.Table>
  <data_table.Footer table={@table}/>
}

view PersonMenu(person: Person, is_admin: Bool, on.disable) {
  <menus.Menu aria-label="Change {person.email}" class="ghost icon">
    view label() { <Icon name={icons.ellipsis}/> }
    for role in Role.all.filter(it => is_admin and it != person.role) key role {
      <menus.MenuItem on.click={Server.people.set_role(person.id, role)}>
        "Make {role.name}"
      </menus.MenuItem>
    }
    if person.is_disabled {
      <menus.MenuItem
        on.click={Server.people.set_disabled(person.id, false, may_remove_household: false)}
      >
        "Enable"
      </menus.MenuItem>
    } else {
      <menus.MenuItem on.click={on.disable()}>"Disable"</menus.MenuItem>
    }
    if person.is_invited {
      <menus.MenuItem on.click={Server.people.withdraw(person.id)}>
        "Withdraw the invitation"
      </menus.MenuItem>
    }
  </menus.Menu>
}
