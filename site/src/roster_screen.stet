// The organizer's list of households. Those that are waiting to be let in come first.
import calls
import fields
import extra/data_table
import ../../share/words
import ../../src/balances { Totals }
import ../../src/roster { Entry }
import ./organize_layout { Organize }
import ./removal_dialog { RemovalDialog }

view RosterScreen() at "/organize/households" in Organize {
  live entries = await Server.roster.list()
  live totals = await Server.balances.totals()
  live waiting = @entries.filter(entry => entry.standing is :waiting)
  var removing: Entry? = none

  action remove(entry: Entry) {
    overlap if running

    @removing = none

    // allow(unchecked-edit): the household's own edits mustn't stop this.
    await Server.roster.remove(calls.Seen.of(entry))
  }

  <title>"Households"</title>
  if not @waiting.is_empty() {
    <h2>"Waiting to be let in"</h2>
    <ul class="list">
      for entry in @waiting { <Applicant entry={entry} on.remove={@removing = entry}/> }
    </ul>
  }
  <h2>"Households"</h2>
  <RosterTable
    entries={@entries.filter(entry => entry.standing is not :waiting)}
    totals={@totals}
    on.remove={@removing = value}
  />
  if @removing is some(entry) {
    <RemovalDialog
      title="Remove {entry.profile.name}?"
      detail="They won't see the other households. Any swaps or single days that they have ahead are canceled."
      accept="Remove the household"
      on.confirm={remove(entry)}
      on.close={@removing = none}
    />
  }
}

fn adults(entry: Entry) -> Text {
  entry.adults.map(adult => "{adult.name} ({adult.email})").join(", ")
}

view Applicant(entry: Entry, on.remove) {
  <li class="applicant">
    <div>
      <b>{entry.profile.name}</b>
      <small>{words.children(entry.profile.children)}</small>
      <small>{adults(entry)}</small>
      if not entry.profile.introduction.is_blank() { <p>{entry.profile.introduction}</p> }
    </div>
    <Decision entry={entry} on.remove={on.remove()}/>
  </li>
}

data Row {
  id: Text,
  name: Text,
  adults: Text,
  emails: Text,
  children: Int,
  owing: Int,
  owed: Int,
  standing: Text,
}

Row is fields.Fields

fn rows_for(entries: [Entry], totals: [Totals]) -> List<Row> {
  var unlisted = Map.of(totals, it => (it.id, it))
  var rows = List<Row>()
  for entry in entries {
    days = unlisted.swap_remove(entry.id)
    rows.push(Row {
      id: entry.id,
      name: entry.profile.name,
      adults: entry.adults.map(adult => adult.name).join(", "),
      emails: entry.adults.map(adult => adult.email).join(", "),
      children: entry.profile.children,
      owing: days?.owing else 0,
      owed: days?.owed else 0,
      standing: if entry.standing is :admitted { "In the swap" } else { "Removed" },
    })
  }

  // A household that all of its adults have left has no entry, but its balances stay.
  rows + unlisted.map((id, Totals { name, children, owing, owed, .. }) => {
    Row { id, name, adults: "", emails: "", children, owing, owed, standing: "Left" }
  })
}

view RosterTable(entries: List<Entry>, totals: List<Totals>, on.remove: Entry) {
  live rows = rows_for(entries, totals)

  live columns = [
    data_table.column("name", "Household"),
    data_table.column("adults", "Adults"),
    data_table.column("emails", "Email"),
    data_table.column("children", "Children", numeric: true),
    data_table.column("owing", "Days owing", numeric: true, cell_class: "days-owing"),
    data_table.column("owed", "Days owed", numeric: true, cell_class: "days-owed"),
    data_table.column("standing", "Status"),
    data_table.actions_column("Change", width: 120),
  ]
  live table = data_table.table(@rows, row => row.id, @columns, default_sort: "name")

  <data_table.Search table={@table}/>
  <data_table.Table
    table={@table}
    label="Households"
    empty="Send this site's address to your school's parents, and let them in here as they join."
  >
    view cell(row, field) {
      if field != "actions" {
        "{@table.cell_text(row, field)}"
      } else if entries.first_where(entry => entry.id == row.id) is some(entry) {
        <Decision entry={entry} on.remove={on.remove(entry)}/>
      }
    }
  </data_table.Table>
  <data_table.Footer table={@table}/>
}

view Decision(entry: Entry, on.remove) {
  live name = entry.profile.name
  live decision = calls.deciding_on(entry)

  if entry.standing is not :admitted {
    <button
      class.primary={entry.standing is :waiting}
      aria-label="Let in {@name}"
      on.click={await Server.roster.admit(@decision.seen)}
    >
      "Let in"
    </button>
  }
  if entry.standing is not :removed {
    <button class="ghost" aria-label="Remove {@name}" on.click={on.remove()}>"Remove"</button>
  }
}
