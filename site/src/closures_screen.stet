// The organizer's list of the days when school is closed, and how well each is covered.
import fields
import time { Date }
import extra/data_table
import ../../share/dates
import ../../src/board { Coverage }
import ../../src/coverage
import ../../src/rows { Reason }
import ./closure_forms { ClosureMenu, NewClosureForm }
import ./organize_layout { Organize }

view ClosuresScreen() at "/organize" in Organize {
  live days = await Server.coverage.by_day()

  <title>"Closure days"</title>
  <NewClosureForm/>
  <h2>"Closures ahead"</h2>
  <p class="muted">"Red means that there are more children to place than places left."</p>
  <ClosureTable days={@days}/>
}

data Row { day: Date, reason: Reason, covered: Int, unsolved: Int, room: Int, unanswered: Int }

Row is fields.Fields

view ClosureTable(days: List<Coverage>) {
  live rows = days.map((Coverage { day, reason, covered, unsolved, room, unanswered }) => {
    Row { day, reason, covered, unsolved, room, unanswered }
  })

  live columns = [
    data_table.column("day", "Day", cell_class: "closure-day"),
    data_table.column("reason", "Closed for", cell_class: "closure-reason"),
    data_table.column("covered", "Children covered"),
    data_table.column("unsolved", "Still to place", numeric: true, cell_class: "unsolved-count"),
    data_table.column("room", "Places left", numeric: true, cell_class: "room-count"),
    data_table.column(
      "unanswered",
      "Households to answer",
      numeric: true,
      cell_class: "unanswered-count",
    ),
    data_table.actions_column("Change"),
  ]
  live table = data_table.table(@rows, row => "{row.day}", @columns, default_sort: "day")

  <data_table.Table table={@table} label="Closures ahead" empty="No closures are listed yet.">
    view cell(row, field) {
      match field {
        "day" => "{dates.full(row.day)}"
        "covered" => <CoverageMeter row={row}/>
        "unsolved" => <span class.danger={row.unsolved > row.room}>"{row.unsolved}"</span>
        "actions" => <ClosureMenu day={row.day} reason={row.reason}/>
        else => "{@table.cell_text(row, field)}"
      }
    }
  </data_table.Table>
  <data_table.Footer table={@table}/>
}

view CoverageMeter(row: Row) {
  live needing = row.covered + row.unsolved

  <span class="coverage">
    <progress
      aria-label="Children covered on {dates.short(row.day)}"
      value="{row.covered}"
      max="{max(1, @needing)}"
    ></progress>
    <span class="meter-label">"{row.covered} of {@needing}"</span>
  </span>
}
