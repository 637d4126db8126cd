// The pairs that the office is keeping apart.
import calls
import extra/data_table { DataTable, actions_column, column }
import ../../src/keeping_apart { KeptApart }
import ./parts { OccupantCell, RowButton }

pub view KeptApartTable(rows: List<KeptApart>, on.undo) {
  live columns = [
    column("first.name", "Student", also_shows: ["first.email"]),
    column("second.name", "Kept apart from", also_shows: ["second.email"]),
    column("separation.since", "Since"),
    actions_column("Undo", width: 96),
  ]
  live table = data_table.table(
    rows,
    row => "{row.separation.first_id} {row.separation.second_id}",
    @columns,
    default_sort: "-separation.since",
  )

  <section class="kept-apart">
    <h2>"Kept apart"</h2>
    <p class="muted">
      "These are never drafted or placed together. They aren't told, and can still ask each other."
    </p>
    <DataTable table={@table} label="Kept apart" empty="Nobody is being kept apart.">
      view cell(row, field) {
        match field {
          "first.name" => <OccupantCell occupant={row.first}/>
          "second.name" => <OccupantCell occupant={row.second}/>
          "actions" => <UndoButton row={row} on.undo={await on.undo()}/>
          else => "{@table.cell_text(row, field)}"
        }
      }
    </DataTable>
  </section>
}

view UndoButton(row: KeptApart, on.undo) {
  live decision = calls.deciding_on(row.separation)

  <RowButton
    verb="Undo"
    subject="keeping {row.first.name} and {row.second.name} apart"
    on.click={
      await Server.keeping_apart.undo(@decision.seen)
      await on.undo()
    }
  />
}
