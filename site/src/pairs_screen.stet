// The housing office's list of pairings.
import calls
import extra/data_table { DataTable, actions_column, column }
import widgets/dialog
import ../../src/pairs { Pair }
import ./layout { Shell }
import ./parts { Heading, OccupantCell, RowButton }

view PairsScreen() at "/pairs" in Shell {
  live all = await Server.pairs.list()
  live columns = [
    column("first.name", "Student", also_shows: ["first.email"]),
    column("second.name", "Roommate", also_shows: ["second.email"]),
    column("since", "Paired"),
    column("made_by", "Made by", filter: true),
    column("score", "Score"),
    actions_column("End", width: 96),
  ]
  live table = data_table.table(@all, pair => pair.id, @columns, default_sort: "-since")

  <main class="flow">
    <Heading
      title="Pairs"
      detail="Students who chose each other or were placed, with their score at the time."
    >
      <a class="button" href="/pairs.csv" rel="external">"Download spreadsheet"</a>
    </Heading>
    <DataTable table={@table} label="Pairs" empty="Nobody has been paired yet.">
      view cell(pair, field) {
        match field {
          "first.name" => <OccupantCell occupant={pair.first}/>
          "second.name" => <OccupantCell occupant={pair.second}/>
          "made_by" => "{pair.made_by.title}"
          "score" => <strong>"{pair.score}%"</strong>
          "actions" => <EndButton pair={pair}/>
          else => "{@table.cell_text(pair, field)}"
        }
      }
    </DataTable>
  </main>
}

view EndButton(pair: Pair) {
  live decision = calls.deciding_on(pair)
  live names = "{pair.first.name} and {pair.second.name}"

  fn end() {
    detail = "{@names} will have no roommate, and can each join the list again. They'll be kept apart in drafts."
    if await dialog.confirm(
      "End this pairing?",
      detail: detail,
      accept: "End it",
      is_destructive: true,
    ) {
      await Server.pairs.end(@decision.seen)
    }
  }

  <RowButton verb="End" subject="the pairing of {@names}" on.click={await end()}/>
}
