// The parts of a draft.
import extra/data_table { DataTable, actions_column, column }
import ../../src/pairs { Occupant }
import ../../src/placement { DraftPair, ListedStudent }
import ./parts { OccupantCell, RowButton }

pub view DraftPairs(pairs: List<DraftPair>, on.keep_apart: DraftPair) {
  live columns = [
    column("first.name", "Student", also_shows: ["first.email"]),
    column("second.name", "Roommate", also_shows: ["second.email"]),
    column("score", "Score"),
    actions_column("Keep apart", width: 128),
  ]
  live table = data_table.table(pairs, pair => pair.first.id, @columns)

  <section class="drafted">
    <h2>"Drafted pairs ({pairs.size.with_commas()})"</h2>
    <p class="muted">"Those with the fewest possible partners go first."</p>
    <DataTable table={@table} label="Drafted pairs" empty="No two students can be placed together.">
      view cell(pair, field) {
        match field {
          "first.name" => <OccupantCell occupant={as_occupant(pair.first)}/>
          "second.name" => <OccupantCell occupant={as_occupant(pair.second)}/>
          "score" => <strong>"{pair.score}%"</strong>
          else => <RowButton
            verb="Keep apart"
            subject="{pair.first.name} and {pair.second.name}"
            on.click={on.keep_apart(pair)}
          />
        }
      }
    </DataTable>
  </section>
}

// Disabling a student takes them off the list, so a draft has none to mark.
fn as_occupant(student: ListedStudent) -> Occupant {
  Occupant { name: student.name, email: student.email, is_disabled: false }
}

pub view StudentGroup(title: Str, students: List<ListedStudent>, ...section) {
  live columns = [column("name", "Name"), column("email", "Email")]
  live table = data_table.table(students, student => student.id, @columns)

  <section ...>
    <h2>"{title} ({students.size.with_commas()})"</h2>
    if students.is_empty() {
      <p class="muted">"Nobody."</p>
    } else {
      <DataTable table={@table} label={title}/>
    }
  </section>
}
