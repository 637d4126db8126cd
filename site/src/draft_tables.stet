// The parts of a draft.
import extra/data_table { DataTable, actions_column, column }
import ../../src/placement { DraftPair, Student }
import ./parts { RowButton }

pub view DraftPairs(pairs: List<DraftPair>, on.keep_apart: DraftPair) {
  live columns = [
    column("first.name", "Student", also_shows: ["first.email"]),
    column("second.name", "Roommate", also_shows: ["second.email"]),
    column("score", "Score"),
    actions_column("Keep apart", width: 128),
  ]
  live table = data_table.table(pairs, pair => pair.first.id, @columns)

  <section class="drafted">
    <h2>"Drafted pairs ({pairs.size.with_commas()})"</h2>
    <p class="muted">"Those with the fewest possible partners go first."</p>
    <DataTable table={@table} label="Drafted pairs" empty="No two students can be placed together.">
      view cell(pair, field) {
        match field {
          "first.name" => <StudentCell student={pair.first}/>
          "second.name" => <StudentCell student={pair.second}/>
          "score" => <strong>"{pair.score}%"</strong>
          else => <RowButton
            verb="Keep apart"
            subject="{pair.first.name} and {pair.second.name}"
            on.click={on.keep_apart(pair)}
          />
        }
      }
    </DataTable>
  </section>
}

view StudentCell(student: Student) {
  <div>
    <div class="name">{student.name}</div>
    <small class="muted">{student.email}</small>
  </div>
}

pub view StudentGroup(title: Str, students: List<Student>, ...section) {
  live columns = [column("name", "Name"), column("email", "Email")]
  live table = data_table.table(students, student => student.id, @columns)

  <section ...>
    <h2>"{title} ({students.size.with_commas()})"</h2>
    if students.is_empty() {
      <p class="muted">"Nobody."</p>
    } else {
      <DataTable table={@table} label={title}/>
    }
  </section>
}
