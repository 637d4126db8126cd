// An officer's first screen, which shows how the search is going.
import extra/data_table { DataTable, FilterOption, column }
import ../../src/students { Stage, StudentRow }
import ./layout { Shell }
import ./parts { Heading }

view StudentsScreen() at "/students" in Shell {
  live roster = await Server.students.roster()

  <main class="flow">
    <Heading
      title="Students"
      detail="How far everyone has got. The housing office doesn't see their answers."
    />
    if @roster.asked == 0 {
      <div class="alert warning">
        <p>
          "Students can't begin until there's something to answer. "
          <a href="/questions">"Write the questions"</a>
        </p>
      </div>
    }
    <dl class="stats">
      for stage in Stage.all key stage {
        <div>
          <dt>{stage.title}</dt><dd>"{@roster.students.count(it => it.stage == stage)}"</dd>
        </div>
      }
    </dl>
    <StudentTable rows={@roster.students} asked={@roster.asked}/>
  </main>
}

view StudentTable(rows: List<StudentRow>, asked: Int) {
  live stages = Stage.all.map(stage => FilterOption { value: stage.name, label: stage.title })
  live columns = [
    column("name", "Name"),
    column("email", "Email"),
    column("stage", "Stage", options: @stages),
    column("has_agreed", "Agreed to be placed", filter: true),
    column("answered", "Answered"),
  ]
  live table = data_table.table(rows, row => row.id, @columns, default_sort: "name")

  <DataTable
    table={@table}
    label="Students"
    empty="No students yet. Send them this site's address, or invite them from Accounts."
  >
    view cell(row, field) {
      match field {
        "stage" => <span class="badge {tone(row.stage)}">{row.stage.title}</span>
        "answered" => "{row.answered} of {asked}"
        else => "{@table.cell_text(row, field)}"
      }
    }
  </DataTable>
}

table tone(stage: Stage) -> Literal {
  :answering or :not_listed => ""
  :looking                  => "primary"
  :no_matches               => "warning"
  :paired                   => "success"
}
