// The questions, as the housing office writes them.
import server/backend { Staff }
import ../share/question { Question }
import ./state { State }

export query list(_: Staff, db: State) -> List<Question> {
  db.questions.all().map(row => Question { id: row.key(), wording: row.value().wording })
}
