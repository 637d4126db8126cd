// The questions, as the housing office writes them.
import calls { Edit, Seen }
import server/backend { Staff, Tx }
import ../share/once_id { OnceId }
import ../share/question { Question, Wording }
import ./state { SavedQuestion, State }
import ./suggested_questions

pub data WrittenQuestion { question: Question, is_retired: Bool, answer_count: Int }

export query list(_: Staff, db: State) -> List<WrittenQuestion> {
  db.questions.all().map(row => WrittenQuestion {
    question: Question { id: row.key(), wording: row.value().wording },
    is_retired: row.value().is_retired,
    answer_count: db.answer_count(row.key()),
  })
}

export mutation add(
  _: Staff,
  edit db: State,
  edit tx: Tx,
  wording: Wording,
  _form_id: OnceId = 0,
) -> Text {
  claim identical(db.listed, old db.listed)

  id = tx.new_id()
  db.questions.insert(id, SavedQuestion { wording })
  id
}

export mutation add_suggested(_: Staff, edit db: State, edit tx: Tx) {
  claim identical(db.listed, old db.listed)

  if db.questions.size() > 0 { fail calls.invalid("Someone has already added questions.") }
  for wording in suggested_questions.all() {
    db.questions.insert(tx.new_id(), SavedQuestion { wording })
  }
}

export mutation reword(_: Staff, edit db: State, id: Text, change: Edit<Wording>) -> Wording {
  claim identical(db.listed, old db.listed)

  var saved = find_unanswered(db, id)
  saved.wording = change.over(saved.wording)
  db.questions.put(id, saved)
  saved.wording
}

export mutation delete(_: Staff, edit db: State, seen: Seen<Question>) {
  claim identical(db.listed, old db.listed)

  id = seen.value.id
  seen.check_unchanged(Question { id, wording: find_unanswered(db, id).wording })
  db.questions.remove(id)
}

export mutation set_retired(_: Staff, edit db: State, id: Text, is_retired: Bool) {
  claim identical(db.listed, old db.listed)

  db.questions.put(id, SavedQuestion { ..find(db, id), is_retired })
}

// New wording would change what the saved answers mean.
fn find_unanswered(db: State, id: Str) -> SavedQuestion {
  if db.answer_count(id) > 0 {
    fail calls.invalid("Someone has already answered that question. Retire it, and write another.")
  }

  find(db, id)
}

fn find(db: State, id: Str) -> SavedQuestion {
  db.questions.get(id) else fail calls.not_found("That question has been deleted.")
}
