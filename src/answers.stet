// A student's own answers.
import calls { Edit, Seen }
import server/backend { User }
import server/private_rows { Private }
import ../share/answer { Answer }
import ../share/question { Question }
import ./access
import ./scoring { SavedAnswer }
import ./state { State }

pub data AskedQuestion { question: Question, answer: Answer? }

export query mine(user: User, db: State) -> List<AskedQuestion> {
  answers = access.own_answers(db, access.student(user))
  db.asked_questions()
    .map(question => AskedQuestion { question, answer: answers.get(question.id).map(shown) })
}

// An officer can reword a question until its first answer is saved, so this takes the question as
// the student read it.
export mutation save(
  user: User,
  edit db: State,
  seen: Seen<Question>,
  change: Edit<Answer?>,
) -> Answer? {
  // What's scored is the answer that the student is told was saved, so a deal breaker stays one.
  claim if succeeds {
    result is some(told)
      and db.answers_of(user.id).get(seen.value.id) is some(saved)
      and saved.own == told.own
      and saved.could_live_with == told.could_live_with
      and saved.importance == told.importance
  }

  // Answering one question never loses a deal breaker on another, even a retired one.
  claim every id: Text {
    id == seen.value.id or db.answers_of(user.id).get(id) == (old db).answers_of(user.id).get(id)
  }

  me = access.student(user)
  question = db.asked_questions().first_where(it => it.id == seen.value.id)
    else fail calls.invalid("The housing office has stopped asking that question.")
  seen.check_unchanged(question)

  var answers = access.own_answers(db, me)
  answer = change.over(answers.get(question.id).map(shown))
    else fail calls.invalid("Choose your own answer first.")
  check_choices(question, answer)
  Answer { own, could_live_with, importance } = answer
  answers[question.id] = SavedAnswer { own, could_live_with, importance }
  db.answers.put(me.id, Private(me.id, answers))
  answer
}

fn shown(saved: SavedAnswer) -> Answer {
  Answer { own: saved.own, could_live_with: saved.could_live_with, importance: saved.importance }
}

fn check_choices(question: Question, answer: Answer) {
  offered = question.wording.choices.map(choice => choice.id)
  ticks = answer.could_live_with
  if not offered.has(answer.own) or offered.count(id => ticks.has(id)) != ticks.size {
    fail calls.invalid("Choose from the answers that the question offers.")
  }
}
