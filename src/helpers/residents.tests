// Putting a student on the list, and reading what they're shown.
import calls { Edit, Seen }
import server/scenarios { TestClient }
import ../../share/answer { Answer, Importance }
import ../../share/question { Question }
import ../answers
import ../listing { LowestScore }
import ../matches
import ./accounts { invited }

pub data Resident { client: TestClient, id: Text }

// `given` has their own answer to each question, their ticks and how much it matters.
pub fn move_in(
  name: Str,
  asked: [Question],
  given: List<(Int, List<Int>, Importance)>,
) -> Resident {
  (client, id) = invited(name)
  for at, (own, ticks, importance) in given {
    give_answer(client, asked[at], own, ticks, importance)
  }

  client.send(Server.listing.join("I'm {name}."))
  Resident { client, id }
}

// Goes to bed early and ticks only that, so any two early birds match at 100%.
pub fn early_bird(name: Str, bedtime: Question, importance: Importance = :a_lot) -> Resident {
  move_in(name, [bedtime], [(0, [0], importance)])
}

// Returns the call that saves this answer over whatever the student has now.
pub fn answering(
  student: TestClient,
  question: Question,
  given: Answer,
) -> calls.ExportCall<Answer?> {
  asked = student.send(Server.answers.mine())
  saved = asked.first_where(it => it.question.id == question.id)?.answer
  Server.answers.save(Seen.of(question), Edit.of(saved, some(given)))
}

pub fn give_answer(
  student: TestClient,
  question: Question,
  own: Int,
  could_live_with: List<Int>,
  importance: Importance,
) {
  _ = student.send(answering(student, question, Answer { own, could_live_with, importance }))
}

pub fn agreeing(student: Resident, lowest: LowestScore) -> calls.ExportCall<LowestScore?> {
  Server.listing.agree(Edit.of(lowest_score_of(student), some(lowest)))
}

pub fn agree_at(student: Resident, lowest: LowestScore) {
  _ = student.client.send(agreeing(student, lowest))
}

pub fn stop_agreeing(student: Resident) {
  student.client.send(Server.listing.take_back_agreement())
}

pub const lowest_field = "Lowest score you'd take (0 to 100)"

pub fn lowest_score_of(student: Resident) -> LowestScore? {
  student.client.send(Server.listing.progress()).lowest_score
}

pub fn suggested_to(student: Resident) -> List<Text> {
  student.client.send(Server.matches.list("", 99)).best.map(it => "{it.name} {it.scores.pair}")
}

pub fn roommate_of(student: Resident) -> Text {
  standing = student.client.send(Server.listing.progress()).standing
  if standing is :paired(roommate) { roommate.name } else { "" }
}

pub fn paired_at(student: Resident) -> Int? {
  standing = student.client.send(Server.listing.progress()).standing
  if standing is :paired(roommate) { roommate.score } else { none }
}
