// Joining and leaving the list of students who are looking for a roommate.
import calls { Edit }
import server/backend { Tx, User }
import ./access
import ./account
import ./state { Listing, State }

pub type Intro = state.Message

pub data Roommate { id: Text, name: Text, score: Int, since: Moment }

pub type Standing = off_the_list | listed(intro: Intro) | paired(roommate: Roommate)

// `next_question` is the id of the first that the student hasn't answered.
pub data Progress { standing: Standing, asked: Int, answered: Int, next_question: Text? }

export query progress(user: User, db: State) -> Progress {
  claim if succeeds and db.is_valid() {
    (result.standing is :paired(_)) == db.pairings.has(user.id)
  }

  claim if succeeds and result.standing is :paired(shown) {
    db.pairings.row(user.id) is some(mine)
      and shown.id == mine.roommate
      and shown.score == mine.score
  }

  // The roommate's own screen is drawn from their row, so it names this student, at this score.
  claim if succeeds and result.standing is :paired(shown) and db.is_valid() {
    db.pairings.row(shown.id) is some(theirs)
      and theirs.roommate == user.id
      and theirs.score == shown.score
  }

  me = access.student(user)
  (asked, left) = (db.asked_ids(), unanswered(db, me))
  Progress {
    standing: standing(db, me),
    asked: asked.size,
    answered: asked.size - left.size,
    next_question: left.first(),
  }
}

export mutation join(user: User, edit db: State, edit tx: Tx, intro: Intro) {
  me = access.student_as_of_now(user, tx)
  if db.pairings.has(me.id) { fail calls.invalid("You already have a roommate.") }
  if db.listed.has(me.id) { fail calls.invalid("You're already on the list.") }
  if db.asked_ids().is_empty() {
    fail calls.invalid("The housing office hasn't written any questions yet.")
  }

  if not unanswered(db, me).is_empty() {
    fail calls.invalid("Answer every question before you join the list.")
  }

  db.listed.put(me.id, Listing { intro })
}

export mutation set_intro(user: User, edit db: State, change: Edit<Intro>) -> Intro {
  me = access.student(user)
  saved = db.listed.get(me.id) else fail calls.invalid("You're no longer on the list.")
  intro = change.over(saved.intro)
  db.listed.put(me.id, Listing { intro })
  intro
}

export mutation leave(user: User, edit db: State) {
  claim if not access.is_officer(user) { succeeds and not db.listed.has(user.id) }

  db.take_off_list(access.student(user).id)
}

fn standing(db: State, me: access.Student) -> Standing {
  if db.listed.get(me.id) is some(listing) { return :listed(listing.intro) }
  state.Pairing { roommate: id, score, since } = db.pairings.get(me.id) else return :off_the_list
  :paired(Roommate { id, name: account.name_of(db, id), score, since })
}

fn unanswered(db: State, me: access.Student) -> List<Text> {
  answers = access.own_answers(db, me)
  db.asked_questions().map(question => question.id).filter(id => not answers.has(id))
}
