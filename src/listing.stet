// Joining and leaving the list of those who are looking for a roommate, and agreeing to be placed.
import calls { Edit }
import server/backend { Tx, User }
import ./access
import ./account
import ./state { Listing, State }

pub type Intro = state.Message
pub type LowestScore = state.LowestScore

pub data Roommate { id: Text, name: Text, score: Int, since: Moment, is_placed: Bool }

pub type Standing = off_the_list | listed(intro: Intro) | paired(roommate: Roommate)

// `next_question` is the id of the first that the student hasn't answered. They have a
// `lowest_score` while they agree to be placed.
pub data Progress {
  standing: Standing,
  asked: Int,
  answered: Int,
  next_question: Text?,
  lowest_score: LowestScore? = none,
}

export query progress(user: User, db: State) -> Progress {
  claim if succeeds and db.is_valid() {
    (result.standing is :paired(_)) == db.pairings.has(user.id)
  }

  claim if succeeds and result.standing is :paired(shown) {
    db.pairings.row(user.id) is some(mine)
      and shown.id == mine.roommate
      and shown.score == mine.score
      and shown.is_placed == (mine.made_by is :office)
  }

  // The roommate's own screen is drawn from their row, so it names this student, at this score.
  claim if succeeds and result.standing is :paired(shown) and db.is_valid() {
    db.pairings.row(shown.id) is some(theirs)
      and theirs.roommate == user.id
      and theirs.score == shown.score
  }

  claim if succeeds { result.lowest_score == db.listed.row(user.id)?.lowest_score }

  me = access.student(user)
  (asked, left) = (db.asked_ids(), unanswered(db, me))
  Progress {
    standing: standing(db, me),
    asked: asked.size,
    answered: asked.size - left.size,
    next_question: left.first(),
    lowest_score: db.listed.get(me.id)?.lowest_score,
  }
}

export mutation join(
  user: User,
  edit db: State,
  edit tx: Tx,
  intro: Intro,
  lowest_score: LowestScore? = none,
) {
  claim if succeeds { db.listed.row(user.id) == Listing { intro, lowest_score } }

  me = access.student_as_of_now(user, tx)
  if db.pairings.has(me.id) { fail calls.invalid("You already have a roommate.") }
  if db.listed.has(me.id) { fail calls.invalid("You're already on the list.") }
  if db.asked_ids().is_empty() {
    fail calls.invalid("The housing office hasn't written any questions yet.")
  }

  if not unanswered(db, me).is_empty() {
    fail calls.invalid("Answer every question before you join the list.")
  }

  db.listed.put(me.id, Listing { intro, lowest_score })
}

export mutation set_intro(user: User, edit db: State, change: Edit<Intro>) -> Intro {
  claim db.listed.row(user.id)?.lowest_score == (old db).listed.row(user.id)?.lowest_score

  me = access.student(user)
  saved = own_listing(db, me)
  intro = change.over(saved.intro)
  db.listed.put(me.id, Listing { ..saved, intro })
  intro
}

// Agrees to be placed, or changes the lowest score.
export mutation agree(user: User, edit db: State, change: Edit<LowestScore?>) -> LowestScore? {
  claim if succeeds {
    result is not none and db.listed.row(user.id)?.lowest_score == result
  }

  me = access.student(user)
  saved = own_listing(db, me)
  lowest_score = change.over(saved.lowest_score)
  if lowest_score is none {
    fail calls.invalid("Enter the lowest score that you'd take.")
  }

  db.listed.put(me.id, Listing { ..saved, lowest_score })
  lowest_score
}

// This takes nothing from the screen, so that an old one can't hold a student to their agreement.
export mutation take_back_agreement(user: User, edit db: State) {
  claim succeeds == (not access.is_officer(user) and (old db).listed.has(user.id))
  claim if succeeds {
    db.listed.row(user.id) is some(listing) and listing.lowest_score is none
  }

  me = access.student(user)
  saved = own_listing(db, me)
  db.listed.put(me.id, Listing { ..saved, lowest_score: none })
}

export mutation leave(user: User, edit db: State) {
  claim if not access.is_officer(user) { succeeds and not db.listed.has(user.id) }

  db.take_off_list(access.student(user).id)
}

fn own_listing(db: State, me: access.Student) -> Listing {
  db.listed.get(me.id) else fail calls.invalid("You're no longer on the list.")
}

fn standing(db: State, me: access.Student) -> Standing {
  if db.listed.get(me.id) is some(listing) { return :listed(listing.intro) }
  state.Pairing { roommate: id, score, since, made_by } =
    db.pairings.get(me.id) else return :off_the_list
  :paired(Roommate {
    id,
    name: account.name_of(db, id),
    score,
    since,
    is_placed: made_by is :office,
  })
}

fn unanswered(db: State, me: access.Student) -> List<Text> {
  answers = access.own_answers(db, me)
  db.asked_questions().map(question => question.id).filter(id => not answers.has(id))
}
