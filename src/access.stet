// Who may see and do what. Queries and mutations ask these functions, and don't test the user
// themselves. An export that's only for the housing office takes `Staff` instead.
import calls
import server/backend { Staff, Tx, User }
import ./drafting { Grid }
import ./roles { Role }
import ./scoring { Answers, Fit }
import ./state { SavedRequest, State }

pub fn is_officer(user: User) -> Bool { user.role >= Role.officer.rank() }

// The student who is calling. Only this module can make one, so nothing can ask as someone else.
pub check Student { pub readonly id: Text }

pub fn student(user: User) -> Student {
  claim succeeds == not is_officer(user)
  claim if succeeds { result.id == user.id }

  if is_officer(user) { fail calls.forbidden(only_for_students) }
  Student { id: user.id }
}

// `user` is who the caller was when their call arrived. By the time that it's saved, they may have
// been disabled or made an officer, and nothing would take them off the list a second time.
pub fn student_as_of_now(user: User, tx: Tx) -> Student {
  is_student = tx.members.get(user.id) is some(member)
    and member.role < Role.officer.rank()
    and not member.disabled
  if not is_student { fail calls.forbidden(only_for_students) }
  student(user)
}

const only_for_students = "That's only for students."

pub fn own_answers(db: State, me: Student) -> Answers { db.answers_of(me.id) }

pub data Candidate { id: Text, fit: Fit }

// Everyone who may be suggested to this student. Of their answers, only the fit gets out.
pub fn candidates(db: State, me: Student) -> List<Candidate> {
  claim every found in result { db.fit_between(me.id, found.id) == found.fit }
  claim every id in db.listed.all().keys() {
    if db.fit_between(me.id, id) is some(fit) { result.has(Candidate { id, fit }) }
  }

  claim result.map(it => it.id) == db.listed.all().keys().filter(id => db.are_a_match(me.id, id))
  claim every j in 0..result.size {
    every i in 0..j { result[i].id < result[j].id }
  } by {
    prove db.listed.all().keys().strictly_sorted((a, b) => a < b)
    prove db.listed.all()
      .keys()
      .filter(id => db.are_a_match(me.id, id))
      .strictly_sorted((a, b) => a < b)
    prove result.map(it => it.id).strictly_sorted((a, b) => a < b)
  }

  if not db.listed.has(me.id) { return [] }
  (asked, mine) = (db.asked_ids(), db.answers_of(me.id))
  db.listed.all().keys().filter_map(id => {
    if id == me.id { return none }
    some(Candidate { id, fit: try scoring.fit(asked, mine, db.answers_of(id)) })
  })
}

// Returns none unless the other student is a match.
pub fn fit_with(db: State, me: Student, other_id: Str) -> Fit? { db.fit_between(me.id, other_id) }

// The part of an answer that others may see.
pub data Habit { question_id: Text, choice: Int }

pub fn habits_of(db: State, me: Student, other_id: Str) -> List<Habit> {
  claim if not result.is_empty() {
    db.fit_between(me.id, other_id) is not none or db.roommate_of(me.id) == other_id
  }

  if fit_with(db, me, other_id) is none and db.roommate_of(me.id) != other_id { return [] }
  answers = db.answers_of(other_id)
  db.asked_ids()
    .filter_map(id => answers.get(id).map(it => Habit { question_id: id, choice: it.own }))
}

// The requests that this student has sent or received, each with its key.
pub fn own_requests(db: State, me: Student) -> List<((Text, Text), SavedRequest)> {
  db.requests.all_with_key(it => it.student, me.id).to_list()
}

// Drafts aside, this is all that an officer learns from the answers: how many each student has
// given, and who on the list has no match.
pub data Overview { answered: Map<Text, Int> = Map(), unmatched: Set<Text> = Set() }

pub fn overview(db: State, _: Staff) -> Overview {
  asked = db.asked_ids()
  var found = Overview {}, listed = Map<Text, Answers>()
  for id in db.answers.all().keys() {
    answers = db.answers_of(id)
    found.answered[id] = asked.count(question_id => answers.has(question_id))
    if db.listed.has(id) { listed[id] = answers }
  }

  for id, mine in listed {
    has_match = listed.any(
      (other_id, theirs) => other_id != id and scoring.fit(asked, mine, theirs) is not none
    )
    if not has_match { found.unmatched.add(id) }
  }

  found
}

// Returns none unless the two are possible partners, and doesn't say why they aren't.
pub fn placement_score(db: State, _: Staff, one: Text, other: Text) -> Int? {
  db.placement_score(one, other)
}

// The same for each two of these students.
pub fn partner_grid(db: State, _: Staff, ids: [Text]) -> Grid { db.partner_grid(ids) }
