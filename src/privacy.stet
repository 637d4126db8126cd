// Proves that the reply or the refusal that a write gets doesn't depend on what's hidden from its
// caller. Each proof makes it in two states that look the same to them. Nothing calls this code.
import calls { Edit, Seen }
import server/backend { Staff, Tx, User }
import ../share/answer { Answer }
import ../share/question { Question, Wording }
import ./answers
import ./daily_limit
import ./keeping_apart { Separation }
import ./listing { Intro, LowestScore }
import ./matches { Match }
import ./pairing
import ./pairs { Pair }
import ./placement { Proposal }
import ./questions
import ./requests { Note, Request }
import ./scoring { Answers }
import ./state { SavedRequest, State }

// These are all the mutations but those for accounts. Add a case for each new one.
pub type Write =
  | save_answer(Seen<Question>, Edit<Answer?>)
  | join(Intro, LowestScore?)
  | set_intro(Edit<Intro>)
  | agree(Edit<LowestScore?>)
  | take_back_agreement
  | leave
  | send(Seen<Match>, Note)
  | confirm(Seen<Request>)
  | withdraw(Seen<Request>)
  | decline(Seen<Request>)
  | take_back_no(Text)
  | accept(Seen<Request>)

pub type OfficeWrite =
  | add(Wording)
  | add_suggested
  | reword(Text, Edit<Wording>)
  | delete(Seen<Question>)
  | set_retired(Text, Bool)
  | end_pairing(Seen<Pair>)
  | keep_apart(Text, Text)
  | undo_keeping_apart(Seen<Separation>)

// Two states can look the same to a student however other people's answers, requests and
// agreements differ, and whoever is kept apart, as long as that moves no score of the student's
// own.
spec fn look_the_same(one: State, other: State, viewer: Text) -> Bool {
  identical(other, State {
    ..one,
    answers: other.answers,
    requests: other.requests,
    listed: other.listed,
    kept_apart: other.kept_apart,
  })
    and identical(one.answers.row(viewer), other.answers.row(viewer))
    and one.listed.row(viewer) == other.listed.row(viewer)
    and every id: Text {
      one.fit_between(viewer, id) == other.fit_between(viewer, id)
        and one.listed.row(id)?.intro == other.listed.row(id)?.intro
        and one.requests.row((viewer, id)) == other.requests.row((viewer, id))
        and one.requests.row((id, viewer)) == other.requests.row((id, viewer))
    }
}

// Drafts aside, all that shows to an officer is which questions have an answer, and who has agreed.
spec fn look_the_same_to_the_office(one: State, other: State) -> Bool {
  identical(other, State {
    ..one,
    answers: other.answers,
    requests: other.requests,
    listed: other.listed,
  })
    and every id: Text {
      one.is_answered(id) == other.is_answered(id)
        and one.listed.has(id) == other.listed.has(id)
        and one.has_agreed(id) == other.has_agreed(id)
    }
}

pub fn tells_a_student_nothing(
  edit one: State,
  edit other: State,
  edit tx: Tx,
  user: User,
  write: Write,
) -> ProofOnly<Bool> fails nothing {
  proved require look_the_same(one, other, user.id)
  claim result

  proof {
    if write is :send(seen, _) {
      daily_limit.goes_by_own_requests(one, other, user.id, seen.value.id, tx.now)
    }
  }

  match write {
    :save_answer(seen, change) =>
      end_alike(edit one, edit other, db => answers.save(user, edit db, seen, change))
    :join(intro, lowest) => end_alike(
      edit one,
      edit other,
      db => listing.join(user, edit db, edit tx, intro, lowest_score: lowest),
    )
    :set_intro(change) =>
      end_alike(edit one, edit other, db => listing.set_intro(user, edit db, change))
    :agree(change) => end_alike(edit one, edit other, db => listing.agree(user, edit db, change))
    :take_back_agreement =>
      end_alike(edit one, edit other, db => listing.take_back_agreement(user, edit db))
    :leave => end_alike(edit one, edit other, db => listing.leave(user, edit db))
    :send(seen, note) =>
      end_alike(edit one, edit other, db => requests.send(user, edit db, edit tx, seen, note))
    :confirm(seen) => end_alike(edit one, edit other, db => requests.confirm(user, edit db, seen))
    :withdraw(seen) => end_alike(edit one, edit other, db => requests.withdraw(user, edit db, seen))
    :decline(seen) => end_alike(edit one, edit other, db => requests.decline(user, edit db, seen))
    :take_back_no(id) =>
      end_alike(edit one, edit other, db => requests.take_back_no(user, edit db, id))
    :accept(seen) =>
      end_alike(edit one, edit other, db => pairing.accept(user, edit db, edit tx, seen))
  }
}

pub fn tells_an_officer_nothing(
  edit one: State,
  edit other: State,
  edit tx: Tx,
  staff: Staff,
  write: OfficeWrite,
) -> ProofOnly<Bool> fails nothing {
  proved require look_the_same_to_the_office(one, other)
  claim result

  match write {
    // The reply to this one is a new id, which is never the same twice.
    :add(wording) =>
      end_alike(edit one, edit other, db => { _ = questions.add(staff, edit db, edit tx, wording) })
    :add_suggested =>
      end_alike(edit one, edit other, db => questions.add_suggested(staff, edit db, edit tx))
    :reword(id, change) =>
      end_alike(edit one, edit other, db => questions.reword(staff, edit db, id, change))
    :delete(seen) => end_alike(edit one, edit other, db => questions.delete(staff, edit db, seen))
    :set_retired(id, is_retired) =>
      end_alike(edit one, edit other, db => questions.set_retired(staff, edit db, id, is_retired))
    :end_pairing(seen) =>
      end_alike(edit one, edit other, db => pairs.end(staff, edit db, edit tx, seen))
    :keep_apart(first, second) => end_alike(
      edit one,
      edit other,
      db => keeping_apart.add(staff, edit db, edit tx, first, second),
    )
    :undo_keeping_apart(seen) =>
      end_alike(edit one, edit other, db => keeping_apart.undo(staff, edit db, seen))
  }
}

// Confirming shows which pairs are possible partners and at what score, but never why two aren't.
pub fn tells_no_reason_for_skipping(
  edit one: State,
  edit other: State,
  edit tx: Tx,
  staff: Staff,
  proposals: List<Proposal>,
) -> ProofOnly<Bool> fails nothing {
  proved require every it in proposals {
    one.placement_score(it.first_id, it.second_id)
      == other.placement_score(it.first_id, it.second_id)
  }

  claim result

  end_alike(edit one, edit other, db => placement.confirm(staff, edit db, edit tx, proposals))
}

fn end_alike<T, E>(
  edit one: State,
  edit other: State,
  write: fn(edit State) -> T fails E,
) -> ProofOnly<Bool> {
  (first, second) = (outcome(() => write(edit one)), outcome(() => write(edit other)))
  proof_only(identical(first, second))
}

type Outcome<T, E> = replied(T) | refused(E)

fn outcome<T, E>(call: fn() -> T fails E) -> Outcome<T, E> {
  reply = call() catch refusal { return :refused(refusal) }
  :replied(reply)
}
