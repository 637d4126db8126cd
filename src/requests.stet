// Asking someone to be your roommate, confirming that or taking it back, and saying no or
// taking that back. pairing.stet has the yes.
import calls { Seen }
import server/backend { Tx, User }
import ./access { Student }
import ./account
import ./daily_limit
import ./matches { Match }
import ./news
import ./state { SavedRequest, State }

pub type Note = state.Message
pub type Status = state.RequestStatus

// A request, as one of its two students sees it. It has a `score` while it waits and the two are a
// match. `agreed_score` is the one that its sender last agreed to.
pub data Request {
  other_id: Text,
  name: Text,
  is_incoming: Bool,
  note: Text,
  sent_at: Moment,
  status: Status,
  score: Int?,
  agreed_score: Int?,
}

// The newest come first.
export query mine(user: User, db: State) -> List<Request> {
  // A student is shown the requests that they sent or received, and no others.
  claim if succeeds {
    every shown in result {
      is_saved(db, user.id, shown) and shows_agreed_score(db, user.id, shown)
    }
  }

  claim if succeeds {
    every key: (Text, Text) {
      if db.requests.has(key) and (key.0 == user.id or key.1 == user.id) {
        result.any(it => key_of(user.id, it) == key)
      }
    }
  }

  claim if succeeds {
    every shown in result {
      if shown.status is :pending and db.are_a_match(user.id, shown.other_id) {
        shown.score is some(score) and score == db.pair_score(user.id, shown.other_id)
      } else {
        shown.score is none
      }
    }
  }

  me = access.student(user)
  shown = access.own_requests(db, me).map(((key, saved)) => describe(db, me, key, saved))
  shown.sorted_by(request => request.sent_at).reversed()
}

spec fn key_of(viewer: Text, shown: Request) -> (Text, Text) {
  if shown.is_incoming { (shown.other_id, viewer) } else { (viewer, shown.other_id) }
}

spec fn is_saved(db: State, viewer: Text, shown: Request) -> Bool {
  db.requests.row(key_of(viewer, shown)) is some(saved)
    and saved.note == shown.note
    and saved.sent_at == shown.sent_at
    and saved.status == shown.status
}

pub spec fn shows_agreed_score(db: State, viewer: Text, shown: Request) -> Bool {
  db.requests.row(key_of(viewer, shown))?.agreed_score == shown.agreed_score
}

// Whether this is an up-to-date view of a request that's waiting, leaving aside its scores.
pub spec fn shows_waiting_request(db: State, viewer: Text, shown: Request) -> Bool {
  is_saved(db, viewer, shown)
    and shown.status is :pending
    and shown.name == account.name_of(db, shown.other_id)
}

export mutation send(user: User, edit db: State, edit tx: Tx, seen: Seen<Match>, note: Note) {
  claim if succeeds {
    db.requests.row((user.id, seen.value.id)) is some(saved)
      and saved.status is :pending
      and saved.note == note
      and saved.agreed_score == seen.value.scores.pair
  }

  claim if succeeds { db.recent_requests(user.id, tx.now).size <= 10 }

  (me, id) = (access.student(user), seen.value.id)
  fit = access.fit_with(db, me, id) else fail calls.invalid(no_longer_a_match)
  seen.check_unchanged(matches.describe(db, id, fit))
  (sent, received) = (db.request_status(me.id, id), db.request_status(id, me.id))
  if reason_not_to_ask(sent, received) is some(reason) { fail calls.invalid(reason) }
  daily_limit.check(db, me, id, tx.now)

  clear_no(edit db, me, id)  // Asking someone takes back your own no.

  // Asking again and again mustn't fill someone's inbox.
  is_repeat = db.requests.get((me.id, id)) is some(last) and tx.now - last.sent_at < 24h
  if not is_repeat { news.tell(edit tx, id, :asked) }
  db.requests.put((me.id, id), SavedRequest {
    note,
    sent_at: tx.now,
    status: :pending,
    agreed_score: fit.score(),
  })

  // Whoever counts now either counted before or is the one who has just been asked.
  spec others = (old db).recent_requests(user.id, tx.now).filter(key => key.1 != seen.value.id)
  proof pigeonhole(
    db.recent_requests(user.id, tx.now),
    key => key,
    others + [(user.id, seen.value.id)],
  )
}

pub const no_longer_a_match = "You two are no longer a match. One of you has found a roommate, left the list or changed an answer."

table reason_not_to_ask(sent: Status?, received: Status?) -> Str? {
  _               | some(:pending) => "They've already asked you, so you only have to accept."
  some(:pending)  | _              => "You've already asked them."
  some(:declined) | _              => "They've declined, so you can't ask them again unless they take that back."
  _               | _              => none
}

// The sender agrees to the score on their screen. This isn't asking, so it sends no mail.
export mutation confirm(user: User, edit db: State, seen: Seen<Request>) {
  spec key = (user.id, seen.value.other_id)
  claim if succeeds {
    (old db).requests.row(key) is some(was)
      and db.requests.row(key) == SavedRequest { ..was, agreed_score: seen.value.score }
  }

  claim if not access.is_officer(user)
      and (old db).are_a_match(key.0, key.1)
      and shows_waiting_request(old db, user.id, seen.value)
      and shows_agreed_score(old db, user.id, seen.value)
      and not seen.value.is_incoming
      and seen.value.score is some(score)
      and score == (old db).pair_score(key.0, key.1) {
    succeeds
  }

  // Agreeing to one score agrees to no other.
  claim db.requests.differs_only_at(old db.requests, key)

  (me, id) = (access.student(user), seen.value.other_id)
  request = waiting_request(db, me, (me.id, id))
  if request.score is none { fail calls.invalid(no_longer_a_match) }
  seen.check_unchanged(request)
  _ = db.requests.update((me.id, id), saved => { saved.agreed_score = request.score })
}

export mutation withdraw(user: User, edit db: State, seen: Seen<Request>) {
  claim if succeeds {
    db.requests.row((user.id, seen.value.other_id))?.status == :withdrawn
  }

  // While a request waits, nothing that its recipient does can hold the sender to it.
  claim if not access.is_officer(user)
      and shows_waiting_request(old db, user.id, seen.value)
      and not seen.value.is_incoming
      and seen.value.other_id != user.id {
    succeeds
  }

  (me, id) = (access.student(user), seen.value.other_id)
  waiting = waiting_request(db, me, (me.id, id))

  // The recipient can move the score at will, so it mustn't stop a withdrawal.
  Request { score, agreed_score, .. } = seen.value
  seen.check_unchanged(Request { ..waiting, score, agreed_score })
  db.set_request_status(me.id, id, :withdrawn)
}

// A no is said to the sender, who can change their request at will. So only who it's from has to
// be as it was seen.
export mutation decline(user: User, edit db: State, seen: Seen<Request>) {
  claim if succeeds {
    db.requests.row((seen.value.other_id, user.id))?.status == :declined
  }

  // A no leaves no request of your own for them to accept.
  claim if succeeds {
    db.requests.row((user.id, seen.value.other_id))?.status != :pending
  }

  // Until the recipient has answered, nothing can keep them from saying no, however old their
  // screen is and whoever has left the list.
  claim succeeds
    == (not access.is_officer(user)
      and seen.value.is_incoming
      and seen.value.name == account.name_of(old db, seen.value.other_id)
      and (old db).requests.row((seen.value.other_id, user.id)) is some(saved)
      and saved.status is :pending | :withdrawn | :closed)

  (me, id) = (access.student(user), seen.value.other_id)
  status = find(db, (id, me.id)).status
  if status is not :withdrawn | :closed { check_waiting(status) }
  seen.check_unchanged(Request { ..seen.value, name: account.name_of(db, id), is_incoming: true })
  db.set_request_status(id, me.id, :declined)
  if db.request_status(me.id, id) == :pending { db.set_request_status(me.id, id, :withdrawn) }
}

// This only takes who it was said to, so that an old screen can't hold a student to their no.
export mutation take_back_no(user: User, edit db: State, other_id: Text) {
  spec key = (other_id, user.id)
  claim succeeds == not access.is_officer(user)
  claim if succeeds and (old db).requests.row(key) is some(was) and was.status is :declined {
    db.requests.row(key) == SavedRequest { ..was, status: :closed }
  } else {
    db.requests.row(key) == (old db).requests.row(key)
  }

  // It asks nobody, and leaves the other's no standing.
  claim db.requests.differs_only_at(old db.requests, key)
  claim identical(db, State { ..old db, requests: db.requests })

  clear_no(edit db, access.student(user), other_id)
}

fn clear_no(edit db: State, me: Student, other_id: Str) {
  if db.request_status(other_id, me.id) == :declined {
    db.set_request_status(other_id, me.id, :closed)
  }
}

pub fn waiting_request(db: State, me: Student, key: (Text, Text)) -> Request {
  saved = find(db, key)
  check_waiting(saved.status)
  describe(db, me, key, saved)
}

fn find(db: State, key: (Text, Text)) -> SavedRequest {
  db.requests.get(key) else fail calls.not_found("There's no such request.")
}

fn check_waiting(status: Status) {
  if reason_it_ended(status) is some(reason) { fail calls.invalid(reason) }
}

table reason_it_ended(status: Status) -> Str? {
  :pending   => none
  :withdrawn => "That request has been withdrawn."
  :declined  => "That request has been declined."
  :accepted  => "That request has already been accepted."
  :ended     => "The housing office has ended that pairing."
  :closed    => "That request is closed. One of you found a roommate, left the list or took back a no."
}

fn describe(db: State, me: Student, key: (Text, Text), saved: SavedRequest) -> Request {
  (sender, recipient) = key
  is_incoming = recipient == me.id
  other_id = if is_incoming { sender } else { recipient }
  Request {
    other_id,
    name: account.name_of(db, other_id),
    is_incoming,
    note: saved.note,
    sent_at: saved.sent_at,
    status: saved.status,
    score: if saved.status is :pending { access.fit_with(db, me, other_id)?.score() } else { none },
    agreed_score: saved.agreed_score,
  }
}
