// A student's list of requests, and the lookups that the writes share. asking.stet has what a
// sender does, declining.stet the no, and pairing.stet the yes.
part asking, declining

import calls { Seen }
import server/backend { Tx, User }
import ./access { Student }
import ./account
import ./daily_limit
import ./matches { Match }
import ./news
import ./state { SavedRequest, State }

pub type Note = state.Message
pub type Status = state.RequestStatus

// A request, as one of its two students sees it. It has a `score` while it waits and the two are a
// match. `agreed_score` is the one that its sender last agreed to.
pub data Request {
  other_id: Text,
  name: Text,
  is_incoming: Bool,
  note: Text,
  sent_at: Moment,
  status: Status,
  score: Int?,
  agreed_score: Int?,
}

// The newest come first.
export query mine(user: User, db: State) -> List<Request> {
  // A student is shown the requests that they sent or received, and no others.
  claim if succeeds {
    every shown in result {
      is_saved(db, user.id, shown) and shows_agreed_score(db, user.id, shown)
    }
  }

  claim if succeeds {
    every key: (Text, Text) {
      if db.requests.has(key) and (key.0 == user.id or key.1 == user.id) {
        result.any(it => key_of(user.id, it) == key)
      }
    }
  }

  claim if succeeds {
    every shown in result {
      if shown.status is :pending and db.are_a_match(user.id, shown.other_id) {
        shown.score is some(score) and score == db.pair_score(user.id, shown.other_id)
      } else {
        shown.score is none
      }
    }
  }

  me = access.student(user)
  shown = access.own_requests(db, me).map(((key, saved)) => describe(db, me, key, saved))
  shown.sorted_by(request => request.sent_at).reversed()
}

spec fn key_of(viewer: Text, shown: Request) -> (Text, Text) {
  if shown.is_incoming { (shown.other_id, viewer) } else { (viewer, shown.other_id) }
}

spec fn is_saved(db: State, viewer: Text, shown: Request) -> Bool {
  db.requests.row(key_of(viewer, shown)) is some(saved)
    and saved.note == shown.note
    and saved.sent_at == shown.sent_at
    and saved.status == shown.status
}

pub spec fn shows_agreed_score(db: State, viewer: Text, shown: Request) -> Bool {
  db.requests.row(key_of(viewer, shown))?.agreed_score == shown.agreed_score
}

// Whether this is an up-to-date view of a request that's waiting, leaving aside its scores.
pub spec fn shows_waiting_request(db: State, viewer: Text, shown: Request) -> Bool {
  is_saved(db, viewer, shown)
    and shown.status is :pending
    and shown.name == account.name_of(db, shown.other_id)
}

pub const no_longer_a_match = "You two are no longer a match. One of you has found a roommate, left the list or changed an answer."

pub fn waiting_request(db: State, me: Student, key: (Text, Text)) -> Request {
  saved = find(db, key)
  check_waiting(saved.status)
  describe(db, me, key, saved)
}

fn find(db: State, key: (Text, Text)) -> SavedRequest {
  db.requests.get(key) else fail calls.not_found("There's no such request.")
}

fn check_waiting(status: Status) {
  if reason_it_ended(status) is some(reason) { fail calls.invalid(reason) }
}

table reason_it_ended(status: Status) -> Str? {
  :pending   => none
  :withdrawn => "That request has been withdrawn."
  :declined  => "That request has been declined."
  :accepted  => "That request has already been accepted."
  :ended     => "The housing office has ended that pairing."
  :closed    => "That request is closed. One of you found a roommate, left the list or took back a no."
}

fn describe(db: State, me: Student, key: (Text, Text), saved: SavedRequest) -> Request {
  (sender, recipient) = key
  is_incoming = recipient == me.id
  other_id = if is_incoming { sender } else { recipient }
  Request {
    other_id,
    name: account.name_of(db, other_id),
    is_incoming,
    note: saved.note,
    sent_at: saved.sent_at,
    status: saved.status,
    score: if saved.status is :pending { access.fit_with(db, me, other_id)?.score() } else { none },
    agreed_score: saved.agreed_score,
  }
}
