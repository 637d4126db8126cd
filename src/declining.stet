// Saying no to a request's sender, and taking that back.
part of requests

// A no is said to the sender, who can change their request at will. So only who it's from has to
// be as it was seen.
export mutation decline(user: User, edit db: State, seen: Seen<Request>) {
  claim if succeeds { db.no_stands(user.id, to: seen.value.other_id) }

  // A no leaves no request of your own for them to accept.
  claim if succeeds {
    db.requests.row((user.id, seen.value.other_id))?.status != :pending
  }

  // Until the recipient has answered, nothing can keep them from saying no, however old their
  // screen is and whoever has left the list.
  claim succeeds
    == (not access.is_officer(user)
      and seen.value.is_incoming
      and seen.value.name == account.name_of(old db, seen.value.other_id)
      and (old db).requests.row((seen.value.other_id, user.id)) is some(saved)
      and saved.status is :pending | :withdrawn | :closed)

  (me, id) = (access.student(user), seen.value.other_id)
  status = find(db, (id, me.id)).status
  if status is not :withdrawn | :closed { check_waiting(status) }
  seen.check_unchanged(Request { ..seen.value, name: account.name_of(db, id), is_incoming: true })
  db.say_no(me.id, to: id)
  if db.request_status(me.id, id) == :pending { db.set_request_status(me.id, id, :withdrawn) }
}

// This only takes who it was said to, so that an old screen can't hold a student to their no.
export mutation take_back_no(user: User, edit db: State, other_id: Text) {
  spec key = (other_id, user.id)
  claim succeeds == not access.is_officer(user)
  claim if succeeds and (old db).requests.row(key) is some(was) and was.status is :declined {
    db.requests.row(key) == SavedRequest { ..was, status: :closed }
  } else {
    db.requests.row(key) == (old db).requests.row(key)
  }

  // It asks nobody, and leaves the other's no standing.
  claim db.requests.differs_only_at(old db.requests, key)
  claim identical(db, State { ..old db, requests: db.requests })

  db.take_back_no(access.student(user).id, to: other_id)
}
