// What a request's sender does: asking, confirming at a new score, and withdrawing.
part of requests

export mutation send(user: User, edit db: State, edit tx: Tx, seen: Seen<Match>, note: Note) {
  claim if succeeds {
    db.requests.row((user.id, seen.value.id)) is some(saved)
      and saved.status is :pending
      and saved.note == note
      and saved.agreed_score == seen.value.scores.pair
  }

  claim if succeeds { db.recent_requests(user.id, tx.now).size <= 10 }

  (me, id) = (access.student(user), seen.value.id)
  fit = access.fit_with(db, me, id) else fail calls.invalid(no_longer_a_match)
  seen.check_unchanged(matches.describe(db, id, fit))
  (sent, received) = (db.request_status(me.id, id), db.request_status(id, me.id))
  if reason_not_to_ask(sent, received) is some(reason) { fail calls.invalid(reason) }
  daily_limit.check(db, me, id, tx.now)

  db.take_back_no(me.id, to: id)  // Asking someone takes back your own no.

  // Asking again and again mustn't fill someone's inbox.
  is_repeat = db.requests.get((me.id, id)) is some(last) and tx.now - last.sent_at < 24h
  if not is_repeat { news.tell(edit tx, id, :asked) }
  db.requests.put((me.id, id), SavedRequest {
    note,
    sent_at: tx.now,
    status: :pending,
    agreed_score: fit.score(),
  })

  // Whoever counts now either counted before or is the one who has just been asked.
  spec others = (old db).recent_requests(user.id, tx.now).filter(key => key.1 != seen.value.id)
  proof pigeonhole(
    db.recent_requests(user.id, tx.now),
    key => key,
    others + [(user.id, seen.value.id)],
  )
}

table reason_not_to_ask(sent: Status?, received: Status?) -> Str? {
  _               | some(:pending) => "They've already asked you, so you only have to accept."
  some(:pending)  | _              => "You've already asked them."
  some(:declined) | _              => "They've declined, so you can't ask them again unless they take that back."
  _               | _              => none
}

// The sender agrees to the score on their screen. This isn't asking, so it sends no mail.
export mutation confirm(user: User, edit db: State, seen: Seen<Request>) {
  spec key = (user.id, seen.value.other_id)
  claim if succeeds {
    (old db).requests.row(key) is some(was)
      and db.requests.row(key) == SavedRequest { ..was, agreed_score: seen.value.score }
  }

  claim if not access.is_officer(user)
      and (old db).are_a_match(key.0, key.1)
      and shows_waiting_request(old db, user.id, seen.value)
      and shows_agreed_score(old db, user.id, seen.value)
      and not seen.value.is_incoming
      and seen.value.score is some(score)
      and score == (old db).pair_score(key.0, key.1) {
    succeeds
  }

  // Agreeing to one score agrees to no other.
  claim db.requests.differs_only_at(old db.requests, key)

  (me, id) = (access.student(user), seen.value.other_id)
  request = waiting_request(db, me, (me.id, id))
  if request.score is none { fail calls.invalid(no_longer_a_match) }
  seen.check_unchanged(request)
  _ = db.requests.update((me.id, id), saved => { saved.agreed_score = request.score })
}

export mutation withdraw(user: User, edit db: State, seen: Seen<Request>) {
  claim if succeeds {
    db.requests.row((user.id, seen.value.other_id))?.status == :withdrawn
  }

  // While a request waits, nothing that its recipient does can hold the sender to it.
  claim if not access.is_officer(user)
      and shows_waiting_request(old db, user.id, seen.value)
      and not seen.value.is_incoming
      and seen.value.other_id != user.id {
    succeeds
  }

  (me, id) = (access.student(user), seen.value.other_id)
  waiting = waiting_request(db, me, (me.id, id))

  // The recipient can move the score at will, so it mustn't stop a withdrawal.
  Request { score, agreed_score, .. } = seen.value
  seen.check_unchanged(Request { ..waiting, score, agreed_score })
  db.set_request_status(me.id, id, :withdrawn)
}
