// Accepting a request, which makes two students roommates.
import calls { Seen }
import server/backend { Tx, User }
import ../share/request_score { needs_confirming }
import ./access
import ./account
import ./news
import ./requests { Request }
import ./state { database, Pairing, State }

// Changes take effect one at a time, so of two that arrive together, the second finds that the
// first has already paired one of its students.
export mutation accept(user: User, edit db: State, edit tx: Tx, seen: Seen<Request>) {
  spec asker = seen.value.other_id
  claim if succeeds {
    db.pairings.row(user.id)?.roommate == asker and db.pairings.row(asker)?.roommate == user.id
  }

  // Neither gets less than they agreed to: the one by asking or confirming, and the other by this.
  claim if succeeds {
    db.pairings.row(user.id)?.score == seen.value.score
      and db.pairings.row(asker) is some(theirs)
      and (old db).requests.row((asker, user.id))?.agreed_score is some(agreed)
      and theirs.score >= agreed
  }

  // A server that refused everyone would keep every rule, so this says when it mustn't.
  claim if not access.is_officer(user)
      and (old db).is_valid()
      and (old db).are_a_match(user.id, asker)
      and requests.shows_waiting_request(old db, user.id, seen.value)
      and requests.shows_agreed_score(old db, user.id, seen.value)
      and seen.value.is_incoming
      and not (old db).no_stands(asker, to: user.id)
      and seen.value.score is some(score)
      and score == (old db).pair_score(user.id, asker)
      and seen.value.agreed_score is some(agreed)
      and score >= agreed {
    succeeds
  }

  (me, sender) = (access.student(user), seen.value.other_id)
  if db.pairings.has(me.id) { fail calls.invalid("You already have a roommate.") }
  request = requests.waiting_request(db, me, (sender, me.id))

  // A no withdraws its owner's request, but older data may have both.
  if db.has_said_no(sender, to: me.id) {
    fail calls.invalid("They've declined you since they asked, so you can't accept.")
  }

  fit = access.fit_with(db, me, sender) else fail calls.invalid(requests.no_longer_a_match)
  if needs_confirming(fit.score(), request.agreed_score) {
    fail calls.invalid("Your score is now {fit.score()}%, so the sender has to confirm first.")
  }

  seen.check_unchanged(request)
  if db.pairings.has(sender) { panic("nobody on the list has a roommate") }

  db.pairings.put(me.id, Pairing { roommate: sender, score: fit.score(), since: tx.now })
  db.pairings.put(sender, Pairing { roommate: me.id, score: fit.score(), since: tx.now })
  db.set_request_status(sender, me.id, :accepted)
  db.take_off_list(me.id)
  db.take_off_list(sender)
  news.tell(edit tx, sender, :accepted)
}

// This is the only address that a student is ever shown. It's empty if they have no roommate.
export query roommate_email(user: User) -> Text {
  roommate = database.state().roommate_of(access.student(user).id) else return ""
  account.email_of(roommate)
}

export query is_roommate_disabled(user: User) -> Bool {
  roommate = database.state().roommate_of(access.student(user).id) else return false
  database.members().get(roommate)?.disabled == true
}
