// The rules that every change has to follow, whatever made it. If one is broken, nothing is saved.
// Each `proved require` has `stet prove` show that no mutation can break its rule.
part of state

pub State is saved_state.Stored {
  keeps_members = true
  keeps_jobs = true
  staff_role = Role.officer.rank()  // This is the lowest rank for an export that takes `Staff`.

  fn rules(before: State, after: State, edit tx: Tx) {
    // A new table won't compile until it's listed here, as a reminder to give it rules.
    State {
      names: _,
      questions: _,
      answers: _,
      listed: _,
      pairings: _,
      requests: _,
      kept_apart: _,
    } = after

    tx.guard_rule("only an officer can set someone else's name", keeps_names(before, after, tx))

    tx.guard_rule(
      "a new name has a visible letter or digit",
      after.names.all_new_values(before.names, name => name, is_readable),
    )

    // The type Choices makes a rougher test, which can't be tightened now that it's been saved.
    tx.guard_rule(
      "no two choices read the same",
      after.questions.all_new_values(before.questions, it => it.wording, has_different_choices),
      message: "Two of those choices read the same.",
    )

    kept_answers =
      tx.keeps_rule("only you can change your answers", keeps_answers(before, after, tx))
    proved require kept_answers

    kept_authors =
      tx.keeps_rule("only an officer can write questions", keeps_questions(before, after, tx))
    proved require kept_authors

    kept_wording =
      tx.keeps_rule("an answered question isn't reworded or deleted", keeps_wording(before, after))
    proved require kept_wording

    kept_listings =
      tx.keeps_rule("only you can put yourself on the list", keeps_listings(before, after, tx))
    proved require kept_listings

    kept_places = tx.keeps_rule(
      "only you, an officer or a pairing takes you off the list",
      keeps_places(before, after, tx),
    )
    proved require kept_places

    // Each officer's write has a claim about the list. This covers one that's added without it.
    tx.guard_rule(
      "an officer only takes off the list someone who is placed, disabled or made an officer",
      spares_bystanders(before, after, tx),
    )

    kept_requests = tx.keeps_rule(
      "only you can ask in your name, and only a match",
      keeps_requests(before, after, tx),
    )
    proved require kept_requests

    kept_scores = tx.keeps_rule(
      "a request remembers the score that its sender saw",
      keeps_agreed_scores(before, after),
    )
    proved require kept_scores

    kept_standing = tx.keeps_rule(
      "a request waits until it's withdrawn, answered or closed",
      keeps_waiting(before, after, tx),
    )
    proved require kept_standing

    kept_times = tx.keeps_rule(
      "a request keeps the time that it was last sent",
      keeps_times(before, after, tx),
    )
    proved require kept_times

    kept_limit = tx.keeps_rule(
      "nobody asks more than ten students in 24 hours",
      keeps_daily_limit(before, after, tx),
    )
    proved require kept_limit

    kept_refusals =
      tx.keeps_rule("only whoever declined can take it back", keeps_refusals(before, after, tx))
    proved require kept_refusals

    kept_consent = tx.keeps_rule(
      "a pairing takes a request and its acceptance",
      keeps_consent(before, after, tx),
    )
    proved require kept_consent

    kept_placements = tx.keeps_rule(
      "only an officer places students, and only possible partners",
      places_only_partners(before, after, tx),
    )
    proved require kept_placements

    kept_matches =
      tx.keeps_rule("only a match is paired, at its score", pairs_only_matches(before, after))
    proved require kept_matches

    kept_agreement = tx.keeps_rule(
      "nobody is paired below the score that they asked at",
      pairs_as_agreed(before, after),
    )
    proved require kept_agreement

    kept_noes = tx.keeps_rule(
      "nobody is paired while either one's no stands",
      pairs_without_a_no(before, after),
    )
    proved require kept_noes

    kept_pairings =
      tx.keeps_rule("a pairing lasts until an officer ends it", keeps_pairings(before, after, tx))
    proved require kept_pairings

    kept_separations = tx.keeps_rule(
      "only an officer can keep two apart, or undo that",
      after.kept_apart.all_changes(before.kept_apart, (_, _, _) => is_by_officer(tx)),
    )
    proved require kept_separations

    kept_endings =
      tx.keeps_rule("ending a pairing keeps those two apart", parts_on_ending(before, after))
    proved require kept_endings
  }

  // A new release also tests these on the rows that it starts with.
  fn invariants(before: State, after: State, edit checks: saved_state.Checks) {
    kept_mutual = checks.keeps_rule("your roommate's roommate is you", stays_mutual(before, after))
    proved require kept_mutual

    kept_one_score = checks.keeps_rule("roommates have one score", keeps_one_score(before, after))
    proved require kept_one_score

    kept_apart =
      checks.keeps_rule("nobody on the list has a roommate", keeps_paired_off_list(before, after))
    proved require kept_apart

    // At a start every pairing is new, and its proof needs this step.
    proved require if checks.have_passed() {
      every id: Text {
        if after.pairings.row(id) is some(pairing) and before.pairings.row(id) is none {
          pairing.roommate != id and after.pairings.row(pairing.roommate)?.roommate == id
        }
      }
    }

    proved require if before.has_valid_pairings() and checks.have_passed() {
      after.has_valid_pairings()
    }

    kept_waiting = checks.keeps_rule(
      "a request only waits while both students are on the list",
      waits_only_on_list(before, after),
    )
    proved require kept_waiting

    // At a start every request is new, and its proof needs this step.
    proved require if checks.have_passed() {
      every key: (Text, Text) {
        if after.requests.row(key) is some(request) and before.requests.row(key) is none {
          request.status is not :pending or (after.listed.has(key.0) and after.listed.has(key.1))
        }
      }
    }

    kept_closing = checks.keeps_rule(
      "coming off the list closes your requests",
      closes_on_leaving(before, after),
    )
    proved require kept_closing

    proved require if before.has_valid_requests() and checks.have_passed() {
      after.has_valid_requests()
    }
  }
}

pub spec fn State.is_valid(self) -> Bool { @has_valid_pairings() and @has_valid_requests() }

// Roommates come in twos, have one score, and are off the list.
spec fn State.has_valid_pairings(self) -> Bool {
  every id: Text {
    if @pairings.row(id) is some(pairing) {
      pairing.roommate != id
        and @pairings.row(pairing.roommate)?.roommate == id
        and @pairings.row(pairing.roommate)?.score == pairing.score
        and @listed.row(id) is none
    }
  }
}

spec fn State.has_valid_requests(self) -> Bool {
  every key: (Text, Text) {
    if @requests.row(key) is some(request) and request.status is :pending {
      @listed.has(key.0) and @listed.has(key.1)
    }
  }
}

pub proof fn new_state_is_valid() { claim State {}.is_valid() }

fn is_by_officer(tx: Tx) -> Bool { tx.role >= Role.officer.rank() }

fn keeps_names(before: State, after: State, tx: Tx) -> Bool {
  is_by_officer(tx) or after.names.all_changes(before.names, (id, _, _) => id == tx.user_id)
}

fn has_different_choices(wording: Wording) -> Bool {
  Set.of(wording.choices.map(choice => as_read(choice.label))).size == wording.choices.size
}

fn as_read(label: Str) -> Text {
  visible = unicode.split_where(label, unicode.is_default_ignorable).join("")
  unicode.name_key(unicode.words(visible).join(" "))
}

fn keeps_answers(before: State, after: State, tx: Tx) -> Bool {
  after.answers.all_changes(before.answers, (id, _, row) => {
    id == tx.user_id and (row is none or row?.owner == id)
  })
}

fn keeps_questions(before: State, after: State, tx: Tx) -> Bool {
  after.questions.all_changes(before.questions, (_, _, _) => is_by_officer(tx))
}

fn keeps_wording(before: State, after: State) -> Bool {
  after.questions.all_changes(before.questions, (id, was, now) => {
    was is none or was?.wording == now?.wording or before.answer_count(id) == 0
  })
}

fn keeps_listings(before: State, after: State, tx: Tx) -> Bool {
  after.listed.all_changes(before.listed, (id, _, listing) => listing is none or id == tx.user_id)
}

fn keeps_places(before: State, after: State, tx: Tx) -> Bool {
  after.listed.all_changes(before.listed, (id, _, listing) => {
    listing is not none or id == tx.user_id or is_by_officer(tx) or after.pairings.has(id)
  })
}

fn spares_bystanders(before: State, after: State, tx: Tx) -> Bool {
  if not is_by_officer(tx) { return true }
  after.listed.all_changes(before.listed, (id, _, listing) => {
    if listing is not none or after.pairings.get(id)?.made_by == :office { return true }
    member = tx.members.get(id) else return true
    member.disabled or member.role >= Role.officer.rank()
  })
}

fn keeps_requests(before: State, after: State, tx: Tx) -> Bool {
  after.requests.all_changes(before.requests, ((sender, recipient), _, request) => {
    request?.status != :pending
      or (sender == tx.user_id and before.fit_between(sender, recipient) is not none)
  })
}

fn keeps_agreed_scores(before: State, after: State) -> Bool {
  after.requests.all_changes(before.requests, ((sender, recipient), _, request) => {
    request?.status != :pending
      or request?.agreed_score == before.fit_between(sender, recipient)?.score()
  })
}

fn keeps_waiting(before: State, after: State, tx: Tx) -> Bool {
  after.requests.all_changes(before.requests, ((sender, recipient), was, now) => {
    if was?.status != :pending { return true }
    match now?.status {
      some(:pending) | some(:withdrawn) => tx.user_id == sender
      some(:declined) | some(:accepted) => tx.user_id == recipient
      some(:closed) => not after.listed.has(sender) or not after.listed.has(recipient)
      some(:ended) | none => false
    }
  })
}

// The daily limit goes by these times, so it also needs each request to be kept.
fn keeps_times(before: State, after: State, tx: Tx) -> Bool {
  after.requests.all_changes(before.requests, (_, was, now) => {
    now is some(request) and (not is_asking(was, now) or request.sent_at == tx.now)
  })
}

fn keeps_daily_limit(before: State, after: State, tx: Tx) -> Bool {
  after.requests.all_changes(before.requests, ((sender, _), was, now) => {
    not is_asking(was, now) or after.recent_requests(sender, tx.now).size <= 10
  })
}

fn is_asking(was: SavedRequest?, now: SavedRequest?) -> Bool {
  now?.sent_at != was?.sent_at or (now?.status == :pending and was?.status != :pending)
}

fn keeps_refusals(before: State, after: State, tx: Tx) -> Bool {
  after.requests.all_changes(before.requests, ((_, recipient), was, _) => {
    was?.status != :declined or recipient == tx.user_id
  })
}

fn keeps_consent(before: State, after: State, tx: Tx) -> Bool {
  after.pairings.all_changes(before.pairings, (id, _, pairing) => {
    other = pairing?.roommate else return true
    if pairing?.made_by == :office { return true }  // The next rule is for those.
    (tx.user_id == id and accepts(before, after, (other, id)))
      or (tx.user_id == other and accepts(before, after, (id, other)))
  })
}

fn places_only_partners(before: State, after: State, tx: Tx) -> Bool {
  after.pairings.all_changes(before.pairings, (id, _, now) => {
    pairing = now else return true
    pairing.made_by is :students
      or (is_by_officer(tx) and before.placement_score(id, pairing.roommate) == pairing.score)
  })
}

fn accepts(before: State, after: State, key: (Text, Text)) -> Bool {
  before.requests.get(key)?.status == :pending and after.requests.get(key)?.status == :accepted
}

fn pairs_only_matches(before: State, after: State) -> Bool {
  after.pairings.all_changes(before.pairings, (id, _, now) => {
    pairing = now else return true
    before.fit_between(id, pairing.roommate)?.score() == pairing.score
  })
}

fn pairs_as_agreed(before: State, after: State) -> Bool {
  after.pairings.all_changes(before.pairings, (id, _, now) => {
    pairing = now else return true
    if not accepts(before, after, (id, pairing.roommate)) { return true }
    before.requests.get((id, pairing.roommate))?.agreed_score is some(agreed)
      and pairing.score >= agreed
  })
}

// Each of two roommates has a row, so this looks for a no from each.
fn pairs_without_a_no(before: State, after: State) -> Bool {
  after.pairings.all_changes(before.pairings, (id, _, now) => {
    pairing = now else return true
    not before.has_said_no(pairing.roommate, to: id)
      and not after.has_said_no(pairing.roommate, to: id)
  })
}

fn keeps_pairings(before: State, after: State, tx: Tx) -> Bool {
  after.pairings.all_changes(before.pairings, (_, was, now) => {
    was is none or (now is none and is_by_officer(tx))
  })
}

fn parts_on_ending(before: State, after: State) -> Bool {
  after.pairings.all_changes(before.pairings, (id, was, now) => {
    (some(ended), none) = (was, now) else return true
    after.are_kept_apart(id, ended.roommate)
  })
}

// A change to one student's row can also strand the roommate that they had.
fn stays_mutual(before: State, after: State) -> Bool {
  after.pairings.all_changes(before.pairings, (id, was, _) => {
    is_mutual(after, id)
      and (if was is some(earlier) { is_mutual(after, earlier.roommate) } else { true })
  })
}

fn is_mutual(db: State, id: Str) -> Bool {
  other = db.roommate_of(id) else return true
  other != id and db.roommate_of(other) == id
}

fn keeps_one_score(before: State, after: State) -> Bool {
  after.pairings.all_changes(before.pairings, (_, _, now) => {
    pairing = now else return true
    after.pairings.get(pairing.roommate)?.score == pairing.score
  })
}

fn keeps_paired_off_list(before: State, after: State) -> Bool {
  after.pairings.all_changes(
    before.pairings,
    (id, was, _) => was is not none or not after.listed.has(id),
  )
    and after.listed.all_changes(
      before.listed,
      (id, was, _) => was is not none or not after.pairings.has(id),
    )
}

fn waits_only_on_list(before: State, after: State) -> Bool {
  after.requests.all_changes(before.requests, (key, _, request) => {
    request?.status != :pending or (after.listed.has(key.0) and after.listed.has(key.1))
  })
}

fn closes_on_leaving(before: State, after: State) -> Bool {
  after.listed.all_changes(before.listed, (id, _, listing) => {
    listing is not none or not has_waiting_request(after, id)
  })
}

fn has_waiting_request(db: State, id: Str) -> Bool {
  claim result == any key: (Text, Text) {
    (key.0 == id or key.1 == id) and db.requests.row(key)?.status == :pending
  }

  db.requests
    .all_with_key(it => it.student, id)
    .keys()
    .any(key => db.requests.get(key)?.status == :pending)
}
