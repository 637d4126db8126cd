// The rules that every change has to follow, whatever made it. If one is broken, nothing is saved.
// Each `proved require` has `stet prove` show that no mutation can break its rule.
// rules.tests breaks each one, under the same headings.
part of state

pub State is saved_state.Stored {
  keeps_members = true
  keeps_jobs = true
  staff_role = Role.officer.rank()  // This is the lowest rank for an export that takes `Staff`.

  fn rules(before: State, after: State, edit tx: Tx) {
    // A new table won't compile until it's listed here, as a reminder to give it rules.
    State {
      names: _,
      questions: _,
      answers: _,
      listed: _,
      pairings: _,
      requests: _,
      kept_apart: _,
    } = after

    guard_names(before, after, edit tx)
    guard_questions_and_answers(before, after, edit tx)
    guard_the_list(before, after, edit tx)
    guard_requests(before, after, edit tx)
    guard_new_pairings(before, after, edit tx)
    guard_endings(before, after, edit tx)

    // This one stays here, since only a function with a `proved require` of its own passes on its
    // helpers' for each mutation to prove.
    kept = tx.keeps_rule(
      "only an officer can keep two apart, or undo that",
      after.kept_apart.all_changes(before.kept_apart, (_, _, _) => is_by_officer(tx)),
    )
    proved require kept
  }

  // A new release also tests these on the rows that it starts with.
  fn invariants(before: State, after: State, edit checks: saved_state.Checks) {
    guard_valid_pairings(before, after, edit checks)
    proved require if before.has_valid_pairings() and checks.have_passed() {
      after.has_valid_pairings()
    }

    guard_valid_requests(before, after, edit checks)
    proved require if before.has_valid_requests() and checks.have_passed() {
      after.has_valid_requests()
    }
  }
}

pub spec fn State.is_valid(self) -> Bool { @has_valid_pairings() and @has_valid_requests() }

pub proof fn new_state_is_valid() { claim State {}.is_valid() }

fn is_by_officer(tx: Tx) -> Bool { tx.role >= Role.officer.rank() }

// ## Names

fn guard_names(before: State, after: State, edit tx: Tx) {
  tx.guard_rule(
    "only an officer can set someone else's name",
    only_officer_names_others(before, after, tx),
  )

  tx.guard_rule(
    "a new name has a visible letter or digit",
    after.names.all_new_values(before.names, name => name, is_readable),
  )
}

fn only_officer_names_others(before: State, after: State, tx: Tx) -> Bool {
  is_by_officer(tx) or after.names.all_changes(before.names, (id, _, _) => id == tx.user_id)
}

// ## Questions and answers

fn guard_questions_and_answers(before: State, after: State, edit tx: Tx) {
  // The type Choices makes a rougher test, which can't be tightened now that it's been saved.
  tx.guard_rule(
    "no two choices read the same",
    after.questions.all_new_values(before.questions, it => it.wording, has_different_choices),
    message: "Two of those choices read the same.",
  )

  var kept = tx.keeps_rule(
    "only you can change your answers",
    only_you_change_your_answers(before, after, tx),
  )
  proved require kept

  kept = tx.keeps_rule(
    "only an officer can write questions",
    only_officer_writes_questions(before, after, tx),
  )
  proved require kept

  kept = tx.keeps_rule(
    "an answered question isn't reworded or deleted",
    answered_wording_stays(before, after),
  )
  proved require kept
}

fn has_different_choices(wording: Wording) -> Bool {
  Set.of(wording.choices.map(choice => as_read(choice.label))).size == wording.choices.size
}

fn as_read(label: Str) -> Text {
  visible = unicode.split_where(label, unicode.is_default_ignorable).join("")
  unicode.name_key(unicode.words(visible).join(" "))
}

fn only_you_change_your_answers(before: State, after: State, tx: Tx) -> Bool {
  after.answers.all_changes(before.answers, (id, _, row) => {
    id == tx.user_id and (row is none or row?.owner == id)
  })
}

fn only_officer_writes_questions(before: State, after: State, tx: Tx) -> Bool {
  after.questions.all_changes(before.questions, (_, _, _) => is_by_officer(tx))
}

fn answered_wording_stays(before: State, after: State) -> Bool {
  after.questions.all_changes(before.questions, (id, was, now) => {
    was is none or was?.wording == now?.wording or before.answer_count(id) == 0
  })
}

// ## The list

fn guard_the_list(before: State, after: State, edit tx: Tx) {
  var kept = tx.keeps_rule(
    "only you can put yourself on the list",
    only_you_list_yourself(before, after, tx),
  )
  proved require kept

  kept = tx.keeps_rule(
    "only you, an officer or a pairing takes you off the list",
    unlisted_by_you_officer_or_pairing(before, after, tx),
  )
  proved require kept

  // Each officer's write has a claim about the list. This covers one that's added without it.
  tx.guard_rule(
    "an officer only takes off the list someone who is placed, disabled or made an officer",
    officer_spares_bystanders(before, after, tx),
  )
}

fn only_you_list_yourself(before: State, after: State, tx: Tx) -> Bool {
  after.listed.all_changes(before.listed, (id, _, listing) => listing is none or id == tx.user_id)
}

fn unlisted_by_you_officer_or_pairing(before: State, after: State, tx: Tx) -> Bool {
  after.listed.all_changes(before.listed, (id, _, listing) => {
    listing is not none or id == tx.user_id or is_by_officer(tx) or after.pairings.has(id)
  })
}

fn officer_spares_bystanders(before: State, after: State, tx: Tx) -> Bool {
  if not is_by_officer(tx) { return true }
  after.listed.all_changes(before.listed, (id, _, listing) => {
    if listing is not none or after.pairings.get(id)?.made_by == :office { return true }
    member = tx.members.get(id) else return true
    member.disabled or member.role >= Role.officer.rank()
  })
}

// ## Requests

fn guard_requests(before: State, after: State, edit tx: Tx) {
  var kept = tx.keeps_rule(
    "only you can ask in your name, and only a match",
    only_you_ask_and_only_a_match(before, after, tx),
  )
  proved require kept

  kept = tx.keeps_rule(
    "a request remembers the score that its sender saw",
    request_remembers_its_score(before, after),
  )
  proved require kept

  kept = tx.keeps_rule(
    "a request waits until it's withdrawn, answered or closed",
    request_waits_until_settled(before, after, tx),
  )
  proved require kept

  kept = tx.keeps_rule(
    "a request keeps the time that it was last sent",
    request_keeps_its_time(before, after, tx),
  )
  proved require kept

  kept = tx.keeps_rule(
    "nobody asks more than ten students in 24 hours",
    asks_within_daily_limit(before, after, tx),
  )
  proved require kept

  kept = tx.keeps_rule(
    "only whoever declined can take it back",
    only_decliner_takes_back_no(before, after, tx),
  )
  proved require kept
}

fn only_you_ask_and_only_a_match(before: State, after: State, tx: Tx) -> Bool {
  after.requests.all_changes(before.requests, ((sender, recipient), _, request) => {
    request?.status != :pending
      or (sender == tx.user_id and before.fit_between(sender, recipient) is not none)
  })
}

fn request_remembers_its_score(before: State, after: State) -> Bool {
  after.requests.all_changes(before.requests, ((sender, recipient), _, request) => {
    request?.status != :pending
      or request?.agreed_score == before.fit_between(sender, recipient)?.score()
  })
}

fn request_waits_until_settled(before: State, after: State, tx: Tx) -> Bool {
  after.requests.all_changes(before.requests, ((sender, recipient), was, now) => {
    if was?.status != :pending { return true }
    match now?.status {
      some(:pending) | some(:withdrawn) => tx.user_id == sender
      some(:declined) | some(:accepted) => tx.user_id == recipient
      some(:closed) => not after.listed.has(sender) or not after.listed.has(recipient)
      some(:ended) | none => false
    }
  })
}

// The daily limit goes by these times, so it also needs each request to be kept.
fn request_keeps_its_time(before: State, after: State, tx: Tx) -> Bool {
  after.requests.all_changes(before.requests, (_, was, now) => {
    now is some(request) and (not is_asking(was, now) or request.sent_at == tx.now)
  })
}

fn asks_within_daily_limit(before: State, after: State, tx: Tx) -> Bool {
  after.requests.all_changes(before.requests, ((sender, _), was, now) => {
    not is_asking(was, now) or after.recent_requests(sender, tx.now).size <= 10
  })
}

fn is_asking(was: SavedRequest?, now: SavedRequest?) -> Bool {
  now?.sent_at != was?.sent_at or (now?.status == :pending and was?.status != :pending)
}

fn only_decliner_takes_back_no(before: State, after: State, tx: Tx) -> Bool {
  after.requests.all_changes(before.requests, ((_, recipient), was, _) => {
    was?.status != :declined or recipient == tx.user_id
  })
}

// ## Making a pairing

fn guard_new_pairings(before: State, after: State, edit tx: Tx) {
  var kept = tx.keeps_rule(
    "a pairing takes a request and its acceptance",
    pairs_only_by_acceptance(before, after, tx),
  )
  proved require kept

  kept = tx.keeps_rule(
    "only an officer places students, and only possible partners",
    places_only_partners(before, after, tx),
  )
  proved require kept

  kept = tx.keeps_rule("only a match is paired, at its score", pairs_only_matches(before, after))
  proved require kept

  kept = tx.keeps_rule(
    "nobody is paired below the score that they asked at",
    pairs_as_agreed(before, after),
  )
  proved require kept

  kept = tx.keeps_rule(
    "nobody is paired while either one's no stands",
    pairs_without_a_no(before, after),
  )
  proved require kept
}

fn pairs_only_by_acceptance(before: State, after: State, tx: Tx) -> Bool {
  after.pairings.all_changes(before.pairings, (id, _, pairing) => {
    other = pairing?.roommate else return true
    if pairing?.made_by == :office { return true }  // The next rule is for those.
    (tx.user_id == id and accepts(before, after, (other, id)))
      or (tx.user_id == other and accepts(before, after, (id, other)))
  })
}

fn accepts(before: State, after: State, key: (Text, Text)) -> Bool {
  before.requests.get(key)?.status == :pending and after.requests.get(key)?.status == :accepted
}

fn places_only_partners(before: State, after: State, tx: Tx) -> Bool {
  after.pairings.all_changes(before.pairings, (id, _, now) => {
    pairing = now else return true
    pairing.made_by is :students
      or (is_by_officer(tx) and before.placement_score(id, pairing.roommate) == pairing.score)
  })
}

fn pairs_only_matches(before: State, after: State) -> Bool {
  after.pairings.all_changes(before.pairings, (id, _, now) => {
    pairing = now else return true
    before.fit_between(id, pairing.roommate)?.score() == pairing.score
  })
}

fn pairs_as_agreed(before: State, after: State) -> Bool {
  after.pairings.all_changes(before.pairings, (id, _, now) => {
    pairing = now else return true
    if not accepts(before, after, (id, pairing.roommate)) { return true }
    before.requests.get((id, pairing.roommate))?.agreed_score is some(agreed)
      and pairing.score >= agreed
  })
}

// Each of two roommates has a row, so this looks for a no from each.
fn pairs_without_a_no(before: State, after: State) -> Bool {
  after.pairings.all_changes(before.pairings, (id, _, now) => {
    pairing = now else return true
    not before.has_said_no(pairing.roommate, to: id)
      and not after.has_said_no(pairing.roommate, to: id)
  })
}

// ## Ending a pairing

fn guard_endings(before: State, after: State, edit tx: Tx) {
  var kept = tx.keeps_rule(
    "a pairing lasts until an officer ends it",
    only_officer_ends_pairings(before, after, tx),
  )
  proved require kept

  kept =
    tx.keeps_rule("ending a pairing keeps those two apart", ending_keeps_them_apart(before, after))
  proved require kept
}

fn only_officer_ends_pairings(before: State, after: State, tx: Tx) -> Bool {
  after.pairings.all_changes(before.pairings, (_, was, now) => {
    was is none or (now is none and is_by_officer(tx))
  })
}

fn ending_keeps_them_apart(before: State, after: State) -> Bool {
  after.pairings.all_changes(before.pairings, (id, was, now) => {
    (some(ended), none) = (was, now) else return true
    after.are_kept_apart(id, ended.roommate)
  })
}

// ## What's true of every pairing

// Roommates come in twos, have one score, and are off the list.
spec fn State.has_valid_pairings(self) -> Bool {
  every id: Text {
    if @pairings.row(id) is some(pairing) {
      pairing.roommate != id
        and @pairings.row(pairing.roommate)?.roommate == id
        and @pairings.row(pairing.roommate)?.score == pairing.score
        and @listed.row(id) is none
    }
  }
}

fn guard_valid_pairings(before: State, after: State, edit checks: saved_state.Checks) {
  var kept =
    checks.keeps_rule("your roommate's roommate is you", roommates_are_mutual(before, after))
  proved require kept

  kept = checks.keeps_rule("roommates have one score", roommates_have_one_score(before, after))
  proved require kept

  kept =
    checks.keeps_rule("nobody on the list has a roommate", roommates_are_off_list(before, after))
  proved require kept

  // At a start every pairing is new, and its proof needs this step.
  proved require if checks.have_passed() {
    every id: Text {
      if after.pairings.row(id) is some(pairing) and before.pairings.row(id) is none {
        pairing.roommate != id and after.pairings.row(pairing.roommate)?.roommate == id
      }
    }
  }
}

// A change to one student's row can also strand the roommate that they had.
fn roommates_are_mutual(before: State, after: State) -> Bool {
  after.pairings.all_changes(before.pairings, (id, was, _) => {
    is_mutual(after, id)
      and (if was is some(earlier) { is_mutual(after, earlier.roommate) } else { true })
  })
}

fn is_mutual(db: State, id: Str) -> Bool {
  other = db.roommate_of(id) else return true
  other != id and db.roommate_of(other) == id
}

fn roommates_have_one_score(before: State, after: State) -> Bool {
  after.pairings.all_changes(before.pairings, (_, _, now) => {
    pairing = now else return true
    after.pairings.get(pairing.roommate)?.score == pairing.score
  })
}

fn roommates_are_off_list(before: State, after: State) -> Bool {
  after.pairings.all_changes(
    before.pairings,
    (id, was, _) => was is not none or not after.listed.has(id),
  )
    and after.listed.all_changes(
      before.listed,
      (id, was, _) => was is not none or not after.pairings.has(id),
    )
}

// ## What's true of every waiting request

spec fn State.has_valid_requests(self) -> Bool {
  every key: (Text, Text) {
    if @requests.row(key) is some(request) and request.status is :pending {
      @listed.has(key.0) and @listed.has(key.1)
    }
  }
}

fn guard_valid_requests(before: State, after: State, edit checks: saved_state.Checks) {
  var kept = checks.keeps_rule(
    "a request only waits while both students are on the list",
    waits_only_on_list(before, after),
  )
  proved require kept

  // At a start every request is new, and its proof needs this step.
  proved require if checks.have_passed() {
    every key: (Text, Text) {
      if after.requests.row(key) is some(request) and before.requests.row(key) is none {
        request.status is not :pending or (after.listed.has(key.0) and after.listed.has(key.1))
      }
    }
  }

  kept =
    checks.keeps_rule("coming off the list closes your requests", closes_on_leaving(before, after))
  proved require kept
}

fn waits_only_on_list(before: State, after: State) -> Bool {
  after.requests.all_changes(before.requests, (key, _, request) => {
    request?.status != :pending or (after.listed.has(key.0) and after.listed.has(key.1))
  })
}

fn closes_on_leaving(before: State, after: State) -> Bool {
  after.listed.all_changes(before.listed, (id, _, listing) => {
    listing is not none or not has_waiting_request(after, id)
  })
}

fn has_waiting_request(db: State, id: Str) -> Bool {
  claim result == any key: (Text, Text) {
    (key.0 == id or key.1 == id) and db.requests.row(key)?.status == :pending
  }

  db.requests
    .all_with_key(it => it.student, id)
    .keys()
    .any(key => db.requests.get(key)?.status == :pending)
}
