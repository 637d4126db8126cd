// These tests break each rule on purpose. The mutations never do, so nothing else would notice if a
// rule were weakened or removed.
import ../share/question { Choice }
import ./scoring { SavedAnswer }

const officer = "olga"

// Returns the rule that this edit breaks, if it breaks one, by its message or else its name.
fn broken_rule(before: State, user_id: Str, make_edit: fn(edit State)) -> Text? {
  role: Role = if user_id == officer { :officer } else { :student }
  var after = copy before, tx = saved_state.fake_tx(user_id, Moment.epoch(), role.rank())
  make_edit(edit after)
  saved_state.run_rules(before, after, edit tx)
  tx.broken_rule.map(rule => "{rule.text()}")
}

fn bedtime(prompt: Str = "Bedtime?") -> SavedQuestion {
  choices: List<Choice> = [Choice { id: 0, label: "Early" }, Choice { id: 1, label: "Late" }]
  SavedQuestion { wording: Wording { topic: :sleep, prompt, choices } }
}

// The answers of someone who can only live with their own bedtime.
fn insists_on(owner: Str, own: Int) -> Private<Answers> {
  var answers = Map<Text, SavedAnswer>()
  answers["bed"] = SavedAnswer { own, could_live_with: [own], importance: :deal_breaker }
  Private(owner, answers)
}

// Ann, Bo and Cy go to bed early, and Di goes late. All four are on the list.
fn dorm() -> State {
  var db = State {}
  db.questions.put("bed", bedtime())
  for id in ["ann", "bo", "cy"] { db.answers.put(id, insists_on(id, 0)) }
  db.answers.put("di", insists_on("di", 1))
  for id in ["ann", "bo", "cy", "di"] { db.listed.put(id, Listing { intro: "" }) }
  db
}

fn keep_apart(edit db: State, one: Str, other: Str) {
  db.kept_apart.put(pair_key(one, other), Moment.epoch())
}

test "only an officer can keep two apart, or undo that" {
  (user_id, rule) = (each("ann", officer), "only an officer can keep two apart, or undo that")
  var apart = dorm()
  keep_apart(edit apart, "ann", "bo")
  expected: Text? = if user_id == officer { none } else { rule }
  expect broken_rule(dorm(), user_id, db => keep_apart(edit db, "ann", "bo")) == expected
  expect broken_rule(apart, user_id, db => db.kept_apart.clear()) == expected
}

// ## Names

test "only an officer can set someone else's name" {
  expect broken_rule(State {}, each("ann", officer), db => db.names.put("ann", "Ann")) is none
  expect broken_rule(State {}, "bo", db => db.names.put("ann", "Ann"))
    == "only an officer can set someone else's name"
}

test "a new name has a visible letter or digit, but an old one stays" {
  var before = State {}
  expect broken_rule(before, each("ann", officer), db => db.names.put("ann", "\u{3164}"))
    == "a new name has a visible letter or digit"

  before.names.put("ann", "\u{3164}")
  expect broken_rule(before, "bo", db => db.names.put("bo", "Bo")) is none
}

// ## Questions and answers

test "only an officer can write questions" {
  expect broken_rule(State {}, officer, db => db.questions.put("bed", bedtime())) is none
  expect broken_rule(State {}, "ann", db => db.questions.put("bed", bedtime()))
    == "only an officer can write questions"
}

test "no two choices read the same, but a question that already has them can be retired" {
  choices: List<Choice> = [Choice { id: 0, label: "At 10" }, Choice { id: 1, label: "At  10" }]
  saved = SavedQuestion { wording: Wording { ..bedtime().wording, choices } }
  var before = State {}
  expect broken_rule(before, officer, db => db.questions.put("bed", saved))
    == "Two of those choices read the same."

  before.questions.put("bed", saved)
  retired = SavedQuestion { ..saved, is_retired: true }
  expect broken_rule(before, officer, db => db.questions.put("bed", retired)) is none
}

test "only you can change your answers" {
  rule = "only you can change your answers"
  expect broken_rule(dorm(), "ann", db => db.answers.put("ann", insists_on("ann", 1))) is none
  expect broken_rule(dorm(), "bo", db => db.answers.put("ann", insists_on("ann", 1))) == rule
  expect broken_rule(dorm(), "ann", db => db.answers.put("ann", insists_on("bo", 1))) == rule
  expect broken_rule(dorm(), officer, db => db.answers.remove("ann")) == rule
}

test "an answered question isn't reworded or deleted" {
  rule = "an answered question isn't reworded or deleted"
  retired = SavedQuestion { ..bedtime(), is_retired: true }
  expect broken_rule(dorm(), officer, db => db.questions.put("bed", retired)) is none
  expect broken_rule(dorm(), officer, db => db.questions.put("bed", bedtime(prompt: "Up?"))) == rule
  expect broken_rule(dorm(), officer, db => db.questions.remove("bed")) == rule
}

// ## The list

test "only you can put yourself on the list" {
  (id, listing) = (each("ann", "ed"), Listing { intro: "Hi" })
  expect broken_rule(dorm(), id, db => db.listed.put(id, listing)) is none
  expect broken_rule(dorm(), each("bo", officer), db => db.listed.put(id, listing))
    == "only you can put yourself on the list"
}

test "only you can agree to be placed" {
  agreed = Listing { intro: "", lowest_score: 0 }
  expect broken_rule(dorm(), "ann", db => db.listed.put("ann", agreed)) is none
  expect broken_rule(dorm(), each("bo", officer), db => db.listed.put("ann", agreed))
    == "only you can put yourself on the list"
}

test "only you, an officer or a pairing takes you off the list" {
  expect broken_rule(dorm(), each("ann", officer), db => db.listed.remove("ann")) is none
  expect broken_rule(dorm(), "bo", db => db.listed.remove("ann"))
    == "only you, an officer or a pairing takes you off the list"
}

test "an officer only takes off the list someone who is placed, disabled or made an officer" {
  var before = State {}, tx = saved_state.fake_tx(officer, Moment.epoch(), Role.officer.rank())
  id = members.add_account(edit tx, "ann", members.no_password(), database).id
  before.listed.put(id, Listing { intro: "" })
  var after = copy before
  after.take_off_list(id)
  saved_state.run_rules(before, after, edit tx)
  expect tx.broken_rule.map(rule => "{rule.text()}")
    == "an officer only takes off the list someone who is placed, disabled or made an officer"
}

// ## Requests

fn put_request(
  edit db: State,
  sender: Str,
  recipient: Str,
  status: RequestStatus,
  agreed_score: Int? = 100,
) {
  request = SavedRequest { note: "", sent_at: Moment.epoch(), status, agreed_score }
  db.requests.put((sender, recipient), request)
}

test "only you can ask in your name, and only a match" {
  rule = "only you can ask in your name, and only a match"
  expect broken_rule(dorm(), "ann", db => put_request(edit db, "ann", "bo", :pending)) is none
  expect broken_rule(dorm(), "bo", db => put_request(edit db, "ann", "bo", :pending)) == rule
  recipient = each("ann", "di", "nobody")
  expect broken_rule(dorm(), "ann", db => put_request(edit db, "ann", recipient, :pending)) == rule
}

test "a request remembers the score that its sender saw" {
  score: Int? = each(some(99), none)
  broken = broken_rule(each(dorm(), ann_asked_everyone()), "ann", db => {
    put_request(edit db, "ann", "bo", :pending, agreed_score: score)
  })

  expect broken == "a request remembers the score that its sender saw"
}

// Each change in these tests is made at the epoch.
fn asked_earlier(edit db: State, recipient: Str, ago: Duration) {
  request = SavedRequest {
    note: "",
    sent_at: Moment.epoch() - ago,
    status: :withdrawn,
    agreed_score: 100,
  }

  db.requests.put(("ann", recipient), request)
}

test "a request keeps the time that it was last sent" {
  rule = "a request keeps the time that it was last sent"
  var before = dorm()
  asked_earlier(edit before, "bo", 1h)
  expect broken_rule(before, "ann", db => put_request(edit db, "ann", "bo", :pending)) is none
  expect broken_rule(before, "ann", db => db.set_request_status("ann", "bo", :pending)) == rule
  expect broken_rule(before, "ann", db => asked_earlier(edit db, "bo", 25h)) == rule
  expect broken_rule(before, "ann", db => db.requests.remove(("ann", "bo"))) == rule
}

// A time can be in the future if the clock has been set back.
test "nobody asks more than ten students in 24 hours" {
  (count, ago) = (each(9, 10), each(-1h, 0s, 24h - 1ms, 24h))
  var before = dorm()
  for i in 0..count { asked_earlier(edit before, "match-{i}", ago) }
  broken = broken_rule(before, "ann", db => put_request(edit db, "ann", "bo", :pending))
  if count == 9 or ago == 24h {
    expect broken is none
  } else {
    expect broken == "nobody asks more than ten students in 24 hours"
  }

  expect broken_rule(before, "bo", db => put_request(edit db, "bo", "ann", :pending)) is none
}

test "a request waits until it's withdrawn, answered or closed" {
  (asked, rule) = (ann_asked_everyone(), "a request waits until it's withdrawn, answered or closed")
  user_id = each("ann", "bo", "cy", officer)
  status: RequestStatus = each(:withdrawn, :declined, :accepted, :closed, :ended)
  broken = broken_rule(asked, user_id, db => put_request(edit db, "ann", "bo", status))
  match (user_id, status) {
    ("ann", :withdrawn) | ("bo", :declined) | ("bo", :accepted) => expect broken is none
    else => expect broken == rule
  }

  expect broken_rule(asked, user_id, db => db.requests.remove(("ann", "bo"))) == rule
}

test "only whoever declined can take it back" {
  var declined = dorm()
  put_request(edit declined, "ann", "bo", :declined)
  expect broken_rule(declined, "bo", db => put_request(edit db, "ann", "bo", :closed)) is none
  expect broken_rule(declined, "ann", db => put_request(edit db, "ann", "bo", :pending))
    == "only whoever declined can take it back"
}

// ## Making a pairing

fn give_roommate(edit db: State, id: Str, roommate: Str, score: Int = 100) {
  db.pairings.put(id, Pairing { roommate, score, since: Moment.epoch() })
  db.set_request_status(id, roommate, :accepted)
  db.set_request_status(roommate, id, :accepted)
  db.take_off_list(id)
}

fn pair(edit db: State, first: Str, second: Str, score: Int = 100) {
  give_roommate(edit db, first, second, score: score)
  give_roommate(edit db, second, first, score: score)
}

fn ann_asked_everyone() -> State {
  var db = dorm()
  for id in ["bo", "cy", "di"] { put_request(edit db, "ann", id, :pending) }
  db
}

fn ann_lives_with_bo() -> State {
  var db = dorm()
  pair(edit db, "ann", "bo")
  db
}

test "a pairing takes a request and its acceptance" {
  (asked, rule) = (ann_asked_everyone(), "a pairing takes a request and its acceptance")
  expect broken_rule(asked, "bo", db => pair(edit db, "ann", "bo")) is none
  expect broken_rule(asked, "bo", db => pair(edit db, "cy", "bo")) == rule

  // An earlier rule lets anyone close the request in this way, but only Bo answer it.
  user_id = each("ann", "bo", "cy", officer)
  status: RequestStatus = if user_id == "bo" { each(:closed, :declined) } else { :closed }
  without_a_yes = broken_rule(asked, user_id, db => {
    pair(edit db, "ann", "bo")
    db.set_request_status("ann", "bo", status)
  })

  expect without_a_yes == rule
}

fn place(edit db: State, first: Str, second: Str, score: Int) {
  for (id, roommate) in [(first, second), (second, first)] {
    db.pairings.put(id, Pairing { roommate, score, since: Moment.epoch(), made_by: :office })
    db.take_off_list(id)
  }
}

test "only an officer places students, and only possible partners" {
  rule = "only an officer places students, and only possible partners"
  (one, other) = each(("ann", "bo"), ("bo", "ann"))
  var before = dorm()
  for id in ["ann", "bo", "di"] {
    before.listed.put(id, Listing { intro: "", lowest_score: 0 })
  }

  expect broken_rule(before, officer, db => place(edit db, one, other, 100)) is none
  expect broken_rule(before, one, db => place(edit db, one, other, 100)) == rule
  expect broken_rule(before, officer, db => place(edit db, one, "cy", 100)) == rule
  expect broken_rule(before, officer, db => place(edit db, one, "di", 0)) == rule

  // With the only question retired, everyone matches at 0%.
  before.questions.put("bed", SavedQuestion { ..bedtime(), is_retired: true })
  expect broken_rule(before, officer, db => place(edit db, "ann", "bo", 0)) is none
  expect broken_rule(before, officer, db => place(edit db, one, "di", 0)) == rule
  match each("wants more", "has declined", "is kept apart") {
    "wants more" => before.listed.put(one, Listing { intro: "", lowest_score: 1 })
    "has declined" => put_request(edit before, other, one, :declined)
    else => keep_apart(edit before, one, other)
  }

  expect broken_rule(before, officer, db => place(edit db, "ann", "bo", 0)) == rule
}

test "only a match is paired, at its score" {
  (asked, rule) = (ann_asked_everyone(), "only a match is paired, at its score")
  expect broken_rule(asked, "di", db => pair(edit db, "ann", "di")) == rule
  expect broken_rule(asked, "bo", db => pair(edit db, "ann", "bo", score: 99)) == rule
}

// With the only question retired, everyone matches at 0%.
test "nobody is paired below the score that they asked at" {
  agreed: Int? = each(some(0), some(1), none)
  var asked = dorm()
  asked.questions.put("bed", SavedQuestion { ..bedtime(), is_retired: true })
  put_request(edit asked, "ann", "bo", :pending, agreed_score: agreed)
  broken = broken_rule(asked, "bo", db => pair(edit db, "ann", "bo", score: 0))
  if agreed == 0 {
    expect broken is none
  } else {
    expect broken == "nobody is paired below the score that they asked at"
  }
}

test "nobody is paired while either one's no stands" {
  var before = ann_asked_everyone()
  put_request(edit before, "bo", "ann", :declined)
  broken = broken_rule(before, "bo", db => {
    pair(edit db, "ann", "bo")
    db.set_request_status("bo", "ann", :declined)
  })

  expect broken == "nobody is paired while either one's no stands"
}

// ## Ending a pairing

test "a pairing lasts until an officer ends it" {
  ended = broken_rule(ann_lives_with_bo(), officer, db => {
    db.pairings.clear()
    keep_apart(edit db, "bo", "ann")
  })

  expect ended is none
  expect broken_rule(ann_lives_with_bo(), "ann", db => db.pairings.clear())
    == "a pairing lasts until an officer ends it"
}

test "ending a pairing keeps those two apart" {
  expect broken_rule(ann_lives_with_bo(), officer, db => db.pairings.clear())
    == "ending a pairing keeps those two apart"
}

// ## What's true of every pairing

test "your roommate's roommate is you" {
  rule = "your roommate's roommate is you"
  expect broken_rule(ann_asked_everyone(), "bo", db => give_roommate(edit db, "bo", "ann")) == rule
  half_ended = broken_rule(ann_lives_with_bo(), officer, db => {
    db.pairings.remove("ann")
    keep_apart(edit db, "ann", "bo")
  })

  expect half_ended == rule
}

// Ann's row is there already, since an earlier rule would refuse a new one with the wrong score.
test "roommates have one score" {
  var half_paired = ann_asked_everyone()
  half_paired.pairings.put("ann", Pairing { roommate: "bo", score: 99, since: Moment.epoch() })
  expect broken_rule(half_paired, "bo", db => give_roommate(edit db, "bo", "ann"))
    == "roommates have one score"
}

test "nobody on the list has a roommate" {
  (listing, rule) = (Listing { intro: "" }, "nobody on the list has a roommate")
  expect broken_rule(ann_lives_with_bo(), "ann", db => db.listed.put("ann", listing)) == rule
  left_on = broken_rule(ann_asked_everyone(), "bo", db => {
    pair(edit db, "ann", "bo")
    db.listed.put("bo", listing)
  })

  expect left_on == rule
}

// ## What's true of every waiting request

// The sender is an officer, since an earlier rule stops anyone else from taking Bo off the list.
test "a request only waits while both students are on the list" {
  var before = dorm()
  before.answers.put(officer, insists_on(officer, 0))
  before.listed.put(officer, Listing { intro: "" })
  leaver = each(officer, "bo")
  asked_and_left = broken_rule(before, officer, db => {
    put_request(edit db, officer, "bo", :pending)
    db.listed.remove(leaver)
  })

  expect asked_and_left == "a request only waits while both students are on the list"
}

test "coming off the list closes your requests" {
  (asked, leaver) = (ann_asked_everyone(), each("ann", "bo"))
  expect broken_rule(asked, leaver, db => db.take_off_list(leaver)) is none
  expect broken_rule(asked, leaver, db => db.listed.remove(leaver))
    == "coming off the list closes your requests"
}
