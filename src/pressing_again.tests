// Pressing a button again, after the page never heard what became of the last press.
import calls { Seen }
import test_tabs { BrowserTab, css }
import server/scenarios { TestClient, wait }
import ./answers
import ./listing
import ./main { play }
import ./people
import ./questions
import ./requests
import ./helpers/accounts { signed_in }
import ./helpers/dorm { Dorm, agreed_dorm }
import ./helpers/office {
  ask, drafted, end_first_pairing, kept_apart, open_draft, shown_pairs, undoing_the_first,
}
import ./helpers/requesting { decline_request, send_request }
import ./helpers/residents { give_answer, lowest_field, lowest_score_of, roommate_of }

with scenarios, test_tabs

// What's pressed is saved, but the page gives up before it hears so.
fn with_replies_lost(tab: BrowserTab, press: fn()) {
  tab.set_network(:lost_reply(1000))
  press()
  wait(1m)
  tab.set_network(:ok)
  wait(20s)
}

test "a student who has agreed again takes that back with one press" {
  play(() => {
    Dorm { officer, ann, .. } = agreed_dorm()
    tab = ann.client.open_tab("/matches")
    with_replies_lost(tab, () => tab.click("Take back agreement"))
    tab.click("Agree to be placed")
    tab.type(lowest_field, "50")
    follow(tab, clicks(["Agree", "Take back agreement"]))
    expect lowest_score_of(ann) is none and drafted(officer) == "cy di 57, bo ed 100 |  | ann"
  })
}

test "a student who has joined again leaves with one press" {
  play(() => {
    ann = agreed_dorm().ann.client
    tab = ann.open_tab("/matches")
    with_replies_lost(tab, () => follow(tab, clicks(["Leave the list", "Leave"])))
    follow(tab, clicks(["Join the list", "Leave the list", "Leave"]))
    expect ann.send(Server.listing.progress()).standing is :off_the_list
  })
}

test "an officer who has undone keeping two apart does it again with one press" {
  play(() => {
    officer = agreed_dorm().officer
    tab = open_draft(officer)
    with_replies_lost(tab, () => tab.click("Keep apart ann and cy"))
    follow(tab, clicks(["Undo keeping ann and cy apart", "Keep apart ann and cy"]))
    expect kept_apart(officer) == ["ann cy"] and shown_pairs(tab) == "bo ed 100% cy di 57%"
  })
}

// ## Every button that can be reversed

type Step = click(Text) | enter(field: Text, text: Text)

// Two buttons that reverse each other, as the steps that end in pressing each. `one` can be pressed
// first. `way_in` leads to their screen, and they follow no link after that if they can help it,
// since a link makes the page forget its earlier presses.
data Opposites { way_in: List<Text>, one: List<Step>, other: List<Step> }

fn clicks(labels: List<Text>) -> List<Step> { labels.map(label => :click(label)) }

fn filling_in(opener: Str, fields: List<(Text, Text)>, button: Str) -> List<Step> {
  clicks([opener]) + fields.map(((field, text)) => Step.enter(field, text)) + clicks([button])
}

fn students_buttons() -> List<Opposites> {
  [
    Opposites {
      way_in: [],
      one: clicks(["Take back agreement"]),
      other: filling_in("Agree to be placed", [(lowest_field, "0")], "Agree"),
    },
    Opposites {
      way_in: [],
      one: filling_in("Change lowest score", [(lowest_field, "50")], "Agree"),
      other: filling_in("Change lowest score", [(lowest_field, "0")], "Agree"),
    },
    Opposites {
      way_in: [],
      one: clicks(["Leave the list", "Leave"]),
      other: clicks(["Join the list"]),
    },
    Opposites {
      way_in: [],
      one: filling_in("Edit introduction", [("What your matches read", "Hello")], "Save"),
      other: filling_in("Edit introduction", [("What your matches read", "I'm ann.")], "Save"),
    },
    Opposites {
      way_in: ["bo"],
      one: clicks(["Ask to be roommates", "Send request"]),
      other: clicks(["Withdraw your request to bo"]),
    },
    Opposites {
      way_in: ["Requests"],
      one: clicks(["Decline cy", "Say no"]),
      other: clicks(["Take back my no to cy"]),
    },
  ]
}

fn officers_buttons() -> List<Opposites> {
  [
    Opposites {
      way_in: ["Placement"],
      one: clicks(["Make a draft", "Keep apart ann and cy"]),
      other: clicks(["Undo keeping ann and cy apart"]),
    },
    Opposites {
      way_in: ["Questions"],
      one: clicks(["Retire Bedtime?", "Retire it"]),
      other: clicks(["Restore Bedtime?"]),
    },
    Opposites {
      way_in: ["Questions"],
      one: filling_in("Edit Calls?", [("Question", "Phone calls?")], "Save question"),
      other: filling_in("Edit Phone calls?", [("Question", "Calls?")], "Save question"),
    },
    Opposites {
      way_in: ["Accounts"],
      one: clicks(["Change ed@example.com", "Disable"]),
      other: clicks(["Change ed@example.com", "Enable"]),
    },
    Opposites {
      way_in: ["Accounts"],
      one: clicks(["Change ed@example.com", "Make officer"]),
      other: clicks(["Change ed@example.com", "Make student"]),
    },
    Opposites {
      way_in: ["Accounts"],
      one: filling_in(
        "Invite someone",
        [("Their name", "flo"), ("Their email", "flo@example.com")],
        "Invite",
      ),
      other: clicks(["Change flo@example.com", "Withdraw the invitation"]),
    },
  ]
}

fn follow(tab: BrowserTab, steps: [Step]) {
  for step in steps {
    match step {
      :click(label) => tab.click(label)
      :enter(field, text) => tab.type(field, text)
    }
  }
}

// All that those buttons change, without the ids and times that a second press makes afresh.
fn saved_facts(dorm: Dorm) -> List<Text> {
  (ann, officer) = (dorm.ann.client, dorm.officer)
  intro = if ann.send(Server.listing.progress()).standing is :listed(it) { it } else { "unlisted" }
  [intro, "{lowest_score_of(dorm.ann) else -1}"]
    + ann.send(Server.answers.mine()).map(it => it.question.wording.prompt)
    + ann.send(Server.requests.mine()).map(it => "{it.name} {it.status.name}")
    + officer.send(Server.people.list()).map(it => "{it.name} {it.role.name} {it.is_disabled}")
    + kept_apart(officer)
}

fn open_screen(client: TestClient, way_in: [Text]) -> BrowserTab {
  tab = client.open_tab("/")
  for label in way_in { tab.click(label) }
  tab
}

// Tries each of the two, reversed in the same tab and in another. In that case, a dialog that the
// lost replies left open is still open for the next press.
fn expect_saved_at_once(dorm: Dorm, client: TestClient, buttons: Opposites) {
  (tab, is_flipped) = (open_screen(client, buttons.way_in), each(false, true))
  if is_flipped { follow(tab, buttons.one) }
  (button, opposite) = if is_flipped {
    (buttons.other, buttons.one)
  } else {
    (buttons.one, buttons.other)
  }

  with_replies_lost(tab, () => follow(tab, button))
  pressed = saved_facts(dorm)

  is_same_tab = each(true, false)
  if is_same_tab and tab.is_visible("Cancel") { tab.click("Cancel") }
  follow(if is_same_tab { tab } else { open_screen(client, buttons.way_in) }, opposite)
  wait(15s)
  expect saved_facts(dorm) != pressed

  follow(tab, if tab.is_visible("Cancel") { button[button.size - 1..] } else { button })
  expect saved_facts(dorm) == pressed
}

test "once a student has reversed what a button did, their next press of it is saved" {
  set_time_limit(5m)
  play(() => {
    dorm = agreed_dorm()
    send_request(dorm.cy, dorm.ann)
    decline_request(dorm.ann, dorm.cy)
    dorm.ann.client.send(Server.requests.take_back_no(dorm.cy.id))
    expect_saved_at_once(dorm, dorm.ann.client, each(students_buttons()))
  })
}

test "once an officer has reversed what a button did, their next press of it is saved" {
  set_time_limit(5m)
  play(() => {
    dorm = agreed_dorm()
    _ = ask(dorm.officer, :noise, "Calls?", ["No", "Yes"])
    expect_saved_at_once(dorm, dorm.officer, each(officers_buttons()))
  })
}

test "an answer that was changed back elsewhere is saved again with one press" {
  play(() => {
    Dorm { ann, music, .. } = agreed_dorm()
    tab = ann.client.open_tab("/answers/{music.id}")
    with_replies_lost(tab, () => follow(tab, clicks(["Deal breaker", "Save"])))
    give_answer(ann.client, music, 0, [0], :a_lot)
    wait(15s)
    if not tab.is_visible("Save") { tab.click("Music?") }
    follow(tab, clicks(["Deal breaker", "Save"]))
    expect ann.client.send(Server.answers.mine())[2].answer?.importance == :deal_breaker
  })
}

test "the suggested questions are added again with one press, once they've been deleted" {
  play(() => {
    officer = signed_in("admin")
    tab = officer.open_tab("/questions")
    with_replies_lost(tab, () => tab.click("Add the suggested questions"))
    for it in officer.send(Server.questions.list()) {
      officer.send(Server.questions.delete(Seen.of(it.question)))
    }

    wait(15s)
    tab.click("Add the suggested questions")
    expect officer.send(Server.questions.list()).size == 12
  })
}

test "an edit that wasn't heard of stays open, unless it turns out to have been saved" {
  play(() => {
    ann = agreed_dorm().ann
    (tab, does_it_arrive) = (ann.client.open_tab("/matches"), each(true, false))
    tab.set_network(if does_it_arrive { :lost_reply(1000) } else { :lost_request(1000) })
    follow(tab, filling_in("Change lowest score", [(lowest_field, "50")], "Agree"))
    wait(1m)
    tab.set_network(:ok)
    expect tab.is_visible("Agree") == not does_it_arrive
    if not does_it_arrive { tab.click("Agree") }
    expect lowest_score_of(ann) == 50 and not tab.is_visible("Agree")
  })
}

// ## Buttons that mustn't act twice

test "a question is only saved once, unless it has been deleted and is written again" {
  play(() => {
    officer = signed_in("admin")
    tab = officer.open_tab("/questions")
    fields: List<(Text, Text)> = [("Question", "Pets?"), ("Choice 1", "No"), ("Choice 2", "Yes")]
    writing = filling_in("Write a question", fields, "Save question")
    with_replies_lost(tab, () => follow(tab, writing))
    if each(true, false) {
      tab.click("Save question")
    } else {
      follow(tab, clicks(["Cancel", "Delete Pets?", "Delete it"]) + writing)
    }

    expect officer.send(Server.questions.list()).map(it => it.question.wording.prompt) == ["Pets?"]
  })
}

test "confirming a draft again gives its report, but a new draft of the same pairs is made" {
  play(() => {
    Dorm { officer, ann, bo, cy, ed, .. } = agreed_dorm()
    tab = open_draft(officer)
    with_replies_lost(tab, () => follow(tab, clicks(["Confirm the draft", "Place them"])))
    if each(false, true) {
      for _ in 0..2 {
        end_first_pairing(officer)
        officer.send(undoing_the_first(officer))
      }

      for it in [ann, bo, cy, ed] { it.client.send(Server.listing.join("", lowest_score: 0)) }
      tab.click("Make a draft")
    }

    follow(tab, clicks(["Confirm the draft", "Place them"]))
    expect tab.texts(css("main .alert")) == ["2 pairs were made."]
    expect [ann, bo].map(roommate_of) == ["cy", "ed"]
  })
}
