import test_tabs
import server/scenarios { TestClient, anonymous, checkpoint, kill, start, wait }
import ./keeping_apart
import ./listing
import ./main { play }
import ./questions
import ./helpers/dorm { Dorm, agreed_dorm, open_dorm, usual_draft }
import ./helpers/office { confirming_draft, drafted, proposal, summary, undoing_the_first }
import ./helpers/requesting { pair_up, request_with, send_request }
import ./helpers/residents {
  agree_at, move_in, paired_at, roommate_of, stop_agreeing, suggested_to,
}

with scenarios

test "nobody is drafted until they agree, and a draft changes nothing" {
  play(() => {
    Dorm { officer, ann, bo, cy, di, ed, .. } = open_dorm()
    expect drafted(officer) == " |  | ann bo cy di ed"
    send_request(di, bo)
    wait(1m)
    since = checkpoint()
    for student in [ann, bo, cy, di, ed] { agree_at(student, 0) }
    for _ in 0..2 { expect drafted(officer) == usual_draft }
    wait(1m)
    expect since.outgoing_calls("MAIL").is_empty() and request_with(di, bo).value.status is :pending
    expect [ann, bo, cy, di, ed].all(student => roommate_of(student) == "")
  })
}

test "a draft goes by who has agreed, and by each one's lowest score" {
  play(() => {
    Dorm { officer, ann, bo, cy, .. } = agreed_dorm()
    stop_agreeing(cy)
    choosy = each(copy bo, copy ann)
    agree_at(choosy, 40)
    expect drafted(officer) == "ann bo 40, di ed 71 |  | cy"
    agree_at(choosy, 41)
    expect drafted(officer) == "bo ed 100 | ann di | cy"
  })
}

test "two who are kept apart aren't drafted, even after a restart, until that's undone" {
  play(() => {
    Dorm { officer, bo, ed, .. } = agreed_dorm()
    officer.send(Server.keeping_apart.add(bo.id, ed.id))
    expect drafted(officer) == "ed di 71, ann cy 66 | bo | "
    kill()
    start([])
    expect drafted(officer) == "ed di 71, ann cy 66 | bo | "
    officer.send(undoing_the_first(officer))
    expect drafted(officer) == usual_draft
  })
}

test "a deal breaker keeps two out of a draft, even if nobody else is left" {
  play(() => {
    Dorm { officer, bo, cy, di, .. } = agreed_dorm()
    for student in [bo, cy, di] { student.client.send(Server.listing.leave()) }
    expect drafted(officer) == " | ann ed | "
  })
}

test "the rest of a draft has everyone on the list but those who already have a pair" {
  play(() => {
    Dorm { officer, ann, bo, cy, di, ed, .. } = agreed_dorm()
    expect rest_without(officer, []) == usual_draft
    expect rest_without(officer, [ann.id, bo.id]) == "cy di 57 | ed | "
    expect rest_without(officer, [ann.id, bo.id, cy.id, di.id, ed.id]) == " |  | "

    for student in [ann, cy] { stop_agreeing(student) }
    expect rest_without(officer, [ann.id, bo.id, bo.id, "nobody"]) == "di ed 71 |  | cy"
  })
}

fn rest_without(officer: TestClient, paired: List<Text>) -> Text {
  summary(officer.send(Server.placement.draft_the_rest(paired)))
}

test "only an officer can see a draft" {
  play(() => {
    student = agreed_dorm().ann.client
    for call in [Server.placement.draft(), Server.placement.draft_the_rest([])] {
      expect student.send(call) fails e and e.kind is :forbidden
      expect anonymous().send(call) fails e and e.kind is :signed_out
    }
  })
}

// ## Retired questions

test "a retired deal breaker keeps two from being placed, but not from choosing each other" {
  play(() => {
    Dorm { officer, ann, ed, bedtime, .. } = open_dorm()
    for student in [ann, ed] { agree_at(student, 0) }
    officer.send(Server.questions.set_retired(bedtime.id, true))
    expect suggested_to(ann).has("ed 100") and suggested_to(ed).has("ann 100")
    expect drafted(officer) == " | ann ed | bo cy di"
    skipped = [each(proposal(ann.id, ed.id), proposal(ed.id, ann.id))]
    expect officer.send(Server.placement.confirm(skipped)) == Outcome { made: 0, skipped }
    pair_up(ann, ed)
    expect paired_at(ed) == 100
  })
}

// Ann can't live with Di's bedtime, but Di has no deal breaker.
test "a retired deal breaker counts if it's only one student's" {
  play(() => {
    Dorm { officer, ann, di, bedtime, .. } = open_dorm()
    for student in [ann, di] { agree_at(student, 0) }
    officer.send(Server.questions.set_retired(bedtime.id, true))
    call = Server.placement.confirm([each(proposal(ann.id, di.id), proposal(di.id, ann.id))])
    expect officer.send(call).made == 0 and drafted(officer) == " | ann di | bo cy ed"
  })
}

test "a retired deal breaker doesn't rule out someone who never answered it, until it's restored" {
  play(() => {
    Dorm { officer, ed, bedtime, guests, music, .. } = open_dorm()
    officer.send(Server.questions.set_retired(bedtime.id, true))
    flo = move_in("flo", [guests, music], [(0, [0], :a_little), (0, [0], :a_little)])
    for student in [ed, flo] { agree_at(student, 0) }
    expect drafted(officer) == "ed flo 100 |  | ann bo cy di"
    (call, is_restored) = (confirming_draft(officer), each(false, true))
    if is_restored {
      officer.send(Server.questions.set_retired(bedtime.id, false))
    }

    expect officer.send(call).made == if is_restored { 0 } else { 1 }
  })
}

test "with every question retired, everyone matches at 0%, and is drafted in order" with test_tabs {
  play(() => {
    Dorm { officer, ann, bedtime, guests, music, .. } = agreed_dorm()
    for question in [bedtime, guests, copy music] {
      officer.send(Server.questions.set_retired(question.id, true))
    }

    expect suggested_to(ann) == ["bo 0", "cy 0", "di 0", "ed 0"]
    expect drafted(officer) == "ann bo 0, cy di 0 | ed | "
    expect ann.client.open_tab("/answers/{music.id}")
      .is_visible("That question is no longer asked.")
  })
}
