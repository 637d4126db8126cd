import tasks
import test_tabs { css }
import server/scenarios { TestClient, anonymous, becomes_true, checkpoint, kill, start, wait }
import ./keeping_apart
import ./listing
import ./main { play }
import ./questions
import ./requests
import ./helpers/accounts { invited }
import ./helpers/dorm { Dorm, agreed_dorm, open_dorm }
import ./helpers/inbox { mailed_to }
import ./helpers/office {
  confirm_on_screen, confirming_draft, download, drafted, end_first_pairing, kept_apart, open_draft,
  proposal, shown_pairs, summary, undoing_the_first,
}
import ./helpers/requesting {
  accepting, decline_request, pair_up, request_with, send_request, withdraw_request,
}
import ./helpers/residents {
  agree_at, agreeing, give_answer, lowest_score_of, move_in, paired_at, roommate_of, stop_agreeing,
  suggested_to,
}

with scenarios

const usual_draft = "ann cy 66, bo ed 100 | di | "

test "nobody is drafted until they agree, and a draft changes nothing" {
  play(() => {
    Dorm { officer, ann, bo, cy, di, ed, .. } = open_dorm()
    expect drafted(officer) == " |  | ann bo cy di ed"
    send_request(di, bo)
    wait(1m)
    since = checkpoint()
    for student in [ann, bo, cy, di, ed] { agree_at(student, 0) }
    for _ in 0..2 { expect drafted(officer) == usual_draft }
    wait(1m)
    expect since.outgoing_calls("MAIL").is_empty() and request_with(di, bo).value.status is :pending
    expect [ann, bo, cy, di, ed].all(student => roommate_of(student) == "")
  })
}

test "a draft goes by who has agreed, and by each one's lowest score" {
  play(() => {
    Dorm { officer, ann, bo, cy, .. } = agreed_dorm()
    stop_agreeing(cy)
    choosy = each(copy bo, copy ann)
    agree_at(choosy, 40)
    expect drafted(officer) == "ann bo 40, di ed 71 |  | cy"
    agree_at(choosy, 41)
    expect drafted(officer) == "bo ed 100 | ann di | cy"
  })
}

test "a no keeps two out of a draft, whichever said it, until it's taken back" {
  play(() => {
    Dorm { officer, ann, cy, .. } = agreed_dorm()
    (decliner, declined) = each((copy ann, copy cy), (copy cy, copy ann))
    send_request(declined, decliner)
    decline_request(decliner, declined)
    expect drafted(officer) == "ann bo 40, cy di 57 | ed | "
    send_request(decliner, declined)
    expect drafted(officer) == usual_draft
  })
}

test "a withdrawal isn't a no" {
  play(() => {
    Dorm { officer, ann, cy, .. } = agreed_dorm()
    send_request(ann, cy)
    withdraw_request(ann, cy)
    expect drafted(officer) == usual_draft
  })
}

test "two who are kept apart aren't drafted, even after a restart, until that's undone" {
  play(() => {
    Dorm { officer, bo, ed, .. } = agreed_dorm()
    officer.send(Server.keeping_apart.add(bo.id, ed.id))
    expect drafted(officer) == "ed di 71, ann cy 66 | bo | "
    kill()
    start([])
    expect drafted(officer) == "ed di 71, ann cy 66 | bo | "
    officer.send(undoing_the_first(officer))
    expect drafted(officer) == usual_draft
  })
}

test "a deal breaker keeps two out of a draft, even if nobody else is left" {
  play(() => {
    Dorm { officer, bo, cy, di, .. } = agreed_dorm()
    for student in [bo, cy, di] { student.client.send(Server.listing.leave()) }
    expect drafted(officer) == " | ann ed | "
  })
}

test "the rest of a draft has everyone on the list but those who already have a pair" {
  play(() => {
    Dorm { officer, ann, bo, cy, di, ed, .. } = agreed_dorm()
    expect rest_without(officer, []) == usual_draft
    expect rest_without(officer, [ann.id, bo.id]) == "cy di 57 | ed | "
    expect rest_without(officer, [ann.id, bo.id, cy.id, di.id, ed.id]) == " |  | "

    for student in [ann, cy] { stop_agreeing(student) }
    expect rest_without(officer, [ann.id, bo.id, bo.id, "nobody"]) == "di ed 71 |  | cy"
  })
}

fn rest_without(officer: TestClient, paired: List<Text>) -> Text {
  summary(officer.send(Server.placement.draft_the_rest(paired)))
}

test "only an officer can see a draft" {
  play(() => {
    student = agreed_dorm().ann.client
    for call in [Server.placement.draft(), Server.placement.draft_the_rest([])] {
      expect student.send(call) fails e and e.kind is :forbidden
      expect anonymous().send(call) fails e and e.kind is :signed_out
    }
  })
}

// ## Confirming

test "confirming pairs the draft's students, closes their requests and mails each once" {
  play(() => {
    Dorm { officer, ann, bo, cy, di, ed, .. } = agreed_dorm()
    send_request(di, bo)
    wait(1m)
    since = checkpoint()
    expect officer.send(confirming_draft(officer)) == Outcome { made: 2, skipped: [] }
    wait(1m)
    kill()
    start([])
    expect [ann, bo, cy, di, ed].map(roommate_of) == ["cy", "ed", "ann", "", "bo"]
    expect [ann, bo, cy, ed].map(paired_at) == [some(66), some(100), some(66), some(100)]
    for name in ["ann", "bo", "cy", "ed"] { expect mailed_to(name, since) == [:placed] }
    expect since.outgoing_calls("MAIL").map(it => it.contains("https://app.example/matches"))
      == [true; 4]
    expect request_with(di, bo).value.status is :closed
      and ann.client.send(Server.requests.mine()).is_empty()
    expect drafted(officer) == " | di | " and lowest_score_of(di) == 0
  })
}

test "the roommates' screens, the list of pairs and the download say who made each pairing"
    with test_tabs {
  play(() => {
    Dorm { officer, ann, bo, cy, ed, .. } = agreed_dorm()
    is_by_request = each(false, true)
    if is_by_request {
      officer.send(Server.keeping_apart.add(bo.id, ed.id))
      pair_up(bo, ed)
    }

    _ = officer.send(confirming_draft(officer))
    kill()
    start([])
    for (student, is_placed) in [
      (ann, true),
      (cy, true),
      (bo, not is_by_request),
      (ed, not is_by_request),
    ] {
      tab = student.client.open_tab("/")
      expect tab.has_text(css(".profile"), "The housing office placed you together") == is_placed
      expect tab.has_text(css(".profile"), "the score of whichever of you was less satisfied")
    }

    made_by = if is_by_request { "Students" } else { "Office" }
    expect download(officer)[1..] == [
      "ann,ann@example.com,cy,cy@example.com,66,,Office",
      "bo,bo@example.com,ed,ed@example.com,100,,{made_by}",
    ]

    expect officer.open_tab("/pairs").texts(css("td:nth-child(4)")) == ["Office", made_by]
  })
}

test "a pair is skipped if one of them has accepted a request since the draft" {
  play(() => {
    Dorm { officer, ann, bo, cy, di, ed, .. } = agreed_dorm()
    call = confirming_draft(officer)
    pair_up(di, bo)
    expect officer.send(call).skipped.map(it => it.second_id) == [ed.id]
    expect [ann, bo, cy, di, ed].map(roommate_of) == ["cy", "di", "ann", "bo", ""]
    expect drafted(officer) == " | ed | "
  })
}

test "a request between two who are placed is closed" {
  play(() => {
    Dorm { officer, ann, cy, .. } = agreed_dorm()
    send_request(cy, ann)
    decline_request(ann, cy)
    send_request(ann, cy)
    expect officer.send(confirming_draft(officer)).made == 2
    expect ann.client.send(Server.requests.mine()).map(it => it.status) == [:closed, :closed]
  })
}

test "a pair that has changed since the draft is skipped, and nobody is substituted" {
  play(() => {
    Dorm { officer, ann, bo, cy, di, ed, music, bedtime, .. } = agreed_dorm()
    call = confirming_draft(officer)
    match each("lower", "taken back", "rejoined", "declined", "kept apart", "deal breaker") {
      "lower" => give_answer(ed.client, music, 1, [0], :a_little)
      "taken back" => stop_agreeing(ed)
      "rejoined" => for step in [Server.listing.leave(), Server.listing.join("")] {
        ed.client.send(step)
      }
      "declined" => {
        send_request(bo, ed)
        decline_request(ed, bo)
      }
      "kept apart" => invited("olga", :officer).0.send(Server.keeping_apart.add(bo.id, ed.id))
      else => give_answer(ed.client, bedtime, 1, [2], :deal_breaker)
    }

    wait(1m)
    since = checkpoint()
    expect officer.send(call)
      == Outcome { made: 1, skipped: [Proposal { first_id: bo.id, second_id: ed.id, score: 100 }] }
    expect [ann, bo, cy, di, ed].map(roommate_of) == ["cy", "", "ann", "", ""]
    for student in [bo, ed] {
      expect student.client.send(Server.listing.progress()).standing is :listed(_)
    }

    expect mailed_to("bo", since).is_empty() and mailed_to("ed", since).is_empty()
  })
}

test "a pair is made at its current score, if that's no lower than was shown or than they'd take" {
  play(() => {
    Dorm { officer, ann, cy, music, .. } = agreed_dorm()
    call = confirming_draft(officer)
    give_answer(cy.client, music, 0, [1], :a_little)
    lowest = each(85, 86)
    agree_at(ann, lowest)
    _ = officer.send(call)
    expect [ann, cy].all(it => paired_at(it) == if lowest == 85 { some(85) } else { none })
  })
}

test "a made-up draft can't place anyone twice, or two who aren't possible partners" {
  play(() => {
    Dorm { officer, ann, bo, cy, di, ed, .. } = agreed_dorm()
    for (first, second) in [(ann.id, bo.id), (bo.id, cy.id), (di.id, di.id)] {
      twice = [proposal(ann.id, cy.id), proposal(first, second)]
      expect officer.send(Server.placement.confirm(twice)) fails e
        and e.message == "A draft can't have a student twice."
    }

    skipped = [proposal(ann.id, ed.id), proposal(bo.id, "nobody")]
    expect officer.send(Server.placement.confirm(skipped)) == Outcome { made: 0, skipped }
    expect ann.client.send(confirming_draft(officer)) fails e and e.kind is :forbidden
    expect drafted(officer) == usual_draft
  })
}

test "a placement that's ended isn't drafted again" {
  play(() => {
    Dorm { officer, ann, cy, .. } = agreed_dorm()
    _ = officer.send(confirming_draft(officer))
    end_first_pairing(officer)
    for student in [ann, cy] { student.client.send(Server.listing.join("")) }
    expect drafted(officer) == " | di | ann cy"
    for student in [ann, cy] { agree_at(student, 0) }
    expect drafted(officer) == "cy di 57 | ann | " and kept_apart(officer) == ["ann cy"]
  })
}

// ## Retired questions

test "a retired deal breaker keeps two from being placed, but not from choosing each other" {
  play(() => {
    Dorm { officer, ann, ed, bedtime, .. } = open_dorm()
    for student in [ann, ed] { agree_at(student, 0) }
    officer.send(Server.questions.set_retired(bedtime.id, true))
    expect suggested_to(ann).has("ed 100") and suggested_to(ed).has("ann 100")
    expect drafted(officer) == " | ann ed | bo cy di"
    skipped = [each(proposal(ann.id, ed.id), proposal(ed.id, ann.id))]
    expect officer.send(Server.placement.confirm(skipped)) == Outcome { made: 0, skipped }
    pair_up(ann, ed)
    expect paired_at(ed) == 100
  })
}

// Ann can't live with Di's bedtime, but Di has no deal breaker.
test "a retired deal breaker counts if it's only one student's" {
  play(() => {
    Dorm { officer, ann, di, bedtime, .. } = open_dorm()
    for student in [ann, di] { agree_at(student, 0) }
    officer.send(Server.questions.set_retired(bedtime.id, true))
    call = Server.placement.confirm([each(proposal(ann.id, di.id), proposal(di.id, ann.id))])
    expect officer.send(call).made == 0 and drafted(officer) == " | ann di | bo cy ed"
  })
}

test "a retired deal breaker doesn't rule out someone who never answered it, until it's restored" {
  play(() => {
    Dorm { officer, ed, bedtime, guests, music, .. } = open_dorm()
    officer.send(Server.questions.set_retired(bedtime.id, true))
    flo = move_in("flo", [guests, music], [(0, [0], :a_little), (0, [0], :a_little)])
    for student in [ed, flo] { agree_at(student, 0) }
    expect drafted(officer) == "ed flo 100 |  | ann bo cy di"
    (call, is_restored) = (confirming_draft(officer), each(false, true))
    if is_restored {
      officer.send(Server.questions.set_retired(bedtime.id, false))
    }

    expect officer.send(call).made == if is_restored { 0 } else { 1 }
  })
}

// ## At the same moment

test "a student who accepts a request as a draft is confirmed gets one roommate" {
  play(() => {
    Dorm { officer, ann, bo, cy, di, ed, .. } = agreed_dorm()
    send_request(di, bo)
    racing = [officer.new_call(confirming_draft(officer)), bo.client.new_call(accepting(bo, di))]

    replies = simulate(only: [], () => tasks.map_index(2, i => racing[i].send()))
    is_accepted = replies[1].status() < 300
    expect [ann, bo, cy, di, ed].map(roommate_of).join(",")
      == if is_accepted { "cy,di,ann,bo," } else { "cy,ed,ann,,bo" }
    expect drafted(officer) == if is_accepted { " | ed | " } else { " | di | " }
  })
}

test "if two officers confirm at once, each pair is made once and each student mailed once" {
  play(() => {
    Dorm { officer, ann, bo, .. } = agreed_dorm()
    (officers, call) = ([copy officer, invited("olga", :officer).0], confirming_draft(officer))
    since = checkpoint()
    outcomes = simulate(only: [], () => tasks.map_index(2, i => officers[i].send(call)))
    expect outcomes.map(it => (it.made, Int(it.skipped.size))).sorted() == [(0, 2), (2, 0)]
    expect [ann, bo].map(roommate_of) == ["cy", "ed"]
    for name in ["ann", "bo", "cy", "ed"] { expect mailed_to(name, since) == [:placed] }
  })
}

test "a student who is told that their change of mind was saved isn't placed against it" {
  play(() => {
    Dorm { officer, ann, .. } = agreed_dorm()
    change = if each(true, false) {
      ann.client.new_call(Server.listing.take_back_agreement())
    } else {
      ann.client.new_call(agreeing(ann, 67))
    }

    racing = [change, officer.new_call(confirming_draft(officer))]
    replies = simulate(only: [], () => tasks.map_index(2, i => racing[i].send()))
    expect replies[0].status() < 500 and replies[1].status() < 300
    expect roommate_of(ann) == if replies[0].status() < 300 { "" } else { "cy" }
  })
}

test "a crash never leaves half a draft confirmed, and confirming again finishes the job" {
  set_time_limit(5m)
  play(() => {
    Dorm { officer, ann, bo, cy, ed, .. } = agreed_dorm()
    (call, same_key) = (confirming_draft(officer), officer.with_header("idempotency-key", "go"))
    _ = simulate(() => same_key.post_call(call))
    expect [ann, bo, cy, ed].map(roommate_of).join(",") is ",,," | "cy,ed,ann,bo"
    expect same_key.send(call) == Outcome { made: 2, skipped: [] }
    expect [ann, bo, cy, ed].map(roommate_of) == ["cy", "ed", "ann", "bo"]
  })
}

// ## Through the page

test "the screen shows a draft's pairs in order, and then everyone else on the list"
    with test_tabs {
  play(() => {
    Dorm { officer, bo, cy, .. } = agreed_dorm()
    stop_agreeing(cy)
    agree_at(bo, 41)
    tab = open_draft(officer)
    expect shown_pairs(tab) == "bo ed 100%"
    expect tab.texts(css(".drafted td small")) == ["bo@example.com", "ed@example.com"]
    expect tab.texts(css(".left-out td")) == ["ann", "ann@example.com", "di", "di@example.com"]
    expect tab.texts(css(".not-agreed td")) == ["cy", "cy@example.com"]

    agree_at(bo, 40)
    tab.click("Make a draft")
    expect shown_pairs(tab) == "ann bo 40% di ed 71%" and tab.is_visible("Agreed but left out (0)")
  })
}

test "a draft with no pairs has nothing to confirm" with test_tabs {
  play(() => {
    tab = open_draft(open_dorm().officer)
    expect tab.is_visible("No two students can be placed together.")
    expect tab.is_visible("Not agreed (5)") and not tab.is_visible("Confirm the draft")
  })
}

test "a fresh draft goes by who is kept apart, and by undoing that" with test_tabs {
  play(() => {
    tab = open_draft(agreed_dorm().officer)
    tab.set_network(:late_request(2s))
    tab.click("Keep apart bo and ed")
    expect tab.is_disabled("Confirm the draft")
    tab.set_network(:ok)
    expect becomes_true(15s, () => tab.is_enabled("Confirm the draft"))
    tab.click("Make a draft")
    expect shown_pairs(tab) == "ed di 71% ann cy 66%"
    expect tab.texts(css(".left-out td:first-child")) == ["bo"]

    tab.click("Undo keeping bo and ed apart")
    tab.click("Make a draft")
    expect shown_pairs(tab) == "ann cy 66% bo ed 100%"
  })
}

test "the officer is told how many pairs were made, even if the reply is lost" with test_tabs {
  play(() => {
    Dorm { officer, ann, bo, .. } = agreed_dorm()
    tab = open_draft(officer)
    tab.click("Confirm the draft")
    tab.click("Cancel")
    expect roommate_of(ann) == ""
    tab.click("Confirm the draft")
    tab.set_network(each(:ok, :lost_reply(1)))
    tab.click("Place them")
    expect becomes_true(45s, () => tab.texts(css("main .alert")) == ["2 pairs were made."])
    expect [ann, bo].map(roommate_of) == ["cy", "ed"] and not tab.is_visible("Confirm the draft")
  })
}

test "the draft on the screen is the one that's confirmed, and its skipped pairs are named"
    with test_tabs {
  play(() => {
    Dorm { officer, ann, bo, ed, music, .. } = agreed_dorm()
    tab = open_draft(officer)
    give_answer(ed.client, music, 1, [0], :a_little)
    wait(1m)
    expect shown_pairs(tab) == "ann cy 66% bo ed 100%"
    expect confirm_on_screen(tab)
      == ["1 pair was made. These were skipped:", "bo (bo@example.com) and ed (ed@example.com)"]
    expect [ann, bo].map(roommate_of) == ["cy", ""]
  })
}
