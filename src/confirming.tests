import tasks
import test_tabs { css }
import server/scenarios { checkpoint, kill, start, wait }
import ./keeping_apart
import ./listing
import ./main { play }
import ./requests
import ./helpers/accounts { invited }
import ./helpers/dorm { Dorm, agreed_dorm, usual_draft }
import ./helpers/inbox { mailed_to }
import ./helpers/office {
  confirming_draft, download, drafted, end_first_pairing, kept_apart, proposal,
}
import ./helpers/requesting { accepting, decline_request, pair_up, request_with, send_request }
import ./helpers/residents {
  agree_at, agreeing, give_answer, lowest_score_of, paired_at, roommate_of, stop_agreeing,
}

with scenarios

test "confirming pairs the draft's students, closes their requests and mails each once" {
  play(() => {
    Dorm { officer, ann, bo, cy, di, ed, .. } = agreed_dorm()
    send_request(di, bo)
    wait(1m)
    since = checkpoint()
    expect officer.send(confirming_draft(officer)) == Outcome { made: 2, skipped: [] }
    wait(1m)
    kill()
    start([])
    expect [ann, bo, cy, di, ed].map(roommate_of) == ["cy", "ed", "ann", "", "bo"]
    expect [ann, bo, cy, ed].map(paired_at) == [some(66), some(100), some(66), some(100)]
    for name in ["ann", "bo", "cy", "ed"] { expect mailed_to(name, since) == [:placed] }
    expect since.outgoing_calls("MAIL").map(it => it.contains("https://app.example/matches"))
      == [true; 4]
    expect request_with(di, bo).value.status is :closed
      and ann.client.send(Server.requests.mine()).is_empty()
    expect drafted(officer) == " | di | " and lowest_score_of(di) == 0
  })
}

test "the roommates' screens, the list of pairs and the download say who made each pairing"
    with test_tabs {
  play(() => {
    Dorm { officer, ann, bo, cy, ed, .. } = agreed_dorm()
    is_by_request = each(false, true)
    if is_by_request {
      officer.send(Server.keeping_apart.add(bo.id, ed.id))
      pair_up(bo, ed)
    }

    _ = officer.send(confirming_draft(officer))
    kill()
    start([])
    for (student, is_placed) in [
      (ann, true),
      (cy, true),
      (bo, not is_by_request),
      (ed, not is_by_request),
    ] {
      tab = student.client.open_tab("/")
      expect tab.has_text(css(".profile"), "The housing office placed you together") == is_placed
      expect tab.has_text(css(".profile"), "the score of whichever of you was less satisfied")
    }

    made_by = if is_by_request { "Students" } else { "Office" }
    expect download(officer)[1..] == [
      "ann,ann@example.com,cy,cy@example.com,66,,Office",
      "bo,bo@example.com,ed,ed@example.com,100,,{made_by}",
    ]

    expect officer.open_tab("/pairs").texts(css("td:nth-child(4)")) == ["Office", made_by]
  })
}

test "a pair is skipped if one of them has accepted a request since the draft" {
  play(() => {
    Dorm { officer, ann, bo, cy, di, ed, .. } = agreed_dorm()
    call = confirming_draft(officer)
    pair_up(di, bo)
    expect officer.send(call).skipped.map(it => it.second_id) == [ed.id]
    expect [ann, bo, cy, di, ed].map(roommate_of) == ["cy", "di", "ann", "bo", ""]
    expect drafted(officer) == " | ed | "
  })
}

test "a request between two who are placed is closed" {
  play(() => {
    Dorm { officer, ann, cy, .. } = agreed_dorm()
    send_request(cy, ann)
    decline_request(ann, cy)
    send_request(ann, cy)
    expect officer.send(confirming_draft(officer)).made == 2
    expect ann.client.send(Server.requests.mine()).map(it => it.status) == [:closed, :closed]
  })
}

test "a pair that has changed since the draft is skipped, and nobody is substituted" {
  play(() => {
    Dorm { officer, ann, bo, cy, di, ed, music, bedtime, .. } = agreed_dorm()
    call = confirming_draft(officer)
    match each("lower", "taken back", "rejoined", "declined", "kept apart", "deal breaker") {
      "lower" => give_answer(ed.client, music, 1, [0], :a_little)
      "taken back" => stop_agreeing(ed)
      "rejoined" => for step in [Server.listing.leave(), Server.listing.join("")] {
        ed.client.send(step)
      }
      "declined" => {
        send_request(bo, ed)
        decline_request(ed, bo)
      }
      "kept apart" => invited("olga", :officer).0.send(Server.keeping_apart.add(bo.id, ed.id))
      else => give_answer(ed.client, bedtime, 1, [2], :deal_breaker)
    }

    wait(1m)
    since = checkpoint()
    expect officer.send(call)
      == Outcome { made: 1, skipped: [Proposal { first_id: bo.id, second_id: ed.id, score: 100 }] }
    expect [ann, bo, cy, di, ed].map(roommate_of) == ["cy", "", "ann", "", ""]
    for student in [bo, ed] {
      expect student.client.send(Server.listing.progress()).standing is :listed(_)
    }

    expect mailed_to("bo", since).is_empty() and mailed_to("ed", since).is_empty()
  })
}

test "a pair is made at its current score, if that's no lower than was shown or than they'd take" {
  play(() => {
    Dorm { officer, ann, cy, music, .. } = agreed_dorm()
    call = confirming_draft(officer)
    give_answer(cy.client, music, 0, [1], :a_little)
    lowest = each(85, 86)
    agree_at(ann, lowest)
    _ = officer.send(call)
    expect [ann, cy].all(it => paired_at(it) == if lowest == 85 { some(85) } else { none })
  })
}

test "a made-up draft can't place anyone twice, or two who aren't possible partners" {
  play(() => {
    Dorm { officer, ann, bo, cy, di, ed, .. } = agreed_dorm()
    for (first, second) in [(ann.id, bo.id), (bo.id, cy.id), (di.id, di.id)] {
      twice = [proposal(ann.id, cy.id), proposal(first, second)]
      expect officer.send(Server.placement.confirm(twice)) fails e
        and e.message == "A draft can't have a student twice."
    }

    skipped = [proposal(ann.id, ed.id), proposal(bo.id, "nobody")]
    expect officer.send(Server.placement.confirm(skipped)) == Outcome { made: 0, skipped }
    expect ann.client.send(confirming_draft(officer)) fails e and e.kind is :forbidden
    expect drafted(officer) == usual_draft
  })
}

test "a placement that's ended isn't drafted again" {
  play(() => {
    Dorm { officer, ann, cy, .. } = agreed_dorm()
    _ = officer.send(confirming_draft(officer))
    end_first_pairing(officer)
    for student in [ann, cy] { student.client.send(Server.listing.join("")) }
    expect drafted(officer) == " | di | ann cy"
    for student in [ann, cy] { agree_at(student, 0) }
    expect drafted(officer) == "cy di 57 | ann | " and kept_apart(officer) == ["ann cy"]
  })
}

// ## At the same moment

test "a student who accepts a request as a draft is confirmed gets one roommate" {
  play(() => {
    Dorm { officer, ann, bo, cy, di, ed, .. } = agreed_dorm()
    send_request(di, bo)
    racing = [officer.new_call(confirming_draft(officer)), bo.client.new_call(accepting(bo, di))]

    replies = simulate(only: [], () => tasks.map_index(2, i => racing[i].send()))
    is_accepted = replies[1].status() < 300
    expect [ann, bo, cy, di, ed].map(roommate_of).join(",")
      == if is_accepted { "cy,di,ann,bo," } else { "cy,ed,ann,,bo" }
    expect drafted(officer) == if is_accepted { " | ed | " } else { " | di | " }
  })
}

test "if two officers confirm at once, each pair is made once and each student mailed once" {
  play(() => {
    Dorm { officer, ann, bo, .. } = agreed_dorm()
    (officers, call) = ([copy officer, invited("olga", :officer).0], confirming_draft(officer))
    since = checkpoint()
    outcomes = simulate(only: [], () => tasks.map_index(2, i => officers[i].send(call)))
    expect outcomes.map(it => (it.made, Int(it.skipped.size))).sorted() == [(0, 2), (2, 0)]
    expect [ann, bo].map(roommate_of) == ["cy", "ed"]
    for name in ["ann", "bo", "cy", "ed"] { expect mailed_to(name, since) == [:placed] }
  })
}

test "a student who is told that their change of mind was saved isn't placed against it" {
  play(() => {
    Dorm { officer, ann, .. } = agreed_dorm()
    change = if each(true, false) {
      ann.client.new_call(Server.listing.take_back_agreement())
    } else {
      ann.client.new_call(agreeing(ann, 67))
    }

    racing = [change, officer.new_call(confirming_draft(officer))]
    replies = simulate(only: [], () => tasks.map_index(2, i => racing[i].send()))
    expect replies[0].status() < 500 and replies[1].status() < 300
    expect roommate_of(ann) == if replies[0].status() < 300 { "" } else { "cy" }
  })
}

test "a crash never leaves half a draft confirmed, and confirming again finishes the job" {
  set_time_limit(5m)
  play(() => {
    Dorm { officer, ann, bo, cy, ed, .. } = agreed_dorm()
    (call, same_key) = (confirming_draft(officer), officer.with_header("idempotency-key", "go"))
    _ = simulate(() => same_key.post_call(call))
    expect [ann, bo, cy, ed].map(roommate_of).join(",") is ",,," | "cy,ed,ann,bo"
    expect same_key.send(call) == Outcome { made: 2, skipped: [] }
    expect [ann, bo, cy, ed].map(roommate_of) == ["cy", "ed", "ann", "bo"]
  })
}
