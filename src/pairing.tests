import tasks
import test_tabs { css }
import server/saved_state
import server/scenarios { becomes_true, checkpoint, kill, start, wait }
import ../share/answer { Answer }
import ./listing
import ./main { play }
import ./matches
import ./pairs
import ./people
import ./requests
import ./helpers/dorm { Dorm, open_dorm }
import ./helpers/office { end_first_pairing }
import ./helpers/requesting {
  accepting, confirming_request, pair_up, request_with, send_request, withdraw_request,
}
import ./helpers/residents { answering, give_answer, paired_at, roommate_of, suggested_to }

with scenarios

test "accepting pairs both students, takes them off the list and closes their other requests" {
  play(() => {
    Dorm { ann, bo, cy, di, .. } = open_dorm()
    send_request(ann, bo)
    send_request(di, cy)
    pair_up(ann, cy)
    kill()
    start([])
    expect [ann, bo, cy].map(roommate_of) == ["cy", "", "ann"]
    expect suggested_to(bo) == ["ed 100", "di 60"] and suggested_to(ann).is_empty()
    expect request_with(bo, ann).value.status is :closed
    expect request_with(di, cy).value.status is :closed
    expect request_with(ann, cy).value.status is :accepted
    expect ann.client.send(Server.listing.join("")) fails e
      and e.message == "You already have a roommate."
  })
}

test "if two requests to one student are accepted at once, only one pairing is made" {
  play(() => {
    Dorm { ann, bo, cy, .. } = open_dorm()
    send_request(ann, cy)
    send_request(bo, cy)
    both = [accepting(cy, ann), accepting(cy, bo)]
    replies = simulate(only: [], () => tasks.map_index(2, i => cy.client.post_call(both[i])))
    expect replies.count(reply => reply.contains("You already have a roommate.")) == 1
    roommates = [ann, bo, cy].map(roommate_of)
    expect roommates == ["cy", "", "ann"] or roommates == ["", "cy", "bo"]
  })
}

test "if three students in a ring all accept at once, only one pairing is made" {
  play(() => {
    Dorm { ann, bo, cy, .. } = open_dorm()
    ring = [ann, bo, cy]
    for i in 0..3 { send_request(ring[(i + 1) % 3], ring[i]) }
    accepts = List.filled_by(3, i => accepting(ring[i], ring[(i + 1) % 3]))
    _ = simulate(only: [], () => tasks.map_index(3, i => ring[i].client.post_call(accepts[i])))
    expect ring.map(roommate_of).join(",") is "bo,ann," | "cy,,ann" | ",cy,bo"
  })
}

test "a crash never leaves half a pairing, and accepting again finishes the job" {
  set_time_limit(5m)
  play(() => {
    Dorm { ann, bo, .. } = open_dorm()
    send_request(ann, bo)
    (call, same_key) = (accepting(bo, ann), bo.client.with_header("idempotency-key", "yes"))
    _ = simulate(() => same_key.post_call(call))
    expect [ann, bo].map(roommate_of).join(",") is "," | "bo,ann"
    same_key.send(call)
    expect [ann, bo].map(roommate_of) == ["bo", "ann"]
  })
}

test "only its recipient can accept a request, and not once it's withdrawn" {
  play(() => {
    Dorm { officer, ann, bo, cy, .. } = open_dorm()
    send_request(ann, bo)
    call = accepting(bo, ann)
    expect ann.client.send(accepting(ann, bo)) fails e and e.kind is :not_found
    expect cy.client.send(call) fails e and e.kind is :not_found
    expect officer.send(call) fails e and e.kind is :forbidden
    withdraw_request(ann, bo)
    expect bo.client.send(call) fails e and e.message == "That request has been withdrawn."
  })
}

test "a request isn't accepted at a score that wasn't shown, or across a new deal breaker"
    with test_tabs {
  play(() => {
    Dorm { ann, cy, music, .. } = open_dorm()
    send_request(cy, ann)
    stale = accepting(ann, cy)
    give_answer(cy.client, music, 0, [1], :a_little)
    expect ann.client.send(stale) fails e and e.code == "changed_elsewhere"

    give_answer(each(copy ann, copy cy).client, music, 0, [1], :deal_breaker)
    tab = ann.client.open_tab("/requests")
    expect tab.is_visible("Not a match right now") and not tab.is_visible("Accept cy")
    expect ann.client.send(accepting(ann, cy)) fails e and e.message == requests.no_longer_a_match
    expect cy.client.send(confirming_request(cy, ann)) fails e
      and e.message == requests.no_longer_a_match
  })
}

test "a request isn't accepted while the score is lower than its sender saw" {
  play(() => {
    Dorm { bo, ed, music, .. } = open_dorm()
    send_request(bo, ed)
    give_answer(ed.client, music, 1, [0], :a_little)
    kill()
    start([])
    expect ed.client.send(accepting(ed, bo)) fails e and e.message.contains("has to confirm")
    expect request_with(bo, ed).value.status is :pending

    give_answer(ed.client, music, 0, [0], :a_little)
    ed.client.send(accepting(ed, bo))
    expect [bo, ed].all(student => paired_at(student) == 100)
  })
}

test "only the sender confirms a lower score, which has to be the one on their screen" {
  play(() => {
    Dorm { bo, ed, guests, music, .. } = open_dorm()
    send_request(bo, ed)
    give_answer(ed.client, music, 1, [0], :a_little)
    wait(1m)
    since = checkpoint()
    expect ed.client.send(confirming_request(ed, bo)) fails e and e.kind is :not_found
    bo.client.send(confirming_request(bo, ed))
    wait(1m)
    expect since.outgoing_calls("MAIL").is_empty()

    at_80 = confirming_request(bo, ed)
    give_answer(ed.client, guests, 1, [0], :a_little)
    expect ed.client.send(accepting(ed, bo)) fails e
      and e.message == "Your score is now 60%, so the sender has to confirm first."
    expect bo.client.send(at_80) fails e and e.code == "changed_elsewhere"

    give_answer(ed.client, guests, 0, [0], :a_little)
    ed.client.send(accepting(ed, bo))
    expect [bo, ed].all(student => paired_at(student) == 80)
  })
}

test "a higher score needs no confirming" {
  play(() => {
    Dorm { ann, bo, bedtime, .. } = open_dorm()
    send_request(ann, bo)
    give_answer(bo.client, bedtime, 1, [0, 1, 2], :a_lot)
    bo.client.send(accepting(bo, ann))
    expect [ann, bo].all(student => paired_at(student) == 100)
  })
}

// With no questions the score is 0%, so no lower one could be standing in for the missing one.
test "a request that was saved with no score needs confirming once" {
  (ann, bo) = (backend.fake_user("ann"), backend.fake_user("bo"))
  var db = State {}, tx = saved_state.fake_tx("bo", Moment.epoch())
  for id in ["ann", "bo"] { db.listed.put(id, state.Listing { intro: "" }) }
  db.requests.put(("ann", "bo"), state.SavedRequest { note: "", sent_at: tx.now, status: :pending })
  unconfirmed = Seen.of(requests.mine(bo, db)[0])
  expect accept(bo, edit db, edit tx, unconfirmed) fails calls.CallError(e)
    and e.message.contains("has to confirm")

  sent = Seen.of(requests.mine(ann, db)[0])
  requests.confirm(ann, edit db, sent)
  confirmed = Seen.of(requests.mine(bo, db)[0])
  accept(bo, edit db, edit tx, confirmed)
  expect db.roommate_of("ann") == "bo"
}

test "if a confirmation, a new answer and a yes arrive at once, nobody gets an unseen score" {
  play(() => {
    Dorm { bo, ed, guests, music, .. } = open_dorm()
    send_request(bo, ed)
    give_answer(ed.client, music, 1, [0], :a_little)
    often =
      answering(ed.client, guests, Answer { own: 1, could_live_with: [0], importance: :a_little })
    foreseen = Request { ..request_with(ed, bo).value, score: each(80, 60), agreed_score: 80 }
    racing = [
      bo.client.new_call(confirming_request(bo, ed)),
      ed.client.new_call(often),
      ed.client.new_call(Server.pairing.accept(Seen.of(foreseen))),
    ]

    replies = simulate(only: [], () => tasks.map_index(3, i => racing[i].send()))
    expect replies.all(reply => reply.status() < 500)
    expect paired_at(bo) == if replies[2].status() < 300 { some(80) } else { none }
  })
}

test "a pairing outlasts one of its students being disabled or made an officer" {
  play(() => {
    Dorm { officer, ann, bo, .. } = open_dorm()
    pair_up(ann, bo)
    officer.send(
      each(Server.people.set_disabled(ann.id, true), Server.people.set_role(ann.id, :officer))
    )
    expect roommate_of(bo) == "ann"
    expect bo.client.send(Server.listing.join("")) fails e
      and e.message == "You already have a roommate."

    pairs = officer.send(Server.pairs.list())
    expect pairs.map(it => "{it.first.name} {it.second.name} {it.score}") == ["ann bo 40"]
    end_first_pairing(officer)
    bo.client.send(Server.listing.join(""))
    expect suggested_to(bo) == ["ed 100", "di 60", "cy 20"]
  })
}

test "a pairing keeps its score on both screens, even if an answer becomes a deal breaker" {
  play(() => {
    Dorm { ann, bo, music, .. } = open_dorm()
    pair_up(ann, bo)
    give_answer(bo.client, music, 1, [1], each(:a_lot, :deal_breaker))
    for student in [ann, bo] {
      expect student.client.send(Server.listing.progress()).standing is :paired(roommate)
        and roommate.score == 40
    }
  })
}

// ## Through the page

test "both roommates see each other's address and one score, even if a reply is lost"
    with test_tabs {
  play(() => {
    Dorm { ann, bo, cy, .. } = open_dorm()
    send_request(ann, bo)
    expect ann.client.send(Server.pairing.roommate_email()) == ""
    (anns, bos) =
      (ann.client.open_tab("/"), bo.client.open_tab(each("/requests", "/matches/{ann.id}")))
    bos.click("Accept ann")
    bos.set_network(each(:ok, :lost_reply(1)))
    bos.click("Yes, be roommates")
    expect becomes_true(
      45s,
      () => anns.is_visible("bo@example.com") and bos.is_visible("ann@example.com"),
    )
    for tab in [anns, bos] { expect tab.texts(css(".score")) == ["40%"] }
    expect anns.has_text(css(".profile"), "You were paired on Mar 1, 2027")
    expect anns.texts(css(".theirs dd")) == ["Midnight", "Rarely", "Quiet"]
    expect cy.client.send(Server.matches.habits(ann.id)).is_empty()
  })
}

test "of two people who accept the same student, the slower is told what happened" with test_tabs {
  play(() => {
    Dorm { ann, bo, cy, .. } = open_dorm()
    send_request(ann, bo)
    send_request(ann, cy)
    (quick, slow) = (bo.client.open_tab("/requests"), cy.client.open_tab("/requests"))
    for tab in [slow, quick] { tab.click("Accept ann") }
    slow.set_network(:late_request(2s))
    for tab in [slow, quick] { tab.click("Yes, be roommates") }
    expect becomes_true(15s, () => slow.has_text(css("body"), "That request is closed"))
    expect [ann, bo, cy].map(roommate_of) == ["bo", "ann", ""]
  })
}

test "a yes is stopped once if the score moves on the open screen" with test_tabs {
  play(() => {
    Dorm { ann, cy, music, .. } = open_dorm()
    send_request(cy, ann)
    tab = ann.client.open_tab("/requests")
    give_answer(cy.client, music, 0, [1], :a_little)
    expect becomes_true(15s, () => tab.texts(css(".score")) == ["85%"])
    for roommate in ["", "cy"] {
      tab.click("Accept cy")
      tab.click("Yes, be roommates")
      expect roommate_of(ann) == roommate
    }
  })
}

test "both screens show both scores, until the sender confirms" with test_tabs {
  play(() => {
    Dorm { bo, ed, music, .. } = open_dorm()
    send_request(bo, ed)
    (to_ed, to_bo) =
      each((Text("/requests"), Text("/requests")), ("/matches/{ed.id}", "/matches/{bo.id}"))
    bos = bo.client.open_tab(to_ed)
    give_answer(ed.client, music, 1, [0], :a_little)
    eds = ed.client.open_tab(to_bo)
    expect becomes_true(15s, () => bos.is_visible("Confirm your request to ed"))
    both = "agreed to 100%, and the score is now 80%."
    expect bos.texts(css("main .alert"))
      == ["You {both} You have to confirm before they can accept."]
    expect eds.texts(css("main .alert"))
      == ["They {both} They have to confirm before you can accept."]
    expect eds.texts(css("main button")) == ["Decline"]

    bos.click("Confirm your request to ed")
    expect becomes_true(15s, () => eds.is_visible("Accept bo"))
    expect [bos, eds].all(tab => tab.count(css("main .alert")) == 0)
    eds.click("Accept bo")
    eds.click("Yes, be roommates")
    expect paired_at(bo) == 80
  })
}

test "a confirmation is stopped once if the score moves on the open screen" with test_tabs {
  play(() => {
    Dorm { bo, ed, guests, music, .. } = open_dorm()
    send_request(bo, ed)
    give_answer(ed.client, music, 1, [0], :a_little)
    tab = bo.client.open_tab("/matches")
    expect tab.texts(css("main .badge")) == ["Needs confirming"]
    tab.click("Requests")
    give_answer(ed.client, guests, 1, [0], :a_little)
    expect becomes_true(15s, () => tab.texts(css(".score")) == ["60%"])
    for agreed in [100, 60] {
      tab.click("Confirm your request to ed")
      expect request_with(ed, bo).value.agreed_score == agreed
    }
  })
}

test "someone who waits on a match's screen for their answer is shown the yes" with test_tabs {
  play(() => {
    Dorm { ann, bo, .. } = open_dorm()
    tab = ann.client.open_tab("/matches/{bo.id}")
    tab.click("Ask to be roommates")
    tab.click("Send request")
    bo.client.send(accepting(bo, ann))
    expect becomes_true(15s, () => tab.is_visible("You have a roommate"))
  })
}

test "a student's screen shows them as your roommate if they are, and otherwise doesn't"
    with test_tabs {
  play(() => {
    Dorm { ann, bo, cy, .. } = open_dorm()
    pair_up(ann, bo)
    for viewer in [ann, bo, cy] {
      for (name, id) in [("ann", ann.id), ("bo", bo.id), ("cy", cy.id)] {
        is_roommate = roommate_of(viewer) == name
        heading = if is_roommate { "You have a roommate" } else { "This isn't one of your matches" }
        expect viewer.client.open_tab("/matches/{id}").texts(css("h1")) == [heading]
      }
    }
  })
}
