import tasks
import test_tabs { css, role }
import server/backend
import server/saved_state
import server/scenarios { checkpoint, wait }
import ./listing
import ./main { play }
import ./pairing
import ./requests
import ./helpers/dorm { Dorm, agreed_dorm, open_dorm, usual_draft }
import ./helpers/office { drafted }
import ./helpers/requesting {
  accepting, confirming_request, cross_requests, decline_request, declining, match_with, pair_up,
  request_with, send_request, withdraw_request,
}
import ./helpers/residents { give_answer, paired_at, roommate_of }

with scenarios, test_tabs

test "a no lasts, even through leaving the list, until whoever said it asks" {
  play(() => {
    Dorm { ann, bo, .. } = open_dorm()
    send_request(ann, bo)
    decline_request(bo, ann)
    ann.client.send(Server.listing.leave())
    ann.client.send(Server.listing.join(""))
    expect send_request(ann, bo) fails e and e.message.contains("They've declined")

    send_request(bo, ann)
    decline_request(ann, bo)
    send_request(ann, bo)
  })
}

test "a no can be said from off the list, but only once, and never to an accepted request" {
  play(() => {
    Dorm { bo, cy, di, .. } = open_dorm()
    send_request(cy, di)
    pair_up(bo, di)
    call = declining(di, cy)
    di.client.send(call)
    expect di.client.send(call) fails e and e.message == "That request has been declined."
    expect decline_request(di, bo) fails e
      and e.message == "That request has already been accepted."
  })
}

test "a no keeps two out of a draft, whichever said it, until it's taken back" {
  play(() => {
    Dorm { officer, ann, cy, .. } = agreed_dorm()
    (decliner, declined) = each((copy ann, copy cy), (copy cy, copy ann))
    send_request(declined, decliner)
    decline_request(decliner, declined)
    expect drafted(officer) == "ann bo 40, cy di 57 | ed | "
    send_request(decliner, declined)
    expect drafted(officer) == usual_draft
  })
}

test "a withdrawal isn't a no" {
  play(() => {
    Dorm { officer, ann, cy, .. } = agreed_dorm()
    send_request(ann, cy)
    withdraw_request(ann, cy)
    expect drafted(officer) == usual_draft
  })
}

test "a withdrawn or closed request can be declined, with the usual effect" {
  play(() => {
    (Dorm { cy, di, .. }, leaves) = (open_dorm(), each(false, true))
    send_request(cy, di)
    if leaves { cy.client.send(Server.listing.leave()) } else { withdraw_request(cy, di) }

    tab = di.client.open_tab("/requests")
    tab.click("Decline cy")
    tab.click("Say no")
    expect tab.is_visible("You declined") and not tab.is_visible("Decline cy")
    if leaves { cy.client.send(Server.listing.join("")) }
    expect send_request(cy, di) fails e and e.message.contains("They've declined")
    pair_up(di, cy)
    expect paired_at(di) == 57
  })
}

type Dodge = withdraw | ask_again | confirm | leave | pair_elsewhere

test "nothing that the sender does while a no is being said can stop it" {
  set_time_limit(5m)
  play(() => {
    Dorm { bo, cy, di, guests, .. } = open_dorm()
    send_request(cy, di)
    tab = di.client.open_tab(each("/requests", "/matches/{cy.id}"))
    tab.click("Decline cy")
    dodge = each(Dodge.all)
    match dodge {
      :withdraw | :ask_again => withdraw_request(cy, di)
      :confirm => {
        give_answer(cy.client, guests, 0, [0], :a_lot)
        cy.client.send(confirming_request(cy, di))
      }
      :leave => cy.client.send(Server.listing.leave())
      :pair_elsewhere => pair_up(cy, bo)
    }

    // Di's screen may or may not have caught up by the time that she presses.
    delay = each(0s, 15s)
    wait(delay)
    if dodge is :ask_again {
      cy.client.send(Server.requests.send(match_with(cy, di), "Please?"))
    }

    wait(delay)
    tab.click("Say no")
    expect request_with(cy, di).value.status is :declined
  })
}

// ## A no to someone whom you've asked

test "declining someone withdraws your request to them, so an old screen can't accept it" {
  play(() => {
    Dorm { ann, bo, cy, .. } = open_dorm()
    cross_requests(ann, bo)
    send_request(bo, cy)
    from_old_screen = accepting(ann, bo)
    decline_request(bo, ann)
    expect request_with(bo, ann).value.status is :withdrawn
    expect ann.client.send(from_old_screen) fails e
      and e.message == "That request has been withdrawn."
    for it in [ann, bo] {
      expect it.client.send(Server.listing.progress()).standing is :listed(_)
    }

    expect request_with(bo, cy).value.status is :pending
  })
}

test "the dialog says that a no withdraws your request, if you have one waiting for them" {
  play(() => {
    Dorm { ann, bo, cy, di, .. } = open_dorm()
    cross_requests(ann, bo)
    cross_requests(di, bo)
    withdraw_request(bo, di)
    send_request(cy, bo)
    (tab, name) = (bo.client.open_tab("/requests"), each("ann", "cy", "di"))
    tab.click("Decline {name}")
    expect tab.has_text(css("dialog"), "also withdraws your own request") == (name == "ann")
    tab.click("Say no")
    expect tab.is_visible("Waiting for theirs") == (name != "ann")
  })
}

test "if a no and a yes arrive at once, the two are only paired if the yes came first" {
  play(() => {
    Dorm { ann, bo, .. } = open_dorm()
    cross_requests(ann, bo)
    racing = [bo.client.new_call(declining(bo, ann)), ann.client.new_call(accepting(ann, bo))]
    replies = if each(true, false) {
      simulate(only: [], () => tasks.map_index(2, i => racing[i].send()))
    } else {
      racing.reversed().map(call => call.send()).reversed()
    }

    is_accepted = replies[1].status() < 300
    expect replies[0].status() < 300 and replies[1].status() < 500
    expect roommate_of(bo) == if is_accepted { "ann" } else { "" }
    expect request_with(bo, ann).value.status == if is_accepted { :accepted } else { :withdrawn }
  })
}

test "a request that was saved as waiting despite its sender's no can't be accepted" {
  var db = State {}, tx = saved_state.fake_tx("ann", Moment.epoch())
  for id in ["ann", "bo"] { db.listed.put(id, state.Listing { intro: "" }) }
  waiting = state.SavedRequest { note: "", sent_at: tx.now, status: :pending, agreed_score: 0 }
  db.requests.put(("bo", "ann"), waiting)
  ann = backend.fake_user("ann")
  seen = Seen.of(mine(ann, db)[0])
  db.requests.put(("ann", "bo"), state.SavedRequest { ..waiting, status: :declined })
  expect pairing.accept(ann, edit db, edit tx, seen) fails calls.CallError(e)
    and e.message.contains("They've declined")
}

// ## Taking back a no

test "two who have each said no can still become roommates" {
  play(() => {
    Dorm { ann, bo, .. } = open_dorm()
    cross_requests(ann, bo)
    decline_request(ann, bo)
    decline_request(bo, ann)
    wait(1m)

    (tab, since) = (ann.client.open_tab("/requests"), checkpoint())
    expect tab.texts(css("main .badge")) == ["You declined", "They declined"]
    tab.click("Take back my no to bo")
    expect tab.texts(css("main .badge")) == ["Closed", "They declined"]
    wait(1m)
    expect since.outgoing_calls("MAIL").is_empty()
    expect send_request(ann, bo) fails e and e.message.contains("They've declined")
    pair_up(bo, ann)
    expect [ann, bo].all(it => paired_at(it) == 40)
  })
}

test "a no that's taken back no longer counts in a draft, and an old tab then changes nothing" {
  play(() => {
    Dorm { officer, ann, cy, .. } = agreed_dorm()
    send_request(cy, ann)
    decline_request(ann, cy)
    expect drafted(officer) == "ann bo 40, cy di 57 | ed | "

    old_tab = ann.client.open_tab("/requests")
    ann.client.send(Server.requests.take_back_no(cy.id))
    expect drafted(officer) == usual_draft
    send_request(cy, ann)
    old_tab.click("Take back my no to cy")
    expect request_with(cy, ann).value.status is :pending and old_tab.count(role(:alert)) == 0
  })
}

test "taking back a no doesn't bring back the request, which can be declined again" {
  play(() => {
    Dorm { officer, ann, cy, .. } = agreed_dorm()
    send_request(cy, ann)
    from_old_screen = accepting(ann, cy)
    decline_request(ann, cy)
    ann.client.send(Server.requests.take_back_no(cy.id))
    expect ann.client.send(from_old_screen) fails e
      and e.message
        == "That request is closed. One of you found a roommate, left the list or took back a no."

    decline_request(ann, cy)
    expect drafted(officer) == "ann bo 40, cy di 57 | ed | "
  })
}

test "only whoever said a no can take it back, even once they have a roommate" {
  play(() => {
    Dorm { officer, ann, bo, cy, .. } = open_dorm()
    send_request(cy, ann)
    decline_request(ann, cy)
    for id in [copy ann.id, copy cy.id, "nobody"] {
      for it in [bo, cy] { it.client.send(Server.requests.take_back_no(id)) }
      expect officer.send(Server.requests.take_back_no(id)) fails e and e.kind is :forbidden
    }

    expect request_with(cy, ann).value.status is :declined
    expect cy.client.open_tab("/requests").count(css("li button")) == 0
    pair_up(bo, ann)
    ann.client.open_tab("/requests").click("Take back my no to cy")
    expect request_with(cy, ann).value.status is :closed and paired_at(ann) == 40
  })
}

type History = only_asked | declined | declined_and_left

test "whatever two students have said to each other, their own screens lead back to a pairing" {
  set_time_limit(2m)
  play(() => {
    Dorm { ann, bo, .. } = open_dorm()
    both = [(copy ann, copy bo), (copy bo, copy ann)]
    for (me, other) in both {
      send_request(me, other)
      withdraw_request(me, other)
      wait(1s)
    }

    histories = [each(History.all), each(History.all)]
    for at, (me, other) in both {
      if histories[at] is not :only_asked { decline_request(me, other) }
      if histories[at] is :declined_and_left { me.client.send(Server.listing.leave()) }
    }

    for at, (me, _) in both {
      tab = me.client.open_tab("/requests")
      if tab.is_visible("You declined") { tab.click(css("li button", text: "Take back my no")) }
      if histories[at] is :declined_and_left { me.client.send(Server.listing.join("")) }
    }

    wait(1s)
    pair_up(ann, bo)
    expect paired_at(bo) == 40
  })
}
