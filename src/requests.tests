import test_tabs { css }
import server/scenarios { becomes_true, wait }
import ./listing
import ./main { play }
import ./matches { Scores }
import ./people
import ./helpers/accounts { signed_in }
import ./helpers/dorm { Dorm, agreed_dorm, open_dorm }
import ./helpers/requesting { accepting, match_with, request_with, send_request, withdrawing }
import ./helpers/residents { give_answer }

with scenarios

test "a request is seen by its two students, with one score, and by nobody else" {
  play(() => {
    Dorm { ann, bo, cy, .. } = open_dorm()
    send_request(ann, bo)
    (sent, received) = (request_with(ann, bo).value, request_with(bo, ann).value)
    expect (sent.name, sent.is_incoming, sent.score) == ("bo", false, some(40))
    expect (received.name, received.is_incoming, received.score) == ("ann", true, some(40))
    expect cy.client.send(Server.requests.mine()).is_empty()
    expect send_request(ann, bo) fails e and e.message == "You've already asked them."
    expect send_request(bo, ann) fails e and e.message.contains("They've already asked you")
  })
}

test "nobody can ask themselves, or get past a deal breaker by calling the server" {
  play(() => {
    Dorm { ann, di, ed, .. } = open_dorm()
    for id in [copy ann.id, di.id, ed.id, "nobody"] {
      forged = Match { id, name: "", intro: "", scores: Scores { pair: 9, for_me: 9, for_them: 9 } }
      expect ann.client.send(Server.requests.send(Seen.of(forged), "")) fails e
        and e.message == no_longer_a_match
    }
  })
}

test "a request isn't sent if the score has changed since it was shown" {
  play(() => {
    Dorm { ann, bo, music, .. } = open_dorm()
    seen = match_with(ann, bo)
    give_answer(bo.client, music, 1, [1], :a_lot)
    expect ann.client.send(Server.requests.send(seen, "")) fails e and e.code == "changed_elsewhere"
  })
}

test "only its sender can withdraw a request, and they can then ask again" {
  play(() => {
    Dorm { ann, bo, cy, .. } = open_dorm()
    send_request(ann, bo)
    call = withdrawing(ann, bo)
    expect cy.client.send(call) fails e and e.kind is :not_found
    expect bo.client.send(Server.requests.withdraw(request_with(bo, ann))) fails e
      and e.kind is :not_found
    ann.client.send(call)
    expect request_with(bo, ann).value.status is :withdrawn

    wait(1s)
    send_request(ann, bo)
    expect ann.client.send(call) fails e and e.code == "changed_elsewhere"
  })
}

test "leaving the list closes your requests for good, and nobody else's" {
  play(() => {
    Dorm { ann, bo, cy, .. } = open_dorm()
    send_request(ann, bo)
    send_request(cy, ann)
    send_request(cy, bo)
    ann.client.send(Server.listing.leave())
    ann.client.send(Server.listing.join(""))
    expect ann.client.send(Server.requests.mine()).map(it => it.status) == [:closed, :closed]
    expect request_with(cy, bo).value.status is :pending
  })
}

test "being disabled or made an officer closes your requests, and an old screen can't accept them" {
  play(() => {
    Dorm { officer, ann, bo, cy, .. } = open_dorm()
    send_request(ann, bo)
    send_request(cy, ann)
    from_old_screen = accepting(bo, ann)
    if each(true, false) {
      for is_disabled in [true, false] {
        officer.send(Server.people.set_disabled(ann.id, is_disabled))
      }
    } else {
      officer.send(Server.people.set_role(ann.id, :officer))
      officer.send(Server.people.set_role(ann.id, :student))
    }

    back = signed_in("ann")
    back.send(Server.listing.join(""))
    expect back.send(Server.requests.mine()).map(it => it.status) == [:closed, :closed]
    expect bo.client.send(from_old_screen) fails e and e.message.contains("That request is closed")
  })
}

test "disabling a student, or making them an officer, takes nobody else off the list" {
  play(() => {
    Dorm { officer, ann, bo, cy, di, ed, .. } = open_dorm()
    send_request(cy, ann)
    send_request(ann, bo)
    send_request(cy, di)
    officer.send(
      each(Server.people.set_disabled(ann.id, true), Server.people.set_role(ann.id, :officer))
    )

    for student in [bo, cy, di, ed] {
      expect student.client.send(Server.listing.progress()).standing is :listed(_)
    }

    expect request_with(di, cy).value.status is :pending
  })
}

// ## Through the page

test "a student asks with a note, once whatever the network does, and withdraws" with test_tabs {
  play(() => {
    tab = open_dorm().ann.client.open_tab("/requests")
    expect tab.is_visible("No requests yet")
    tab.click("your matches")
    tab.click("bo")
    tab.click("Ask to be roommates")
    expect tab.has_text(css("dialog"), "Your score is 40%.")
    tab.type("Add a note (optional)", "Coffee first?")
    tab.set_network(each(:ok, :lost_request(1), :lost_reply(1)))
    tab.click("Send request")
    wait(45s)
    expect tab.is_visible("You've asked") and not tab.is_visible("Send request")

    tab.click("Requests")
    expect tab.texts(css("section h2")) == ["Waiting for theirs"]
    expect tab.texts(css(".score")) == ["40%"] and tab.is_visible("Coffee first?")
    tab.click("Withdraw your request to bo")
    expect tab.is_visible("You asked bo") and tab.is_visible("Withdrawn")
  })
}

test "a note has up to 280 characters, on the page and on the server" with test_tabs {
  play(() => {
    Dorm { ann, bo, .. } = open_dorm()
    (longest, too_long, refusal) = ("é".repeat(280), "é".repeat(281), "Keep it to 280 characters.")
    seen = ann.client.post_call(Server.matches.one(bo.id)).body
    sent = "\{\"seen\":{seen},\"note\":\"{too_long}\"}"
    expect ann.client.post("/_calls/requests/send", sent).contains(refusal)

    tab = ann.client.open_tab("/matches/{bo.id}")
    tab.click("Ask to be roommates")
    tab.type("Add a note (optional)", too_long)
    tab.click("Send request")
    expect tab.is_visible(refusal) and bo.client.send(Server.requests.mine()).is_empty()
    tab.type("Add a note (optional)", longest)
    tab.click("Send request")
    expect request_with(bo, ann).value.note == longest
  })
}

test "requests appear as they come, newest first, and a no reaches the sender" with test_tabs {
  play(() => {
    Dorm { ann, bo, cy, di, .. } = open_dorm()
    tab = bo.client.open_tab("/")
    send_request(ann, bo)
    wait(1m)
    send_request(cy, bo)
    send_request(bo, di)
    expect becomes_true(
      15s,
      () => tab.texts(css("main .badge")) == ["You've asked", "Asked you", "Asked you"],
    )

    tab.click("Requests 2")
    expect tab.texts(css(".person strong")) == ["cy", "ann", "di"]
    expect tab.texts(css(".score")) == ["20%", "40%", "60%"]
    tab.click("Decline ann")
    tab.click("Say no")
    expect tab.texts(css(".count")) == ["1"] and tab.is_visible("You declined")

    senders = ann.client.open_tab("/matches/{bo.id}")
    expect senders.is_visible("They declined") and not senders.is_visible("Ask to be roommates")
    tab.visit("/matches/{ann.id}")
    expect tab.is_visible("Ask to be roommates")
  })
}

test "the other student can't hold up a withdrawal or a no by changing their answers"
    with test_tabs {
  play(() => {
    Dorm { bo, cy, ed, music, .. } = open_dorm()
    send_request(bo, ed)
    send_request(cy, bo)
    tab = bo.client.open_tab("/requests")

    // Bo's screen may or may not have the new scores by the time that he presses.
    delay = each(0s, 15s)
    give_answer(ed.client, music, 1, [1], :a_lot)
    wait(delay)
    tab.click("Withdraw your request to ed")
    expect request_with(ed, bo).value.status is :withdrawn

    tab.click("Decline cy")
    give_answer(cy.client, music, 1, [1], :deal_breaker)
    wait(delay)
    tab.click("Say no")
    expect request_with(cy, bo).value.status is :declined
  })
}

test "a request from someone who is no longer a match is listed, but isn't counted" with test_tabs {
  play(() => {
    Dorm { ann, bo, cy, music, .. } = agreed_dorm()
    for sender in [ann, copy cy] { send_request(sender, bo) }
    give_answer(cy.client, music, 1, [1], :deal_breaker)

    tab = bo.client.open_tab("/requests")
    expect tab.texts(css(".count")) == ["1"]
    expect tab.texts(css("main :is(.person strong, .badge, button)"))
      == ["cy", "Not a match right now", "Decline", "ann", "Accept", "Decline"]
    expect bo.client.send(accepting(bo, cy)) fails e and e.message == no_longer_a_match
    tab.click("Decline cy")
    tab.click("Say no")
    expect request_with(cy, bo).value.status is :declined
  })
}
