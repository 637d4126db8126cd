import server/scenarios
import ./answers { give_answer }
import ./dorm { Dorm, Resident, open_dorm }
import ./listing
import ./main { play }
import ./matches { Scores }

with scenarios

pub fn match_with(student: Resident, other: Resident) -> Seen<Match> {
  Seen.of(student.client.send(Server.matches.one(other.id)) else panic("they aren't a match"))
}

pub fn send_request(sender: Resident, recipient: Resident) {
  sender.client.send(Server.requests.send(match_with(sender, recipient), "Shall we?"))
}

// The newest request between the two, as `student` sees it now.
pub fn request_with(student: Resident, other: Resident) -> Seen<Request> {
  requests = student.client.send(Server.requests.mine())
  Seen.of(requests.first_where(it => it.other_id == other.id) else panic("neither has asked"))
}

test "a request is seen by its two students, with one score, and by nobody else" {
  play(() => {
    Dorm { ann, bo, cy, .. } = open_dorm()
    send_request(ann, bo)
    (sent, received) = (request_with(ann, bo).value, request_with(bo, ann).value)
    expect (sent.name, sent.is_incoming, sent.score) == ("bo", false, some(40))
    expect (received.name, received.is_incoming, received.score) == ("ann", true, some(40))
    expect cy.client.send(Server.requests.mine()).is_empty()
    expect send_request(ann, bo) fails e and e.message == "You've already asked them."
    expect send_request(bo, ann) fails e and e.message.contains("They've already asked you")
  })
}

test "nobody can ask themselves, or get past a deal breaker by calling the server" {
  play(() => {
    Dorm { ann, di, ed, .. } = open_dorm()
    for id in [copy ann.id, di.id, ed.id, "nobody"] {
      forged = Match { id, name: "", intro: "", scores: Scores { pair: 9, for_me: 9, for_them: 9 } }
      expect ann.client.send(Server.requests.send(Seen.of(forged), "")) fails e
        and e.message == no_longer_a_match
    }
  })
}

test "a request isn't sent if the score has changed since it was shown" {
  play(() => {
    Dorm { ann, bo, music, .. } = open_dorm()
    seen = match_with(ann, bo)
    give_answer(bo.client, music, 1, [1], :a_lot)
    expect ann.client.send(Server.requests.send(seen, "")) fails e and e.code == "changed_elsewhere"
  })
}

test "only its sender can withdraw a request, and they can then ask again" {
  play(() => {
    Dorm { ann, bo, cy, .. } = open_dorm()
    send_request(ann, bo)
    withdrawing = Server.requests.withdraw(request_with(ann, bo))
    expect cy.client.send(withdrawing) fails e and e.kind is :not_found
    expect bo.client.send(Server.requests.withdraw(request_with(bo, ann))) fails e
      and e.kind is :not_found
    ann.client.send(withdrawing)
    expect request_with(bo, ann).value.status is :withdrawn

    scenarios.wait(1s)
    send_request(ann, bo)
    expect ann.client.send(withdrawing) fails e and e.code == "changed_elsewhere"
  })
}

test "a no lasts, even through leaving the list, until whoever said it asks" {
  play(() => {
    Dorm { ann, bo, .. } = open_dorm()
    send_request(ann, bo)
    bo.client.send(Server.requests.decline(request_with(bo, ann)))
    ann.client.send(Server.listing.leave())
    ann.client.send(Server.listing.join(""))
    expect send_request(ann, bo) fails e and e.message.contains("They've declined")

    send_request(bo, ann)
    ann.client.send(Server.requests.decline(request_with(ann, bo)))
    send_request(ann, bo)
  })
}

test "leaving the list closes your requests for good, and nobody else's" {
  play(() => {
    Dorm { ann, bo, cy, .. } = open_dorm()
    send_request(ann, bo)
    send_request(cy, ann)
    send_request(cy, bo)
    ann.client.send(Server.listing.leave())
    ann.client.send(Server.listing.join(""))
    expect ann.client.send(Server.requests.mine()).map(it => it.status) == [:closed, :closed]
    expect request_with(cy, bo).value.status is :pending
  })
}
