// Taking back a no.
import test_tabs { css, role }
import server/scenarios { checkpoint, wait }
import ./listing
import ./main { play }
import ./requests
import ./helpers/dorm { Dorm, agreed_dorm, open_dorm }
import ./helpers/office { drafted }
import ./helpers/requesting {
  cross_requests, decline_request, pair_up, request_with, send_request, withdraw_request,
}
import ./helpers/residents { paired_at }

with scenarios, test_tabs

test "two who have each said no can still become roommates" {
  play(() => {
    Dorm { ann, bo, .. } = open_dorm()
    cross_requests(ann, bo)
    decline_request(ann, bo)
    decline_request(bo, ann)
    wait(1m)

    (tab, since) = (ann.client.open_tab("/requests"), checkpoint())
    expect tab.texts(css("main .badge")) == ["You declined", "They declined"]
    tab.click("Take back my no to bo")
    expect tab.texts(css("main .badge")) == ["Closed", "They declined"]
    wait(1m)
    expect since.outgoing_calls("MAIL").is_empty()
    expect send_request(ann, bo) fails e and e.message.contains("They've declined")
    pair_up(bo, ann)
    expect [ann, bo].all(it => paired_at(it) == 40)
  })
}

test "a no that's taken back no longer counts in a draft, and an old tab then changes nothing" {
  play(() => {
    Dorm { officer, ann, cy, .. } = agreed_dorm()
    send_request(cy, ann)
    decline_request(ann, cy)
    expect drafted(officer) == "ann bo 40, cy di 57 | ed | "

    old_tab = ann.client.open_tab("/requests")
    ann.client.send(Server.requests.take_back_no(cy.id))
    expect drafted(officer) == "ann cy 66, bo ed 100 | di | "
    send_request(cy, ann)
    old_tab.click("Take back my no to cy")
    expect request_with(cy, ann).value.status is :pending and old_tab.count(role(:alert)) == 0
  })
}

test "only whoever said a no can take it back, even once they have a roommate" {
  play(() => {
    Dorm { officer, ann, bo, cy, .. } = open_dorm()
    send_request(cy, ann)
    decline_request(ann, cy)
    for id in [copy ann.id, copy cy.id, "nobody"] {
      for it in [bo, cy] { it.client.send(Server.requests.take_back_no(id)) }
      expect officer.send(Server.requests.take_back_no(id)) fails e and e.kind is :forbidden
    }

    expect request_with(cy, ann).value.status is :declined
    expect cy.client.open_tab("/requests").count(css("li button")) == 0
    pair_up(bo, ann)
    ann.client.open_tab("/requests").click("Take back my no to cy")
    expect request_with(cy, ann).value.status is :closed and paired_at(ann) == 40
  })
}

type History = only_asked | declined | declined_and_left

test "whatever two students have said to each other, their own screens lead back to a pairing" {
  set_time_limit(2m)
  play(() => {
    Dorm { ann, bo, .. } = open_dorm()
    both = [(copy ann, copy bo), (copy bo, copy ann)]
    for (me, other) in both {
      send_request(me, other)
      withdraw_request(me, other)
      wait(1s)
    }

    histories = [each(History.all), each(History.all)]
    for at, (me, other) in both {
      if histories[at] is not :only_asked { decline_request(me, other) }
      if histories[at] is :declined_and_left { me.client.send(Server.listing.leave()) }
    }

    for at, (me, _) in both {
      tab = me.client.open_tab("/requests")
      if tab.is_visible("You declined") { tab.click(css("li button", text: "Take back my no")) }
      if histories[at] is :declined_and_left { me.client.send(Server.listing.join("")) }
    }

    wait(1s)
    pair_up(ann, bo)
    expect paired_at(bo) == 40
  })
}
