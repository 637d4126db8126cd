// Taking back a no.
import test_tabs { css }
import server/scenarios { checkpoint, wait }
import ./dorm { Dorm, Resident, open_dorm }
import ./main { play }
import ./pairing { cross_requests, pair_up, paired_at }
import ./requests { request_with, send_request }

with scenarios, test_tabs

test "two who have each said no can still become roommates" {
  play(() => {
    Dorm { ann, bo, .. } = open_dorm()
    old_request = cross_requests(ann, bo)
    ann.client.send(Server.requests.decline(request_with(ann, bo)))
    bo.client.send(Server.requests.decline(old_request))
    wait(1m)

    (tab, since) = (ann.client.open_tab("/requests"), checkpoint())
    expect tab.texts(css("main .badge")) == ["You declined", "They declined"]
    tab.click("Take back my no to bo")
    expect tab.texts(css("main .badge")) == ["Closed", "They declined"]
    wait(1m)
    expect since.outgoing_calls("MAIL").is_empty()
    expect send_request(ann, bo) fails e and e.message.contains("They've declined")
    pair_up(bo, ann)
    expect [ann, bo].all(it => paired_at(it) == 40)
  })
}
