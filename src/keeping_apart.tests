import test_tabs { css }
import server/scenarios { checkpoint, kill, start, wait }
import ./listing
import ./main { play }
import ./helpers/dorm { Dorm, open_dorm }
import ./helpers/office { end_first_pairing, kept_apart, undoing_the_first }
import ./helpers/requesting { pair_up }
import ./helpers/residents { paired_at, suggested_to }

with scenarios

test "two are kept apart, even off the list, until an officer undoes it" with test_tabs {
  play(() => {
    Dorm { officer, bo, ed, .. } = open_dorm()
    expect officer.open_tab("/placement").is_visible("Nobody is being kept apart.")
    officer.send(Server.keeping_apart.add(ed.id, bo.id))
    officer.send(Server.keeping_apart.add(bo.id, ed.id))
    ed.client.send(Server.listing.leave())
    kill()
    start([])

    tab = officer.open_tab("/placement")
    expect tab.texts(css(".kept-apart td small")) == ["bo@example.com", "ed@example.com"]
    tab.click("Undo keeping bo and ed apart")
    expect tab.is_visible("Nobody is being kept apart.") and kept_apart(officer).is_empty()
  })
}

test "two who are kept apart aren't mailed, and can still ask each other and be paired" {
  play(() => {
    Dorm { officer, bo, ed, .. } = open_dorm()
    since = checkpoint()
    officer.send(Server.keeping_apart.add(bo.id, ed.id))
    wait(1m)
    expect since.outgoing_calls("MAIL").is_empty() and suggested_to(bo)[0] == "ed 100"
    pair_up(bo, ed)
    expect paired_at(bo) == 100 and kept_apart(officer) == ["bo ed"]
  })
}

test "ending a pairing keeps those two apart, and an old screen doesn't undo that" {
  play(() => {
    Dorm { officer, ann, cy, .. } = open_dorm()
    officer.send(Server.keeping_apart.add(ann.id, cy.id))
    undoing = undoing_the_first(officer)
    officer.send(undoing)
    expect officer.send(undoing) fails e and e.message == "That has already been undone."

    pair_up(cy, ann)
    end_first_pairing(officer)
    expect officer.send(undoing) fails e and e.code == "changed_elsewhere"
    expect kept_apart(officer) == ["ann cy"]
  })
}

test "only an officer can keep two apart, and they have to be two who aren't roommates" {
  play(() => {
    Dorm { officer, ann, bo, cy, ed, .. } = open_dorm()
    adding = Server.keeping_apart.add(bo.id, ed.id)
    expect bo.client.send(adding) fails e and e.kind is :forbidden
    officer.send(adding)
    expect bo.client.send(Server.keeping_apart.list()) fails e and e.kind is :forbidden
    expect bo.client.send(undoing_the_first(officer)) fails e and e.kind is :forbidden

    for other_id in [copy bo.id, "nobody"] {
      expect officer.send(Server.keeping_apart.add(bo.id, other_id)) fails e
        and e.kind is :not_found
    }

    pair_up(ann, cy)
    expect officer.send(Server.keeping_apart.add(cy.id, ann.id)) fails e
      and e.message.contains("already roommates")
    expect kept_apart(officer) == ["bo ed"]
  })
}
