import server/scenarios { TestClient, anonymous, checkpoint, kill, start, wait }
import ./answers { give_answer }
import ./dorm { Dorm, Resident, open_dorm }
import ./keeping_apart { end_first_pairing, kept_apart, undoing_the_first }
import ./listing { agree_at }
import ./main { play }
import ./pairing { pair_up, roommate_of }
import ./requests { request_with, send_request }

with scenarios

// The dorm's matches are Ann and Bo 40%, Ann and Cy 66%, Bo and Cy 20%, Bo and Di 60%, Bo and Ed
// 100%, Cy and Di 57%, and Di and Ed 71%.
fn agreed_dorm() -> Dorm {
  dorm = open_dorm()
  for student in [dorm.ann, dorm.bo, dorm.cy, dorm.di, dorm.ed] { agree_at(student, 0) }
  dorm
}

// The pairs, those who are left out, and those who haven't agreed.
fn drafted(officer: TestClient) -> Text {
  Draft { pairs, left_out, not_agreed } = officer.send(Server.placement.draft())
  [
    pairs.map(it => "{it.first.name} {it.second.name} {it.score}").join(", "),
    left_out.map(it => it.name).join(" "),
    not_agreed.map(it => it.name).join(" "),
  ].join(" | ")
}

const usual_draft = "ann cy 66, bo ed 100 | di | "

fn decline(recipient: Resident, sender: Resident) {
  send_request(sender, recipient)
  recipient.client.send(Server.requests.decline(request_with(recipient, sender)))
}

test "nobody is drafted until they agree, and a draft changes nothing" {
  play(() => {
    Dorm { officer, ann, bo, cy, di, ed, .. } = open_dorm()
    expect drafted(officer) == " |  | ann bo cy di ed"
    send_request(di, bo)
    wait(1m)
    since = checkpoint()
    for student in [ann, bo, cy, di, ed] { agree_at(student, 0) }
    for _ in 0..2 { expect drafted(officer) == usual_draft }
    wait(1m)
    expect since.outgoing_calls("MAIL").is_empty() and request_with(di, bo).value.status is :pending
    expect [ann, bo, cy, di, ed].all(student => roommate_of(student) == "")
  })
}

test "a draft goes by who has agreed, and by each one's lowest score" {
  play(() => {
    Dorm { officer, ann, bo, cy, .. } = agreed_dorm()
    cy.client.send(Server.listing.take_back_agreement())
    choosy = each(copy bo, copy ann)
    agree_at(choosy, 40)
    expect drafted(officer) == "ann bo 40, di ed 71 |  | cy"
    agree_at(choosy, 41)
    expect drafted(officer) == "bo ed 100 | ann di | cy"
  })
}

test "a no keeps two out of a draft, whichever said it, until it's taken back" {
  play(() => {
    Dorm { officer, ann, cy, .. } = agreed_dorm()
    (decliner, declined) = each((copy ann, copy cy), (copy cy, copy ann))
    decline(decliner, declined)
    expect drafted(officer) == "ann bo 40, cy di 57 | ed | "
    send_request(decliner, declined)
    expect drafted(officer) == usual_draft
  })
}

test "two who are kept apart aren't drafted, even after a restart, until that's undone" {
  play(() => {
    Dorm { officer, bo, ed, .. } = agreed_dorm()
    officer.send(Server.keeping_apart.add(bo.id, ed.id))
    expect drafted(officer) == "ed di 71, ann cy 66 | bo | "
    kill()
    start([])
    expect drafted(officer) == "ed di 71, ann cy 66 | bo | "
    officer.send(undoing_the_first(officer))
    expect drafted(officer) == usual_draft
  })
}

test "a deal breaker keeps two out of a draft, even if nobody else is left" {
  play(() => {
    Dorm { officer, bo, cy, di, .. } = agreed_dorm()
    for student in [bo, cy, di] { student.client.send(Server.listing.leave()) }
    expect drafted(officer) == " | ann ed | "
  })
}

test "only an officer can see a draft" {
  play(() => {
    expect agreed_dorm().ann.client.send(Server.placement.draft()) fails e and e.kind is :forbidden
    expect anonymous().send(Server.placement.draft()) fails e and e.kind is :signed_out
  })
}
