// What two students do about a request.
import calls { Seen }
import server/scenarios { wait }
import ../matches { Match }
import ../pairing
import ../requests { Request }
import ./residents { Resident }

pub fn match_with(student: Resident, other: Resident) -> Seen<Match> {
  Seen.of(student.client.send(Server.matches.one(other.id)) else panic("they aren't a match"))
}

// The newest request between the two, as `student` sees it now.
pub fn request_with(student: Resident, other: Resident) -> Seen<Request> {
  requests = student.client.send(Server.requests.mine())
  Seen.of(requests.first_where(it => it.other_id == other.id) else panic("neither has asked"))
}

pub fn find_request(me: Resident, other: Resident, is_incoming: Bool) -> Request? {
  all = me.client.send(Server.requests.mine())
  all.first_where(it => it.other_id == other.id and it.is_incoming == is_incoming)
}

pub fn send_request(sender: Resident, recipient: Resident) {
  sender.client.send(Server.requests.send(match_with(sender, recipient), "Shall we?"))
}

pub fn confirming_request(sender: Resident, recipient: Resident) -> calls.ExportCall<()> {
  Server.requests.confirm(request_with(sender, recipient))
}

pub fn withdrawing(sender: Resident, recipient: Resident) -> calls.ExportCall<()> {
  sent = find_request(sender, recipient, is_incoming: false) else panic("they haven't asked")
  Server.requests.withdraw(Seen.of(sent))
}

pub fn withdraw_request(sender: Resident, recipient: Resident) {
  sender.client.send(withdrawing(sender, recipient))
}

pub fn declining(recipient: Resident, sender: Resident) -> calls.ExportCall<()> {
  received = find_request(recipient, sender, is_incoming: true) else panic("they haven't asked")
  Server.requests.decline(Seen.of(received))
}

pub fn decline_request(recipient: Resident, sender: Resident) {
  recipient.client.send(declining(recipient, sender))
}

pub fn accepting(recipient: Resident, sender: Resident) -> calls.ExportCall<()> {
  Server.pairing.accept(request_with(recipient, sender))
}

pub fn pair_up(sender: Resident, recipient: Resident) {
  send_request(sender, recipient)
  recipient.client.send(accepting(recipient, sender))
}

// Ann has asked Bo and withdrawn, and his own request to her is waiting.
pub fn cross_requests(ann: Resident, bo: Resident) {
  send_request(ann, bo)
  withdraw_request(ann, bo)
  wait(1s)
  send_request(bo, ann)
}
