// What two students do about a request.
import calls { Seen }
import server/scenarios { wait }
import ../matches { Match }
import ../pairing
import ../requests { Request }
import ./residents { Resident }

pub fn match_with(student: Resident, other: Resident) -> Seen<Match> {
  Seen.of(student.client.send(Server.matches.one(other.id)) else panic("they aren't a match"))
}

// The newest request between the two, as `student` sees it now.
pub fn request_with(student: Resident, other: Resident) -> Seen<Request> {
  requests = student.client.send(Server.requests.mine())
  Seen.of(requests.first_where(it => it.other_id == other.id) else panic("neither has asked"))
}

pub fn send_request(sender: Resident, recipient: Resident) {
  sender.client.send(Server.requests.send(match_with(sender, recipient), "Shall we?"))
}

pub fn accepting(recipient: Resident, sender: Resident) -> calls.ExportCall<()> {
  Server.pairing.accept(request_with(recipient, sender))
}

pub fn pair_up(sender: Resident, recipient: Resident) {
  send_request(sender, recipient)
  recipient.client.send(accepting(recipient, sender))
}

// Ann has asked Bo and withdrawn, and his own request to her is waiting.
pub fn cross_requests(ann: Resident, bo: Resident) -> Seen<Request> {
  send_request(ann, bo)
  ann.client.send(Server.requests.withdraw(request_with(ann, bo)))
  old_request = request_with(bo, ann)
  wait(1s)
  send_request(bo, ann)
  old_request
}
