import server/scenarios { checkpoint, kill, start, wait }
import ./answers { ask_bedtime }
import ./dorm { Resident, move_in }
import ./listing
import ./main { play }
import ./requests { request_with, send_request }

// A student and their twelve matches.
fn crowd() -> (Resident, List<Resident>) {
  asked = [ask_bedtime()]
  ann = move_in("ann", asked, [(0, [0], :a_lot)])
  (ann, List.filled_by(12, i => move_in("match-{i}", asked, [(0, [0], :a_lot)])))
}

fn ask_and_withdraw(sender: Resident, recipient: Resident) {
  send_request(sender, recipient)
  sender.client.send(Server.requests.withdraw(request_with(sender, recipient)))
}

test "an eleventh student can't be asked until a day after the first" with scenarios {
  set_time_limit(2m)
  play(() => {
    (ann, others) = crowd()
    ask_and_withdraw(ann, others[0])
    wait(1h)
    for other in others[1..10] { ask_and_withdraw(ann, other) }
    wait(1h)

    since = checkpoint()
    refusal = "You can only ask 10 different students in 24 hours. Try again in 22 hours."
    expect send_request(ann, others[10]) fails e and e.message == refusal
    ann.client.send(Server.listing.leave())
    kill()
    start([])
    ann.client.send(Server.listing.join(""))
    expect send_request(ann, others[10]) fails e and e.message == refusal
    send_request(ann, others[1])

    wait(22h + 1m)
    expect since.outgoing_calls("MAIL").is_empty()
    send_request(ann, others[10])
    expect send_request(ann, others[11]) fails e and e.message.ends_with("in 59 minutes.")
  })
}
