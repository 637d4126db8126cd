import tasks
import test_tabs { css }
import server/scenarios { checkpoint, kill, start, wait }
import ./listing
import ./main { play }
import ./requests
import ./helpers/office { ask_bedtime }
import ./helpers/requesting {
  confirming_request, decline_request, match_with, send_request, withdraw_request,
}
import ./helpers/residents { Resident, early_bird }

// A student and their twelve matches.
fn crowd() -> (Resident, List<Resident>) {
  bedtime = ask_bedtime()
  ann = early_bird("ann", bedtime)
  (ann, List.filled_by(12, i => early_bird("match-{i}", bedtime)))
}

fn ask_and_withdraw(sender: Resident, recipient: Resident) {
  send_request(sender, recipient)
  withdraw_request(sender, recipient)
}

test "an eleventh student can't be asked until a day after the first" with scenarios {
  set_time_limit(2m)
  play(() => {
    (ann, others) = crowd()
    ask_and_withdraw(ann, others[0])
    wait(1h)
    for other in others[1..10] { ask_and_withdraw(ann, other) }
    wait(1h)

    since = checkpoint()
    refusal = "You can only ask 10 different students in 24 hours. Try again in 22 hours."
    expect send_request(ann, others[10]) fails e and e.message == refusal
    ann.client.send(Server.listing.leave())
    kill()
    start([])
    ann.client.send(Server.listing.join(""))
    expect send_request(ann, others[10]) fails e and e.message == refusal
    send_request(ann, others[1])

    wait(22h + 1m)
    expect since.outgoing_calls("MAIL").is_empty()
    send_request(ann, others[10])
    expect send_request(ann, others[11]) fails e and e.message.ends_with("in 59 minutes.")
  })
}

test "of twelve requests that arrive at once, ten are sent" with scenarios {
  set_time_limit(5m)
  play(() => {
    (ann, others) = crowd()
    asking = others.map(other => Server.requests.send(match_with(ann, other), ""))
    replies = simulate(only: [], () => tasks.map_index(12, i => ann.client.post_call(asking[i])))
    expect replies.count(reply => reply.contains("Try again in 24 hours.")) == 2
    expect ann.client.send(Server.requests.mine()).size == 10
  })
}

test "a no still counts, but confirming and being asked don't" with scenarios, test_tabs {
  set_time_limit(2m)
  play(() => {
    (ann, others) = crowd()
    send_request(others[11], ann)
    for other in others[..10] { send_request(ann, other) }
    decline_request(others[0], ann)
    wait(22h + 30m)
    for other in others[1..10] { ann.client.send(confirming_request(ann, other)) }

    tab = ann.client.open_tab("/matches/{others[10].id}")
    tab.click("Ask to be roommates")
    tab.click("Send request")
    expect tab.has_text(css("dialog"), "Try again in 1 hour and 30 minutes.")
    tab.close()

    wait(1h + 30m)
    decline_request(ann, others[11])
    for other in others[10..] { send_request(ann, other) }
  })
}

type MinuteOfDay = Int where 0 <= it < 24 * 60

test "the wait lasts just until fewer than ten others count" (ages: [MinuteOfDay; 14]) {
  now = Moment.epoch()
  times = ages[..each(0, 9, 10, 11, 14)].map(age => now - 1m * age)
  wait = time_to_wait(times, now) else 0s
  expect times.count(time => now + wait - time < 24h) < 10
  expect wait == 0s or times.count(time => now + wait - 1ms - time < 24h) >= 10
}

expect [1ms, 59m, 59m + 1s, 61m, 24h].map(in_words)
  == ["1 minute", "59 minutes", "1 hour", "1 hour and 1 minute", "24 hours"]
