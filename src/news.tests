import calls { Seen }
import server/scenarios { Checkpoint, checkpoint, set_peer, wait }
import ./account { signed_in }
import ./answers { ask_bedtime }
import ./dorm { Dorm, move_in, open_dorm }
import ./listing { agree_at }
import ./main { play }
import ./pairing { pair_up }
import ./pairs
import ./placement { confirming }
import ./requests { request_with, send_request }

with scenarios

pub fn mailed_to(name: Str, since: Checkpoint) -> List<News> {
  wait(1m)
  mailed_so_far(name, since)
}

fn mailed_so_far(name: Str, since: Checkpoint) -> List<News> {
  mails = since.outgoing_calls("MAIL {name}@example.com")
  mails.filter_map(sent => News.all.first_where(news => sent.contains(news.subject)))
}

test "students are mailed when they're asked, accepted or unpaired" {
  play(() => {
    Dorm { officer, ann, bo, .. } = open_dorm()
    since = checkpoint()
    pair_up(ann, bo)
    expect mailed_to("bo", since) == [:asked] and mailed_to("ann", since) == [:accepted]

    officer.send(Server.pairs.end(Seen.of(officer.send(Server.pairs.list())[0])))
    expect mailed_to("bo", since) == [:asked, :ended]
    expect mailed_to("ann", since) == [:accepted, :ended]
  })
}

test "asking and withdrawing over and over sends at most one mail a day" {
  play(() => {
    Dorm { ann, bo, .. } = open_dorm()
    since = checkpoint()
    for _ in 0..3 {
      send_request(ann, bo)
      ann.client.send(Server.requests.withdraw(request_with(ann, bo)))
    }

    expect mailed_to("bo", since) == [:asked]
    wait(25h)
    send_request(ann, bo)
    expect mailed_to("bo", since) == [:asked, :asked]
  })
}

test "asking again just under a day later sends no mail, and nor does a no" {
  play(() => {
    Dorm { ann, bo, .. } = open_dorm()
    since = checkpoint()
    send_request(ann, bo)
    ann.client.send(Server.requests.withdraw(request_with(ann, bo)))
    wait(23h + 59m)
    send_request(ann, bo)
    bo.client.send(Server.requests.decline(request_with(bo, ann)))
    expect mailed_to("bo", since) == [:asked] and mailed_to("ann", since).is_empty()
  })
}

// ## The order of a student's news

test "two whose placement is ended during a big draft's mail hear of the ending last" {
  set_time_limit(5m)
  play(() => {
    bedtime = ask_bedtime()
    names = List.filled_by(200, number => "s{number}")
    for name in names { agree_at(move_in(name, [bedtime], [(0, [0], :a_lot)]), 0) }
    (ann, bo) =
      (move_in("ann", [bedtime], [(0, [0], :a_lot)]), move_in("bo", [bedtime], [(0, [0], :a_lot)]))
    wait(1m)
    set_peer("smtp", :slow(500ms))
    (officer, since) = (signed_in("admin"), checkpoint())
    expect officer.send(confirming(officer)).made == 100
    wait(2s)
    last = officer.send(Server.pairs.list()).first_where(it => it.second.name == "s199")
    officer.send(Server.pairs.end(Seen.of(last else panic("the last two were placed"))))

    // The news of a request doesn't wait for the placements.
    pair_up(ann, bo)
    wait(3s)
    for name in ["ann", "bo"] { expect mailed_so_far(name, since).size == 1 }
    expect since.outgoing_calls("MAIL").size < 100

    wait(1m)
    for name in names[..198] { expect mailed_so_far(name, since) == [:placed] }
    for name in names[198..] { expect mailed_so_far(name, since).last() == :ended }
  })
}
