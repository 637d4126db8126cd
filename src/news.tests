import calls { Seen }
import server/scenarios { Checkpoint, checkpoint, wait }
import ./dorm { Dorm, open_dorm }
import ./main { play }
import ./pairing { pair_up }
import ./pairs
import ./requests { request_with, send_request }

with scenarios

pub fn mailed_to(name: Str, since: Checkpoint) -> List<News> {
  wait(1m)
  mails = since.outgoing_calls("MAIL {name}@example.com")
  mails.filter_map(sent => News.all.first_where(news => sent.contains(news.subject)))
}

test "students are mailed when they're asked, accepted or unpaired" {
  play(() => {
    Dorm { officer, ann, bo, .. } = open_dorm()
    since = checkpoint()
    pair_up(ann, bo)
    expect mailed_to("bo", since) == [:asked] and mailed_to("ann", since) == [:accepted]

    officer.send(Server.pairs.end(Seen.of(officer.send(Server.pairs.list())[0])))
    expect mailed_to("bo", since) == [:asked, :ended]
    expect mailed_to("ann", since) == [:accepted, :ended]
  })
}

test "asking and withdrawing over and over sends at most one mail a day" {
  play(() => {
    Dorm { ann, bo, .. } = open_dorm()
    since = checkpoint()
    for _ in 0..3 {
      send_request(ann, bo)
      ann.client.send(Server.requests.withdraw(request_with(ann, bo)))
    }

    expect mailed_to("bo", since) == [:asked]
    wait(25h)
    send_request(ann, bo)
    expect mailed_to("bo", since) == [:asked, :asked]
  })
}

test "asking again just under a day later sends no mail, and nor does a no" {
  play(() => {
    Dorm { ann, bo, .. } = open_dorm()
    since = checkpoint()
    send_request(ann, bo)
    ann.client.send(Server.requests.withdraw(request_with(ann, bo)))
    wait(23h + 59m)
    send_request(ann, bo)
    bo.client.send(Server.requests.decline(request_with(bo, ann)))
    expect mailed_to("bo", since) == [:asked] and mailed_to("ann", since).is_empty()
  })
}
