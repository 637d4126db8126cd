import calls { Seen }
import test_tabs { css }
import server/scenarios { Checkpoint, PeerResponse, checkpoint, kill, set_peer, start, wait }
import ./listing
import ./main { play }
import ./pairs
import ./people
import ./helpers/accounts { signed_in }
import ./helpers/dorm { Dorm, agreed_dorm, open_dorm }
import ./helpers/inbox { mailed_so_far, mailed_to }
import ./helpers/office { ask_bedtime, confirming_draft, end_first_pairing, undoing_the_first }
import ./helpers/requesting { decline_request, pair_up, send_request, withdraw_request }
import ./helpers/residents { agree_at, early_bird }

with scenarios

test "students are mailed when they're asked, accepted or unpaired" {
  play(() => {
    Dorm { officer, ann, bo, .. } = open_dorm()
    since = checkpoint()
    pair_up(ann, bo)
    expect mailed_to("bo", since) == [:asked] and mailed_to("ann", since) == [:accepted]

    end_first_pairing(officer)
    expect mailed_to("bo", since) == [:asked, :ended]
    expect mailed_to("ann", since) == [:accepted, :ended]
  })
}

test "asking and withdrawing over and over sends at most one mail a day" {
  play(() => {
    Dorm { ann, bo, .. } = open_dorm()
    since = checkpoint()
    for _ in 0..3 {
      send_request(ann, bo)
      withdraw_request(ann, bo)
    }

    expect mailed_to("bo", since) == [:asked]
    wait(25h)
    send_request(ann, bo)
    expect mailed_to("bo", since) == [:asked, :asked]
  })
}

test "asking again just under a day later sends no mail, and nor does a no" {
  play(() => {
    Dorm { ann, bo, .. } = open_dorm()
    since = checkpoint()
    send_request(ann, bo)
    withdraw_request(ann, bo)
    wait(23h + 59m)
    send_request(ann, bo)
    decline_request(bo, ann)
    expect mailed_to("bo", since) == [:asked] and mailed_to("ann", since).is_empty()
  })
}

test "a disabled student isn't mailed of an ending, and is marked under Kept apart" with test_tabs {
  play(() => {
    Dorm { officer, ann, cy, .. } = agreed_dorm()
    pair_up(ann, cy)
    wait(1m)
    since = checkpoint()
    officer.send(Server.people.set_disabled(cy.id, true))
    end_first_pairing(officer)
    expect mailed_to("ann", since) == [:ended] and mailed_to("cy", since).is_empty()

    tab = officer.open_tab("/placement")
    expect tab.texts(css(".kept-apart :is(.name, .badge)")) == ["ann", "cy", "Disabled"]
  })
}

// ## The order of a student's news

test "two whose placement is ended during a big draft's mail hear of the ending last" {
  set_time_limit(5m)
  play(() => {
    bedtime = ask_bedtime()
    names = List.filled_by(200, number => "s{number}")
    for name in names { agree_at(early_bird(name, bedtime), 0) }
    (ann, bo) = (early_bird("ann", bedtime), early_bird("bo", bedtime))
    wait(1m)
    set_peer("smtp", :slow(500ms))
    (officer, since) = (signed_in("admin"), checkpoint())
    expect officer.send(confirming_draft(officer)).made == 100
    wait(2s)
    last = officer.send(Server.pairs.list()).first_where(it => it.second.name == "s199")
    officer.send(Server.pairs.end(Seen.of(last else panic("the last two were placed"))))

    // The news of a request doesn't wait for the placements.
    pair_up(ann, bo)
    wait(3s)
    for name in ["ann", "bo"] { expect mailed_so_far(name, since).size == 1 }
    expect since.outgoing_calls("MAIL").size < 100

    wait(1m)
    for name in names[..198] { expect mailed_so_far(name, since) == [:placed] }
    for name in names[198..] { expect mailed_so_far(name, since).last() == :ended }
  })
}

table Relay  | response: PeerResponse {
  working    | :ok
  slow       | :slow(10s)
  down       | :down
  deferring  | :status(451)
  hanging_up | :drop
}

// Ann and Bo are paired, or else unpaired if they were paired.
data Turn { relay: Relay, is_by_office: Bool, is_restarted: Bool, pause: Pause }

table Pause | length: Duration {
  moment    | 100ms
  short     | 3s
  long      | 1m
}

// A mail that's tried again has the same id, and counts once if nothing came between.
fn news_for_ann(since: Checkpoint) -> List<News> {
  var heard = List<News>(), last_id = ""
  for sent in since.outgoing_calls("MAIL ann@example.com") {
    if sent.header("message-id") == last_id { continue }
    last_id = sent.header("message-id")
    heard.push(News.all.first_where(it => sent.contains(it.subject)) else panic("it's news"))
  }

  heard
}

fn expect_in_order(turns: [Turn]) {
  play(() => {
    (officer, bedtime) = (signed_in("admin"), ask_bedtime())
    (ann, bo) = (early_bird("ann", bedtime), early_bird("bo", bedtime))
    for it in [ann, bo] { agree_at(it, 0) }
    since = checkpoint()
    var happened = List<News>()
    for at, Turn { relay, is_by_office, is_restarted, pause } in turns {
      set_peer("smtp", relay.response, optional: true)
      if at % 2 == 1 {
        end_first_pairing(officer)
        happened.push(:ended)
        officer.send(undoing_the_first(officer))
        for it in [ann, bo] { it.client.send(Server.listing.join("", lowest_score: 0)) }
      } else if is_by_office {
        _ = officer.send(confirming_draft(officer))
        happened.push(:placed)
      } else {
        pair_up(ann, bo)
        happened.push(:accepted)
      }

      wait(pause.length)
      if is_restarted {
        kill()
        start([])
      }
    }

    set_peer("smtp", :ok, optional: true)
    wait(30m)

    // She may have missed some of it, but not the latest, and the rest came in order.
    heard = news_for_ann(since)
    expect heard.last() == happened.last()
    var next = 0
    for news in heard {
      expect happened[next..].has(news)
      next += (happened[next..].find(news) else panic("it's there")) + 1
    }
  })
}

test "a student hears their news in order, whatever the relay does and through restarts" (
  turns: [Turn; 8],
  is_left_paired: Bool,
) {
  set_time_limit(2m)
  expect_in_order(turns[Int(is_left_paired)..])
}

test "a mail that couldn't be sent doesn't follow any later news, however much there has been" {
  set_time_limit(2m)
  working = Turn {
    relay: :working,
    is_by_office: each(true, false),
    is_restarted: false,
    pause: :short,
  }

  var turns = List.filled(each(3, 4), working)
  turns[each(0, 1)] = Turn { ..working, relay: :deferring, is_by_office: each(true, false) }
  expect_in_order(turns)
}

test "later news waits while the relay is still taking the mail before it" {
  play(() => {
    Dorm { officer, ann, bo, .. } = open_dorm()
    for it in [ann, bo] { agree_at(it, 0) }
    set_peer("smtp", :slow(10s))
    since = checkpoint()
    if each(true, false) { pair_up(ann, bo) } else { _ = officer.send(confirming_draft(officer)) }
    wait(1s)
    end_first_pairing(officer)
    wait(1m)
    expect since.outgoing_calls("MAIL ann@example.com") is [first, second]
      and second.at - first.at >= 10_000
  })
}
