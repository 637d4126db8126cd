import server/access_test { Customer }
import server/scenarios { TestClient, anonymous }
import server/two_worlds
import ../share/answer { Answer }
import ../share/question { Question }
import ./keeping_apart
import ./main { play }
import ./people
import ./questions
import ./requests
import ./helpers/accounts { invited, joined, signed_in }
import ./helpers/office { ask, ask_bedtime, confirming_draft }
import ./helpers/outsiders {
  collect_refusals, decline_and_withdraw, go_through_a_season, write_a_question,
}
import ./helpers/requesting {
  confirming_request, decline_request, match_with, pair_up, send_request, withdraw_request,
}
import ./helpers/residents {
  Resident, agree_at, agreeing, answering, early_bird, lowest_score_of, move_in,
}

// This fails if a user can see or change what's another's, or use what's only for officers. It
// finds each export by itself. What the app is meant to share is listed here.
test "each route keeps users apart" with scenarios {
  set_time_limit(5m)
  access_test.run(play_with_question, set_up_users, [
    :shared("/_calls/account/join"),
    :shared("/_calls/reset/*"),
    :shared_reply("/_calls/matches/list"),  // It counts everyone who is ruled out.
  ])
}

// The test above lets a `:shared` route send anything. This one plays a scene twice, changing only
// a secret, and fails if any route then sends an outsider something different.
test "a student can't tell what another's email address is" with scenarios {
  set_time_limit(5m)
  two_worlds.run(play, worlds => {
    (admin, bedtime) = (signed_in("admin"), ask_bedtime())
    (bo, cy) = (strict_early_bird("bo", bedtime), strict_early_bird("cy", bedtime))
    _ = worlds.secretly_either(
      owner: admin,
      outsiders: [bo.client, anonymous()],
      () => admin.post_call(Server.people.invite("Ann", "ann@example.com", :student)),
      () => admin.post_call(Server.people.invite("Ann", "amy@example.com", :student)),
    )

    everyone = admin.send(Server.people.list()).map(it => it.id)
    for outsider in [copy bo.client, anonymous()] { collect_refusals(outsider, bedtime, everyone) }
    go_through_a_season(bo, cy, admin)
  })
}

// Both of Ann's answers leave every score as it was, so nothing else may tell them apart.
test "a match, a roommate and an officer aren't shown your ticks or how much they matter"
    with scenarios {
  set_time_limit(5m)
  is_paired = each(false, true)
  two_worlds.run(play_with_question, worlds => {
    officer = signed_in("admin")
    bedtime = copy officer.send(Server.questions.list())[0].question
    (ann, bo) = (early_bird("ann", bedtime), early_bird("bo", bedtime))
    strict = Answer { own: 0, could_live_with: [0], importance: :deal_breaker }
    relaxed = Answer { own: 0, could_live_with: [0, 1], importance: :a_little }
    _ = worlds.secretly_either(
      owner: ann.client,
      outsiders: [bo.client, officer, anonymous()],
      () => ann.client.post_call(answering(ann.client, bedtime, strict)),
      () => ann.client.post_call(answering(ann.client, bedtime, relaxed)),
    )

    write_a_question(officer)
    go_through_a_season(bo, ann, officer)
    if is_paired { pair_up(bo, ann) } else { send_request(bo, ann) }
    for outsider in [copy bo.client, officer, anonymous()] {
      collect_refusals(outsider, bedtime, [ann.id, bo.id])
    }
  })
}

// Whichever bedtime Ann gives, it's one that Bo and Cy can't live with.
test "an officer, or a student who isn't your match, can't tell what you answered" with scenarios {
  set_time_limit(5m)
  two_worlds.run(play, worlds => {
    (officer, bedtime) = (signed_in("admin"), ask_bedtime())
    ann = move_in("ann", [bedtime], [(1, [0], :a_lot)])
    (bo, cy) = (strict_early_bird("bo", bedtime), strict_early_bird("cy", bedtime))
    midnight = Answer { own: 1, could_live_with: [0, 1], importance: :a_little }
    late = Answer { own: 2, could_live_with: [2], importance: :deal_breaker }
    _ = worlds.secretly_either(
      owner: ann.client,
      outsiders: [bo.client, officer],
      () => ann.client.post_call(answering(ann.client, bedtime, midnight)),
      () => ann.client.post_call(answering(ann.client, bedtime, late)),
    )

    write_a_question(officer)
    go_through_a_season(bo, cy, officer)
    for outsider in [bo.client, officer] { collect_refusals(outsider, bedtime, [ann.id]) }
  })
}

// Cy pairs with Ann, which closes her secret request, or with Di, which leaves it waiting.
test "nobody else can tell whom you've asked" with scenarios {
  set_time_limit(5m)
  closes_it = each(false, true)
  two_worlds.run(play, worlds => {
    (officer, bedtime) = (signed_in("admin"), ask_bedtime())
    (ann, bo, cy) = ann_bo_and_cy(bedtime)
    partner = if closes_it { copy ann } else { strict_early_bird("di", bedtime) }
    asking = Server.requests.send(match_with(ann, bo), "Shall we?")
    _ = worlds.secretly(
      owner: ann.client,
      outsiders: [cy.client, officer],
      () => ann.client.post_call(asking),
    )

    for outsider in [copy cy.client, officer] {
      collect_refusals(outsider, bedtime, [ann.id, bo.id])
    }

    write_a_question(officer)
    decline_and_withdraw(cy, bo)
    go_through_a_season(cy, partner, officer)
  })
}

// Everyone matches at 100%, so both of Ann's numbers give the same drafts.
test "nobody else is shown your lowest score" with scenarios {
  set_time_limit(5m)
  is_placed = each(false, true)
  two_worlds.run(play, worlds => {
    (officer, bedtime) = (signed_in("admin"), ask_bedtime())
    (ann, bo, cy) = ann_bo_and_cy(bedtime)
    _ = worlds.secretly_either(
      owner: ann.client,
      outsiders: [bo.client, officer],
      () => ann.client.post_call(agreeing(ann, 31)),
      () => ann.client.post_call(agreeing(ann, 87)),
    )

    expect lowest_score_of(ann) is some(31 | 87)
    write_a_question(officer)
    go_through_a_season(bo, cy, officer)
    agree_at(bo, 0)
    if is_placed { expect officer.send(confirming_draft(officer)).made == 1 }
    for outsider in [bo.client, officer] { collect_refusals(outsider, bedtime, [ann.id]) }
  })
}

test "students can't tell that they're kept apart" with scenarios {
  set_time_limit(5m)
  two_worlds.run(play, worlds => {
    (officer, bedtime) = (signed_in("admin"), ask_bedtime())
    (ann, bo, cy) = ann_bo_and_cy(bedtime)
    _ = worlds.secretly(
      owner: officer,
      outsiders: [ann.client],
      () => officer.post_call(Server.keeping_apart.add(ann.id, cy.id)),
    )

    collect_refusals(ann.client, bedtime, [cy.id])
    decline_and_withdraw(ann, cy)
    go_through_a_season(ann, bo, officer)
  })
}

fn strict_early_bird(name: Str, bedtime: Question) -> Resident {
  early_bird(name, bedtime, importance: :deal_breaker)
}

fn ann_bo_and_cy(bedtime: Question) -> (Resident, Resident, Resident) {
  (ann, bo) = (strict_early_bird("ann", bedtime), strict_early_bird("bo", bedtime))
  (ann, bo, strict_early_bird("cy", bedtime))
}

// List what a lower role may use after `except`, so that a route that's added later is refused too.
const only_for_admins = """
  /_calls/people/* except /_calls/people/list /_calls/people/invite /_calls/people/withdraw
  /_calls/people/set_disabled /_calls/people/can_strangers_join
  """

fn play_with_question(scene: fn()) {
  play(() => {
    _ = ask(signed_in("admin"), :sleep, "Bedtime?", ["Early", "Late"])
    scene()
  })
}

// This is called for each of two circles of students, on one server.
fn set_up_users(name: Str) -> Customer {
  (signed_out, admin) = (joined("old-{name}"), signed_in("admin"))
  expect signed_out.post("/_calls/sign_out", "").status() == 204
  ((clerk, _), (leaver, leaver_id)) =
    (invited("clerk-{name}", :officer), invited("left-{name}", :officer))
  Customer {
    people: circle_of_matches(name, admin),
    staff: [copy admin, copy clerk],
    staff_only: [
      "/_calls/people/*", "/_calls/questions/*", "/_calls/pairs/*", "/pairs.csv",
      "/_calls/students/*", "/_calls/keeping_apart/*", "/_calls/placement/*",
    ],
    refused: [(signed_out, "/_calls/account/my_name"), (clerk, only_for_admins)],
    leavers: [(leaver, admin.new_call(Server.people.set_disabled(leaver_id, true)))],
  }
}

// Five students who match each other, with requests of every kind and a pairing. A deal breaker
// keeps them from the other circle.
fn circle_of_matches(name: Str, admin: TestClient) -> List<TestClient> {
  bedtime = copy admin.send(Server.questions.list())[0].question
  own = if name == access_test.names[0] { 0 } else { 1 }
  circle = List.filled_by(5, i => move_in("{name}-{i}", [bedtime], [(own, [own], :deal_breaker)]))
  [first, second, third, fourth, fifth] = circle else panic("there are five")
  pair_up(fourth, fifth)
  send_request(second, third)
  decline_request(third, second)
  send_request(first, third)
  withdraw_request(first, third)
  send_request(first, second)
  first.client.send(confirming_request(first, second))
  send_request(third, first)
  admin.send(Server.keeping_apart.add(first.id, second.id))
  agree_at(first, 70)
  _ = admin.send(confirming_draft(admin))
  circle.map(student => student.client)
}
