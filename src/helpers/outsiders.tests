// Writes for the leak tests in access.tests. two_worlds can't make up arguments that have to agree
// with what's saved, so outsiders send these in the scene, where it compares every reply.
import calls { Edit, Seen }
import server/scenarios { TestClient }
import ../../share/answer { Answer }
import ../../share/question { Question, Wording }
import ../answers
import ../keeping_apart { Separation }
import ../listing
import ../matches { Match, Scores }
import ../pairing
import ../pairs { Occupant, Pair }
import ../placement
import ../questions
import ../requests { Request }
import ./office { ask, end_first_pairing, proposal, undoing_the_first }
import ./requesting { decline_request, match_with, send_request, withdraw_request }
import ./residents { Resident, give_answer, stop_agreeing }

// Aims each write at this question and these students, in a way that has to be refused. Taking
// back a no is the exception, since a student is never refused that.
pub fn collect_refusals(outsider: TestClient, question: Question, ids: [Text]) {
  stale = Wording { ..question.wording, prompt: "Never asked?" }
  not_offered = Answer { own: 9, could_live_with: [9], importance: :a_lot }

  // This only works while there are no questions, and so no answers or requests to give away.
  // two_worlds lists it as not tested for that reason, but it does compare this refusal.
  refuse(outsider, Server.questions.add_suggested())
  refuse(outsider, Server.questions.reword(question.id, Edit.of(stale, Wording {
    ..stale,
    prompt: "Why?",
  })))

  refuse(outsider, Server.questions.delete(Seen.of(Question { ..question, wording: stale })))
  refuse(outsider, Server.answers.save(Seen.of(question), Edit.of(none, some(not_offered))))
  refuse(outsider, Server.listing.set_intro(Edit.of("Never said", "Hello")))
  refuse(outsider, Server.listing.agree(Edit.of(some(9), some(8))))

  (scores, then) = (Scores { pair: 9, for_me: 9, for_them: 9 }, Moment.epoch())
  nobody = Occupant { name: "", email: "", is_disabled: false }
  for id in ids {
    refuse(outsider, Server.requests.send(Seen.of(Match { id, name: "", intro: "", scores }), ""))
    request = Seen.of(Request {
      other_id: id,
      name: "",
      is_incoming: true,
      note: "",
      sent_at: then,
      status: :pending,
      score: 9,
      agreed_score: 9,
    })

    refuse(outsider, Server.requests.confirm(request))
    refuse(outsider, Server.requests.withdraw(request))
    refuse(outsider, Server.requests.decline(request))
    expect outsider.post_call(Server.requests.take_back_no(id)).status() < 500
    refuse(outsider, Server.pairing.accept(request))
    refuse(outsider, Server.placement.confirm([proposal(id, id)]))
    refuse(outsider, Server.keeping_apart.add(id, id))
    separation = Separation { first_id: id, second_id: ids[0], since: then }
    refuse(outsider, Server.keeping_apart.undo(Seen.of(separation)))
    refuse(outsider, Server.pairs.end(Seen.of(Pair {
      id,
      first: nobody,
      second: nobody,
      score: 9,
      since: then,
      made_by: :students,
    })))
  }
}

fn refuse<T: Owned>(outsider: TestClient, call: calls.ExportCall<T>) {
  expect 400 <= outsider.post_call(call).status() < 500
}

// The officer writes, rewords and deletes a spare question.
pub fn write_a_question(officer: TestClient) {
  spare = ask(officer, :noise, "Spare?", ["No", "Yes"])
  wording = Wording { ..spare.wording, prompt: "Still spare?" }
  _ = officer.send(Server.questions.reword(spare.id, Edit.of(spare.wording, wording)))
  officer.send(Server.questions.delete(Seen.of(Question { id: spare.id, wording })))
}

// The outsider uses each of a student's writes, with a match who has no request waiting with them.
// The officer ends their pairing, and both finish back on the list, kept apart.
pub fn go_through_a_season(outsider: Resident, other: Resident, officer: TestClient) {
  (me, rejoining) = (outsider.client, Server.listing.join("Back"))
  asked = copy me.send(Server.answers.mine())[0]
  Answer { own, could_live_with, importance } = asked.answer else panic("they're on the list")
  give_answer(me, asked.question, own, could_live_with, importance)
  me.send(Server.listing.leave())
  me.send(rejoining)
  refuse(me, rejoining)
  _ = me.send(Server.listing.set_intro(Edit.of("Back", "Hello")))
  _ = me.send(Server.listing.agree(Edit.of(none, some(70))))
  stop_agreeing(outsider)

  decline_and_withdraw(outsider, other)
  send_request(other, outsider)
  me.send(Server.pairing.accept(waiting_request(outsider)))
  refuse(me, rejoining)

  end_first_pairing(officer)
  me.send(rejoining)
  other.client.send(rejoining)
  officer.send(undoing_the_first(officer))
  officer.send(Server.keeping_apart.add(outsider.id, other.id))
  _ = officer.send(Server.placement.confirm([proposal(outsider.id, other.id)]))
}

pub fn decline_and_withdraw(outsider: Resident, other: Resident) {
  send_request(other, outsider)
  refuse(outsider.client, Server.requests.send(match_with(outsider, other), ""))
  decline_request(outsider, other)
  outsider.client.send(Server.requests.take_back_no(other.id))
  send_request(outsider, other)
  outsider.client.send(Server.requests.confirm(waiting_request(outsider)))
  withdraw_request(outsider, other)
}

fn waiting_request(student: Resident) -> Seen<Request> {
  all = student.client.send(Server.requests.mine())
  Seen.of(all.first_where(it => it.status is :pending) else panic("none is waiting"))
}
