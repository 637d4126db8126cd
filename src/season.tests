// Plays random seasons against the real server, and compares it with a plain model of who is on the
// list, who has asked whom at what score, who may be placed, and who is paired.
import calls { Seen }
import server/scenarios
import ./answers
import ./keeping_apart
import ./listing
import ./main { play }
import ./matches
import ./pairing
import ./pairs
import ./placement
import ./questions
import ./requests
import ./helpers/dorm { Dorm, open_dorm }
import ./helpers/office { proposal }
import ./helpers/requesting { find_request }
import ./helpers/residents { Resident, agreeing, give_answer, roommate_of }

type Who = Int where 0 <= it <= 3

type Move =
  | ask
  | confirm
  | accept
  | decline
  | take_back_no
  | withdraw
  | change_music
  | toggle_bedtime
  | leave
  | join
  | unpair
  | agree
  | take_back
  | keep_apart
  | undo
  | place

data Step { move: Move, me: Who, other: Who }

const names: List<Text> = ["ann", "bo", "cy", "di"]

data Model {
  listed: List<Bool> = [true, true, true, true],
  roommates: List<Int?> = [none, none, none, none],
  asked: Map<(Int, Int), Int> = Map(),  // with the score that the sender agreed to
  unanswered: Set<(Int, Int)> = Set(),  // including those that were withdrawn or closed
  declined: List<(Int, Int)> = [],
  lowest: List<Int?> = [none, none, none, none],
  apart: Set<(Int, Int)> = Set(),  // in both orders
  is_bedtime_retired: Bool = false,
}

// Of these four, only Ann and Di have a deal breaker between them, which is about bedtime.
fn have_deal_breaker(first: Int, second: Int) -> Bool { (first - second).abs() == 3 }

fn Model.are_a_match(self, first: Int, second: Int) -> Bool {
  first != second
    and @listed[first]
    and @listed[second]
    and (@is_bedtime_retired or not have_deal_breaker(first, second))
}

fn Model.take_off(edit self, who: Int) {
  @listed[who] = false
  @lowest[who] = none
  @asked.retain((request, _) => request.0 != who and request.1 != who)
}

fn Model.take_back_no(edit self, me: Int, other: Int) {
  if @declined.has((other, me)) { _ = @unanswered.add((other, me)) }
  @declined.retain(request => request != (other, me))
}

fn Model.would_take(self, me: Int, other: Int, score: Int) -> Bool {
  @lowest[me] is some(lowest) and score >= lowest and not @declined.has((other, me))
}

// An `agree` step has no other student, so that part of it picks the number.
fn lowest_for(other: Who) -> listing.LowestScore { other * 20 }

// `score` is the one on the match's screen, or 0 if there's none.
fn Model.allows(self, move: Move, me: Int, other: Int, score: Int) -> Bool {
  (sent, received) = (@asked.has((me, other)), @asked.has((other, me)))
  match move {
    :ask => @are_a_match(me, other) and not (sent or received or @declined.has((me, other)))
    :accept =>
      @are_a_match(me, other) and @asked.get((other, me)) is some(agreed) and score >= agreed
    :decline => @unanswered.has((other, me))
    :confirm => sent and @are_a_match(me, other)
    :withdraw => sent
    :change_music | :toggle_bedtime | :take_back_no | :leave => true
    :join => not @listed[me] and @roommates[me] is none
    :unpair => @roommates[me] is not none
    :agree | :take_back => @listed[me]
    :keep_apart => me != other and @roommates[me] != other
    :undo => @apart.has((me, other))
    :place => @are_a_match(me, other)
      and not have_deal_breaker(me, other)
      and @would_take(me, other, score)
      and @would_take(other, me, score)
      and not @apart.has((me, other))
  }
}

fn Model.apply(edit self, move: Move, me: Int, other: Who, score: Int) {
  if move is :accept | :decline { _ = @unanswered.swap_remove((other, me)) }
  match move {
    :ask => {
      @asked[(me, other)] = score
      _ = @unanswered.add((me, other))
      @take_back_no(me, other)
    }
    :take_back_no => @take_back_no(me, other)
    :confirm => @asked[(me, other)] = score
    :change_music => {}
    :toggle_bedtime => @is_bedtime_retired = not @is_bedtime_retired
    :accept | :place => for (who, roommate) in [(me, other), (other, me)] {
      @roommates[who] = roommate
      @take_off(who)
    }
    :decline => {
      @asked.retain((request, _) => request != (other, me) and request != (me, other))
      @declined.push((other, me))
    }
    :withdraw => @asked.retain((request, _) => request != (me, other))
    :leave => @take_off(me)
    :join => @listed[me] = true
    :unpair => for who in [me, @roommates[me] else panic("they're paired")] {
      _ = @apart.add((who, @roommates[who].take() else panic("they're paired")))
    }
    :agree => @lowest[me] = lowest_for(other)
    :take_back => @lowest[me] = none
    :keep_apart => for pair in [(me, Int(other)), (Int(other), me)] { _ = @apart.add(pair) }
    :undo => for pair in [(me, Int(other)), (Int(other), me)] { _ = @apart.swap_remove(pair) }
  }
}

// Returns whether the server took the step. It's sent even if the page wouldn't offer it.
fn attempt(
  dorm: Dorm,
  move: Move,
  me: Resident,
  other: Resident,
  lowest: listing.LowestScore,
) -> Bool {
  sent = find_request(me, other, is_incoming: false)
  received = find_request(me, other, is_incoming: true)
  call = match move {
    :ask => Server.requests.send(
      Seen.of(me.client.send(Server.matches.one(other.id)) else return false),
      "",
    )
    :change_music => {
      change_music(me)
      return true
    }
    :toggle_bedtime => Server.questions.set_retired(
      dorm.bedtime.id,
      not dorm.officer.send(Server.questions.list())[0].is_retired,
    )
    :confirm => Server.requests.confirm(Seen.of(sent else return false))
    :accept => Server.pairing.accept(Seen.of(received else return false))
    :decline => Server.requests.decline(Seen.of(received else return false))
    :take_back_no => Server.requests.take_back_no(other.id)
    :withdraw => Server.requests.withdraw(Seen.of(sent else return false))
    :leave => Server.listing.leave()
    :join => Server.listing.join("")
    :unpair => Server.pairs.end(Seen.of(find_pair(dorm, roommate_of(me)) else return false))
    :agree => return me.client.post_call(agreeing(me, lowest)).status() < 300
    :take_back => Server.listing.take_back_agreement()
    :keep_apart => Server.keeping_apart.add(me.id, other.id)
    :undo => Server.keeping_apart.undo(Seen.of(find_separation(dorm, me, other) else return false))
    :place => return me.id != other.id
      and dorm.officer.send(Server.placement.confirm([proposal(me.id, other.id)])).made == 1
  }

  caller = if move is :toggle_bedtime | :unpair | :keep_apart | :undo {
    dorm.officer
  } else {
    me.client
  }

  status = caller.post_call(call).status()
  expect status < 500
  status < 300
}

// Music is nobody's deal breaker, so this only moves scores.
fn change_music(student: Resident) {
  asked = copy student.client.send(Server.answers.mine()).reversed()[0]
  was = asked.answer else panic("they've answered everything")
  give_answer(student.client, asked.question, 1 - was.own, was.could_live_with, was.importance)
}

fn find_pair(dorm: Dorm, name: Str) -> pairs.Pair? {
  dorm.officer.send(Server.pairs.list())
    .first_where(it => it.first.name == name or it.second.name == name)
}

fn find_separation(dorm: Dorm, me: Resident, other: Resident) -> keeping_apart.Separation? {
  all = dorm.officer.send(Server.keeping_apart.list()).map(it => it.separation)
  all.first_where(it => (it.first_id, it.second_id) == (min(me.id, other.id), max(me.id, other.id)))
}

// Every season begins with these, so that there's something to accept, to confirm and to place.
const opening: List<Step> = [
  Step { move: :ask, me: 0, other: 1 },
  Step { move: :ask, me: 2, other: 1 },
  Step { move: :ask, me: 2, other: 0 },
  Step { move: :ask, me: 3, other: 2 },
  Step { move: :change_music, me: 0, other: 0 },
  Step { move: :agree, me: 0, other: 0 },
  Step { move: :agree, me: 1, other: 2 },
  Step { move: :agree, me: 2, other: 1 },
  Step { move: :agree, me: 3, other: 3 },
]

test "the server agrees with the model after every step" (steps: [Step; 36]) with scenarios {
  set_time_limit(5m)
  play(() => {
    dorm = open_dorm()
    students = [dorm.ann, dorm.bo, dorm.cy, dorm.di]
    var model = Model {}
    for Step { move, me, other } in opening + steps {
      shown = students[me].client.send(Server.matches.one(students[other].id))
      score = shown?.scores.pair else 0
      is_allowed = model.allows(move, me, other, score)
      expect attempt(dorm, move, students[me], students[other], lowest_for(other)) == is_allowed
      if is_allowed { model.apply(move, me, other, score) }
      for who in 0..4 { compare(model, who, students[who]) }
    }
  })
}

fn compare(model: Model, who: Int, student: Resident) {
  shown = student.client.send(Server.matches.list("", 9)).best.map(it => it.name)
  for other, name in names { expect shown.has(name) == model.are_a_match(who, other) }
  roommate = model.roommates[who].map(other => names[other])
  expect roommate_of(student) == (roommate else "")
  expect student.client.send(Server.pairing.roommate_email())
    == (roommate.map(name => "{name}@example.com") else "")
}
