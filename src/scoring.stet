// How well two students fit. These are plain functions of their answers. `asked` has the ids of the
// questions that count in a score, and `retired` those whose deal breakers only stop a placement.
import ../share/answer { Importance, Ticks }

// This is apart from the page's Answer, so that the compiler refuses any export that would send it.
pub data SavedAnswer { own: Int, could_live_with: Ticks, importance: Importance }

// One student's answers, by question id.
pub type Answers = Map<Text, SavedAnswer>

// The code and the claims below read the points from one table, so only this would notice a slip.
claim Importance.a_little.points == 1
  and Importance.a_lot.points == 3
  and Importance.deal_breaker.points == 5

pub type Percent = Int where 0 <= it <= 100

// How satisfied each of a pair would be with the other.
pub data Fit { mine: Percent, theirs: Percent }

pub fn Fit.score(self) -> Percent {
  // A pair never looks better than it would be for either of them.
  claim result <= @mine and result <= @theirs
  claim result == @mine or result == @theirs

  min(@mine, @theirs)
}

// Returns none if either student fails a deal breaker of the other's.
pub fn fit(asked: [Text], mine: Answers, theirs: Answers) -> Fit? {
  claim (result is not none)
    == (passes_asked_deal_breakers(asked, mine, theirs)
      and passes_asked_deal_breakers(asked, theirs, mine))
  claim if result is some(found) {
    found.mine == share_earned(asked, mine, theirs)
      and found.theirs == share_earned(asked, theirs, mine)
  }

  if rules_out(asked, mine, theirs) or rules_out(asked, theirs, mine) { return none }
  Fit { mine: satisfaction(asked, mine, theirs), theirs: satisfaction(asked, theirs, mine) }
}

// For each of the judge's deal breakers, the other student gave an answer that the judge ticked.
pub spec fn passes_asked_deal_breakers(asked: [Text], judge: Answers, other: Answers) -> Bool {
  every id in asked {
    if judge.get(id) is some(wish) and wish.importance is :deal_breaker {
      other.get(id) is some(given) and wish.could_live_with.has(given.own)
    }
  }
}

pub spec fn share_earned(asked: [Text], judge: Answers, other: Answers) -> Int {
  possible = asked.sum(id => points_possible(id, judge))
  if possible == 0 {
    0
  } else {
    asked.sum(id => points_earned(id, judge, other)) * 100 / possible
  }
}

spec fn points_possible(id: Text, judge: Answers) -> Int { judge.get(id)?.importance.points else 0 }

spec fn points_earned(id: Text, judge: Answers, other: Answers) -> Int {
  (some(wish), some(given)) = (judge.get(id), other.get(id)) else return 0
  if wish.could_live_with.has(given.own) { wish.importance.points } else { 0 }
}

pub proof fn is_the_same_both_ways(asked: [Text], first: Answers, second: Answers) {
  claim fit(asked, first, second)?.score() == fit(asked, second, first)?.score()
  claim fit(asked, first, second)?.mine == fit(asked, second, first)?.theirs
}

fn rules_out(asked: [Text], judge: Answers, other: Answers) -> Bool {
  asked.any(id => judge.get(id)?.importance == :deal_breaker and not suits(id, judge, other))
}

// A question that the other student hasn't answered yet doesn't suit, since any answer may come.
fn suits(id: Text, judge: Answers, other: Answers) -> Bool {
  wish = judge.get(id) else return false
  given = other.get(id) else return false
  wish.could_live_with.has(given.own)
}

// The share of the judge's points that the other student earns. It's rounded down, so that 100
// means that nothing is wrong.
fn satisfaction(asked: [Text], judge: Answers, other: Answers) -> Percent {
  claim result == share_earned(asked, judge, other)

  var earned = 0, possible = 0
  for id in asked {
    wish = judge.get(id) else continue
    possible += wish.importance.points
    if suits(id, judge, other) { earned += wish.importance.points }
  }

  if possible == 0 { 0 } else { earned * 100 / possible }
}

// A student's answers, lined up with a list of questions, whether asked or retired. A draft scores
// millions of pairs, and looking each answer up by its id would be most of that work.
pub data Sheet { answers: Answers, in_order: List<SavedAnswer?> }

pub fn sheet(question_ids: [Text], take answers: Answers) -> Sheet {
  claim identical(result.answers, answers) and result.is_lined_up(question_ids)

  Sheet { in_order: question_ids.map(id => answers.get(id)), answers }
}

pub spec fn Sheet.is_lined_up(self, question_ids: [Text]) -> Bool {
  @in_order.size == question_ids.size
    and every at, id in question_ids { @in_order[at] == @answers.get(id) }
}

pub fn quick_fit(asked: [Text], mine: Sheet, theirs: Sheet) -> Fit? {
  proved require mine.is_lined_up(asked) and theirs.is_lined_up(asked)
  claim result == fit(asked, mine.answers, theirs.answers)

  Fit {
    mine: try quick_satisfaction(asked, mine, theirs),
    theirs: try quick_satisfaction(asked, theirs, mine),
  }
}

// Returns none if the other student fails a deal breaker of the judge's.
fn quick_satisfaction(asked: [Text], judge: Sheet, other: Sheet) -> Percent? {
  proved require judge.is_lined_up(asked) and other.is_lined_up(asked)
  claim (result is not none) == passes_asked_deal_breakers(asked, judge.answers, other.answers)
  claim if result is some(share) { share == share_earned(asked, judge.answers, other.answers) }

  var earned = 0, possible = 0
  for at in 0..asked.size {
    invariant passes_asked_deal_breakers(asked[..at], judge.answers, other.answers)
    invariant possible == asked[..at].sum(id => points_possible(id, judge.answers))
    invariant earned == asked[..at].sum(id => points_earned(id, judge.answers, other.answers))

    wish = judge.in_order[at] else continue
    possible += wish.importance.points
    if other.in_order[at] is some(given) and wish.could_live_with.has(given.own) {
      earned += wish.importance.points
    } else if wish.importance is :deal_breaker {
      return none
    }
  }

  if possible == 0 { 0 } else { earned * 100 / possible }
}

// A retired question can't be answered any more, so only an answer that was given can fail it.
pub spec fn passes_retired_deal_breakers(retired: [Text], judge: Answers, other: Answers) -> Bool {
  every id in retired {
    if judge.get(id) is some(wish)
        and wish.importance is :deal_breaker
        and other.get(id) is some(given) {
      wish.could_live_with.has(given.own)
    }
  }
}

// Whether either student fails a deal breaker of the other's on a retired question.
pub fn clash_on_retired(retired: [Text], one: Sheet, other: Sheet) -> Bool {
  proved require one.is_lined_up(retired) and other.is_lined_up(retired)
  claim result
    == not (passes_retired_deal_breakers(retired, one.answers, other.answers)
      and passes_retired_deal_breakers(retired, other.answers, one.answers))

  for at in 0..retired.size {
    invariant passes_retired_deal_breakers(retired[..at], one.answers, other.answers)
    invariant passes_retired_deal_breakers(retired[..at], other.answers, one.answers)

    mine = one.in_order[at] else continue
    theirs = other.in_order[at] else continue
    if answer_fails_deal_breaker(theirs, mine) or answer_fails_deal_breaker(mine, theirs) {
      return true
    }
  }

  false
}

// Both of these are answers to one question.
fn answer_fails_deal_breaker(given: SavedAnswer, wish: SavedAnswer) -> Bool {
  wish.importance is :deal_breaker and not wish.could_live_with.has(given.own)
}
