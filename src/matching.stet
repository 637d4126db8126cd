// Who is a match, and at what score. That goes by the questions that are asked.
part of state

// Returns none unless these are two students on the list, with no deal breaker between them.
pub fn State.fit_between(self, first: Str, second: Str) -> Fit? {
  claim (result is not none) == @are_a_match(first, second)
  claim if result is some(fit) {
    fit.mine == @satisfaction(first, second) and fit.theirs == @satisfaction(second, first)
  }

  if first == second or not @listed.has(first) or not @listed.has(second) { return none }
  scoring.fit(@asked_ids(), @answers_of(first), @answers_of(second))
}

pub spec fn State.are_a_match(self, first: Str, second: Str) -> Bool {
  first != second
    and @listed.has(first)
    and @listed.has(second)
    and @respects_asked_deal_breakers(first, second)
}

pub spec fn State.respects_asked_deal_breakers(self, first: Str, second: Str) -> Bool {
  scoring.passes_asked_deal_breakers(@asked_ids(), @answers_of(first), @answers_of(second))
    and scoring.passes_asked_deal_breakers(@asked_ids(), @answers_of(second), @answers_of(first))
}

// How well the other student suits the judge.
pub spec fn State.satisfaction(self, judge: Str, other: Str) -> Int {
  scoring.share_earned(@asked_ids(), @answers_of(judge), @answers_of(other))
}

// Each query that shows a match's score claims that it's this.
pub spec fn State.pair_score(self, first: Str, second: Str) -> Int {
  min(@satisfaction(first, second), @satisfaction(second, first))
}

pub proof fn both_get_the_same_score(db: State, first: Str, second: Str) {
  claim db.are_a_match(first, second) == db.are_a_match(second, first)
  claim db.pair_score(first, second) == db.pair_score(second, first)
  claim db.fit_between(first, second)?.score() == db.fit_between(second, first)?.score()
}
