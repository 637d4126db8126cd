// Who may be placed together by the housing office. Those two are called possible partners.
part of state

// Each claim about drafting and placing goes by this.
pub spec fn State.are_possible_partners(self, one: Text, other: Text) -> Bool {
  @are_a_match(one, other)
    and @would_take(one, other)
    and @would_take(other, one)
    and not @kept_apart.has((min(one, other), max(one, other)))
}

spec fn State.would_take(self, student_id: Text, other: Text) -> Bool {
  @listed.row(student_id)?.lowest_score is some(lowest)
    and @pair_score(student_id, other) >= lowest
    and @requests.row((other, student_id))?.status != :declined
    and scoring.passes_retired_deal_breakers(
      @retired_ids(),
      @answers_of(student_id),
      @answers_of(other),
    )
}

// No saved answer of the other student's fails a deal breaker of the judge's, on any question,
// asked or retired.
pub spec fn State.passes_all_deal_breakers(self, judge: Str, other: Str) -> Bool {
  every id: Text {
    if @questions.has(id)
        and @answers_of(judge).get(id) is some(wish)
        and wish.importance is :deal_breaker
        and @answers_of(other).get(id) is some(given) {
      wish.could_live_with.has(given.own)
    }
  }
}

// Returns none unless the two are possible partners.
pub fn State.placement_score(self, one: Text, other: Text) -> Int? {
  claim (result is not none) == @are_possible_partners(one, other)
  claim if result is some(score) { score == @pair_score(one, other) }

  // The rule about placing goes by this, so it holds for any change that places someone.
  claim if result is not none {
    @passes_all_deal_breakers(one, other) and @passes_all_deal_breakers(other, one)
  }

  score = (try @fit_between(one, other)).score()
  lowest = max(try @listed.get(one)?.lowest_score, try @listed.get(other)?.lowest_score)
  if score < lowest or @are_barred(one, other) { return none }
  retired = @retired_ids()
  (mine, theirs) =
    (scoring.sheet(retired, @answers_of(one)), scoring.sheet(retired, @answers_of(other)))
  if scoring.clash_on_retired(retired, mine, theirs) { none } else { score }
}

// Whether a standing no or the office keeps these two from being placed together.
pub fn State.are_barred(self, one: Str, other: Str) -> Bool {
  @request_status(one, other) == :declined
    or @request_status(other, one) == :declined
    or @are_kept_apart(one, other)
}
