// Who may be placed together by the housing office. Those two are called possible partners.
// The spec functions say who they are, and `score_as_partners` is the one place that tests for it.
part of state

// Each claim about drafting and placing goes by this.
pub spec fn State.are_possible_partners(self, one: Text, other: Text) -> Bool {
  @are_a_match(one, other)
    and @would_take(one, other)
    and @would_take(other, one)
    and not @kept_apart.has((min(one, other), max(one, other)))
}

spec fn State.would_take(self, student_id: Text, other: Text) -> Bool {
  @listed.row(student_id)?.lowest_score is some(lowest)
    and @pair_score(student_id, other) >= lowest
    and not @no_stands(student_id, to: other)
    and scoring.passes_retired_deal_breakers(
      @retired_ids(),
      @answers_of(student_id),
      @answers_of(other),
    )
}

// No saved answer of the other student's fails a deal breaker of the judge's, on any question,
// asked or retired.
pub spec fn State.passes_all_deal_breakers(self, judge: Str, other: Str) -> Bool {
  every id: Text {
    if @questions.has(id)
        and @answers_of(judge).get(id) is some(wish)
        and wish.importance is :deal_breaker
        and @answers_of(other).get(id) is some(given) {
      wish.could_live_with.has(given.own)
    }
  }
}

// Returns none unless the two are possible partners.
pub fn State.placement_score(self, one: Text, other: Text) -> Int? {
  claim (result is not none) == @are_possible_partners(one, other)
  claim if result is some(score) { score == @pair_score(one, other) }

  // The rule about placing goes by this, so it holds for any change that places someone.
  claim if result is not none {
    @passes_all_deal_breakers(one, other) and @passes_all_deal_breakers(other, one)
  }

  if not @has_agreed(one) or not @has_agreed(other) { return none }  // This only saves time.
  (asked, retired) = (@asked_ids(), @retired_ids())
  (first, second) = (@entrant(asked, retired, one), @entrant(asked, retired, other))
  Int(try @score_as_partners(asked, retired, first, second))
}

// The same for each two of these students.
pub fn State.partner_grid(self, ids: [Text]) -> Grid {
  claim result.rows.size == ids.size
  claim every one in 0..ids.size {
    every other in 0..ids.size {
      @is_score_as_partners(ids[one], ids[other], result.score(one, other))
    }
  }

  (asked, retired) = (@asked_ids(), @retired_ids())
  entrants = ids.map(id => @entrant(asked, retired, id))
  prove every at in 0..ids.size { entrants[at].id == ids[at] and @is_entrant(entrants[at]) }
  rows = List.filled_by(ids.size, one => {
    List.filled_by(one, other => @score_as_partners(asked, retired, entrants[one], entrants[other]))
  })

  prove every one in 0..ids.size {
    every other in 0..one {
      @is_score_as_partners(ids[one], ids[other], rows[one][other])
        and @is_score_as_partners(ids[other], ids[one], rows[one][other])
    }
  }

  Grid(rows)
}

// What a draft reads once for each student, and not again for each pair. It has their answers, so
// it stays private.
data Entrant { id: Text, asked: Sheet, retired: Sheet, lowest_score: LowestScore? }

fn State.entrant(self, asked: [Text], retired: [Text], id: Text) -> Entrant {
  answers = @answers_of(id)
  Entrant {
    id,
    asked: scoring.sheet(asked, answers),
    retired: scoring.sheet(retired, answers),
    lowest_score: @listed.get(id)?.lowest_score,
  }
}

spec fn State.is_entrant(self, entrant: Entrant) -> Bool {
  identical(entrant.asked.answers, @answers_of(entrant.id))
    and entrant.asked.is_lined_up(@asked_ids())
    and identical(entrant.retired.answers, @answers_of(entrant.id))
    and entrant.retired.is_lined_up(@retired_ids())
    and entrant.lowest_score == @listed.row(entrant.id)?.lowest_score
}

fn State.score_as_partners(
  self,
  asked: [Text],
  retired: [Text],
  one: Entrant,
  other: Entrant,
) -> u8? {
  proved require identical(asked, @asked_ids()) and identical(retired, @retired_ids())
  proved require @is_entrant(one) and @is_entrant(other)
  claim @is_score_as_partners(one.id, other.id, result)
    and @is_score_as_partners(other.id, one.id, result)

  if one.id == other.id { return none }
  score = (try scoring.quick_fit(asked, one.asked, other.asked)).score()
  if score < max(try one.lowest_score, try other.lowest_score) { return none }
  if scoring.clash_on_retired(retired, one.retired, other.retired) { return none }
  if @are_barred(one.id, other.id) { none } else { u8(score) }
}

pub spec fn State.is_score_as_partners(self, one: Text, other: Text, found: u8?) -> Bool {
  if found is some(score) {
    @are_possible_partners(one, other) and score == @pair_score(one, other)
  } else {
    not @are_possible_partners(one, other)
  }
}

// Whether a standing no or the office keeps these two from being placed together.
fn State.are_barred(self, one: Str, other: Str) -> Bool {
  @has_said_no(one, to: other) or @has_said_no(other, to: one) or @are_kept_apart(one, other)
}
