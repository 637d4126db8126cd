// Confirming a draft, which pairs its students.
part of placement

// A pair from the draft on an officer's screen, with the score that was shown.
pub data Proposal { first_id: Text, second_id: Text, score: Int }

pub data Outcome { made: Int, skipped: List<Proposal> }

// Changes take effect one at a time, so what's tested here is still true when it's saved.
export mutation confirm(
  officer: Staff,
  edit db: State,
  edit tx: Tx,
  proposals: List<Proposal>,
  _draft_id: OnceId = 0,
) -> Outcome {
  claim succeeds == are_separate(proposals)
  claim if succeeds {
    result.skipped == proposals.filter(it => not still_holds(old db, it))
      and result.made == proposals.size - result.skipped.size
  }

  // Each pair that still holds is made, at its current score.
  claim if succeeds {
    every it in proposals {
      if still_holds(old db, it) { is_made(old db, db, it) }
    }
  }

  // Nobody else is paired or comes off the list.
  claim every id: Text {
    is_placed(old db, proposals, id) or is_untouched(old db, db, id)
  }

  // Nobody gets a roommate whom they haven't agreed to, couldn't live with or have said no to.
  claim every id: Text {
    if db.pairings.row(id) is some(pairing) and (old db).pairings.row(id) is none {
      (old db).listed.row(id)?.lowest_score is some(lowest)
        and pairing.score >= lowest
        and (old db).respects_asked_deal_breakers(id, pairing.roommate)
        and (old db).passes_all_deal_breakers(id, pairing.roommate)
        and not (old db).no_stands(id, to: pairing.roommate)
    }
  }

  check_separate(proposals)
  checked = proposals.map(it => (it, current_score(db, officer, it)))
  skipped = unscored(checked)
  prove every n in 0..proposals.size + 1 {
    unscored(checked[..n]) == proposals[..n].filter(it => not still_holds(db, it))
  }

  placed = pairings_for(checked, tx.now)
  prove every at, it in proposals {
    if still_holds(db, it) {
      checked[at].1 is some(score)
        and score == db.pair_score(it.first_id, it.second_id)
        and has_pair(placed, it, score, tx.now)
    }
  }

  db.place(placed)
  for id, _ in placed { news.tell(edit tx, id, :placed) }

  Outcome { made: proposals.size - skipped.size, skipped }
}

// Returns none if the pair has to be skipped.
fn current_score(db: State, officer: Staff, shown: Proposal) -> Int? {
  claim (result is not none) == still_holds(db, shown)
  claim if result is some(score) { score == db.pair_score(shown.first_id, shown.second_id) }

  score = try access.placement_score(db, officer, shown.first_id, shown.second_id)
  if score < shown.score { none } else { score }
}

fn unscored(checked: [(Proposal, Int?)]) -> List<Proposal> {
  checked.filter(it => it.1 is none).map(it => it.0)
}

// A row for each student of each pair that has a score.
fn pairings_for(checked: [(Proposal, Int?)], now: Moment) -> Map<Text, Pairing> {
  claim are_pairings_for(checked, now, result)

  var placed = Map<Text, Pairing>()
  for done, (Proposal { first_id, second_id, .. }, current) in checked {
    invariant are_pairings_for(checked[..done], now, placed)

    score = current else continue
    if placed.has(first_id) or placed.has(second_id) or first_id == second_id {
      panic("no student comes twice")
    }

    placed[first_id] = Pairing { roommate: second_id, score, since: now, made_by: :office }
    placed[second_id] = Pairing { roommate: first_id, score, since: now, made_by: :office }
  }

  placed
}

spec fn are_pairings_for(
  checked: [(Proposal, Int?)],
  now: Moment,
  placed: Map<Text, Pairing>,
) -> Bool {
  (every it in checked {
    if it.1 is some(score) { has_pair(placed, it.0, score, now) }
  })
    and every id: Text {
      if placed.has(id) {
        checked.any(it => it.1 is not none and (it.0.first_id == id or it.0.second_id == id))
      }
    }
}

spec fn has_pair(placed: Map<Text, Pairing>, pair: Proposal, score: Int, now: Moment) -> Bool {
  placed.get(pair.first_id)
      == Pairing { roommate: pair.second_id, score, since: now, made_by: :office }
    and placed.get(pair.second_id)
      == Pairing { roommate: pair.first_id, score, since: now, made_by: :office }
}

spec fn still_holds(db: State, shown: Proposal) -> Bool {
  db.are_possible_partners(shown.first_id, shown.second_id)
    and db.pair_score(shown.first_id, shown.second_id) >= shown.score
}

spec fn is_placed(db: State, proposals: [Proposal], id: Text) -> Bool {
  proposals.any(it => still_holds(db, it) and (it.first_id == id or it.second_id == id))
}

spec fn is_made(before: State, after: State, it: Proposal) -> Bool {
  score = before.pair_score(it.first_id, it.second_id)
  is_placed_with(after, it.first_id, it.second_id, score)
    and is_placed_with(after, it.second_id, it.first_id, score)
}

spec fn is_placed_with(db: State, id: Text, roommate: Text, score: Int) -> Bool {
  db.pairings.row(id) is some(pairing)
    and pairing.roommate == roommate
    and pairing.score == score
    and pairing.made_by is :office
    and not db.listed.has(id)
}

spec fn is_untouched(before: State, after: State, id: Text) -> Bool {
  after.pairings.row(id) == before.pairings.row(id)
    and after.listed.row(id) == before.listed.row(id)
}

fn check_separate(proposals: [Proposal]) {
  ids = proposals.flat_map(it => [it.first_id, it.second_id])
  if Set.of(ids).size != ids.size { fail calls.invalid("A draft can't have a student twice.") }
}

spec fn are_separate(proposals: [Proposal]) -> Bool {
  proposals.flat_map(it => [it.first_id, it.second_id]).all_distinct(id => id)
}
