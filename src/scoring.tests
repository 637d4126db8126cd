import ../share/answer { Importance }

const asked: List<Text> = ["0", "1", "2"]

fn answers(rows: List<(Int, List<Int>, Importance)>) -> Answers {
  var made = Map<Text, SavedAnswer>()
  for at, (own, could_live_with, importance) in rows {
    made["{at}"] = SavedAnswer { own, could_live_with, importance }
  }

  made
}

test "each direction uses its own student's points, and the pair gets the lower" {
  ann = answers([(0, [0], :a_little), (0, [0, 1], :a_lot), (0, [0], :deal_breaker)])
  bo = answers([(1, [1], :a_lot), (1, [1], :a_lot), (0, [0], :a_little)])

  // Bo earns 8 of Ann's 9 points, and Ann earns 1 of Bo's 7.
  expect fit(asked, ann, bo) == Fit { mine: 88, theirs: 14 }
  expect fit(asked, ann, bo)?.score() == 14
}

test "a deal breaker that's failed or unanswered rules the pair out both ways" {
  ann = answers([(0, [0], :a_lot), (0, [0], :deal_breaker)])
  bo = answers([(0, [0], :a_lot), (1, [0, 1], :a_little)])
  cy = answers([(0, [0], :a_lot)])
  for other in [copy bo, cy] {
    expect fit(asked, ann, other) is none and fit(asked, other, ann) is none
  }

  // It stops counting once its question is no longer asked.
  expect fit(asked[..1], ann, bo) == Fit { mine: 100, theirs: 100 }
}

test "skipping questions doesn't raise a score" {
  ann = answers([(0, [0], :a_little), (0, [0], :a_lot)])
  expect fit(asked, ann, answers([(0, [0], :a_lot)])) == Fit { mine: 25, theirs: 100 }
  expect fit(asked, answers([]), answers([])) == Fit { mine: 0, theirs: 0 }
}

// ## A slow model

type Pick = Int where 0 <= it <= 2
data Drawn { own: Pick, ticks: (Pick, Pick), importance: Importance }

fn from_drawn(drawn: [Drawn?]) -> Answers {
  var made = Map<Text, SavedAnswer>()
  for at, maybe in drawn {
    Drawn { own, ticks, importance } = maybe else continue
    made["{at}"] = SavedAnswer { own, could_live_with: [ticks.0, ticks.1], importance }
  }

  made
}

// Gives the judge a vote for each point, and counts the votes in favor.
fn by_voting(judge: [Drawn?], other: [Drawn?]) -> Int? {
  var votes = List<Bool>()
  for at, maybe in judge {
    wish = maybe else continue
    is_happy = other[at]?.own == wish.ticks.0 or other[at]?.own == wish.ticks.1
    match wish.importance {
      :a_little => votes.push(is_happy)
      :a_lot => votes.grow_by(3, is_happy)
      :deal_breaker => if is_happy { votes.grow_by(5, true) } else { return none }
    }
  }

  votes.count(vote => vote) * 100 / max(1, votes.size)
}

test "the fit agrees with a model that counts votes" (ann: [Drawn?; 3], bo: [Drawn?; 3]) {
  found = fit(asked, from_drawn(ann), from_drawn(bo))
  expect quick_fit(asked, sheet(asked, from_drawn(ann)), sheet(asked, from_drawn(bo))) == found
  match (by_voting(ann, bo), by_voting(bo, ann)) {
    (some(mine), some(theirs)) => expect found == Fit { mine, theirs }
    else => expect found is none
  }
}
