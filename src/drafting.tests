type Who = Int where 0 <= it <= 8

// There are only three scores, so that ties are common.
type Score = Int where 0 <= it <= 2

data Link { one: Who, other: Who, score: Score }

fn score_in(links: [Link], one: Int, other: Int) -> Int? {
  if one == other { return none }
  links.first_where(
    it => (it.one, it.other) == (one, other) or (it.other, it.one) == (one, other)
  )?.score
}

// The rule in NOTES.md, counting everyone again for each pair.
fn slow_draft(size: Size, links: [Link]) -> List<(Int, Int, Int)> {
  var pairs = List<(Int, Int, Int)>(), is_aside = List.filled(size, false)
  loop {
    var next: (Int, Int, Int)? = none, fewest = size
    for one in 0..size {
      var count = 0, best = -1, partner = 0
      for other in 0..size {
        if is_aside[one] or is_aside[other] { continue }
        score = score_in(links, one, other) else continue
        count += 1
        if score > best { (best, partner) = (score, other) }
      }

      if 0 < count < fewest { (fewest, next) = (count, some((one, partner, best))) }
    }

    pair = next else return pairs
    is_aside[pair.0] = true
    is_aside[pair.1] = true
    pairs.push(pair)
  }
}

fn drafted(size: Size, links: [Link]) -> List<(Int, Int, Int)> {
  grid = Grid(
    List.filled_by(
      size,
      one => List.filled_by(one, other => score_in(links, one, other).map(it => u8(it))),
    )
  )
  draft(grid).map(pick => (pick.first, pick.second, Int(pick.score)))
}

test "a draft agrees with a slow model" (links: [Link; 24]) {
  for size in 0..=9 {
    for used in [0, 6, 12, 24] {
      expect drafted(size, links[..used]) == slow_draft(size, links[..used])
    }
  }
}

test "the hardest to place goes first, even if that splits the best pair" {
  path = [
    Link { one: 2, other: 0, score: 0 },
    Link { one: 0, other: 1, score: 2 },
    Link { one: 1, other: 3, score: 1 },
  ]

  expect drafted(4, path) == [(2, 0, 0), (1, 3, 1)]
}

test "when everyone is alike, accounts are paired in order, and an odd one is left" {
  grid = Grid(List.filled_by(5, student => List.filled(student, some(u8(100)))))
  expect draft(grid).map(pick => "{pick.first} {pick.second}") == ["0 1", "2 3"]
}
