// The order in which a draft pairs students. They're numbered from 0, earliest account first.

// Each student has a row, with their score for each earlier one who is a possible partner.
pub type Grid { pub readonly rows: List<List<u8?>> }
  claim every student, row in @rows { row.size == student }

pub fn Grid.new(take rows: List<List<u8?>>) -> Grid {
  proved require every student, row in rows { row.size == student }

  Grid { rows }
}

// Returns none unless the two are possible partners.
pub fn Grid.score(self, one: Int, other: Int) -> u8? {
  if one == other { none } else { @rows[max(one, other)][min(one, other)] }
}

// `first` is the one who was hard to place.
pub data Pick { first: Int, second: Int, score: u8 }

pub spec fn is_picked(picks: [Pick], student: Int) -> Bool {
  picks.any(pick => pick.first == student or pick.second == student)
}

pub fn draft(grid: Grid) -> List<Pick> {
  spec size = grid.rows.size
  claim every pick in result {
    0 <= pick.first < size
      and 0 <= pick.second < size
      and grid.score(pick.first, pick.second) == pick.score
  }

  // Nobody comes twice.
  claim every j in 0..result.size {
    every i in 0..j { are_separate(result[i], result[j]) }
  }

  // No two who are left out are possible partners.
  claim every one in 0..size {
    every other in 0..size {
      is_picked(result, one) or is_picked(result, other) or grid.score(one, other) is none
    }
  }

  students = List.filled_by(grid.rows.size, student => Int(student))
  prove students == range_list(0, size)
  var picks = List<Pick>(), remains = List.filled(students.size, true)
  var partners = students.map(one => students.count(other => grid.score(one, other) is not none))
  while students.filter(it => remains[it] and partners[it] > 0).min_by(it => partners[it])
      is some(hardest) {
    invariant are_counted(grid, remains, partners)
    invariant every student in 0..size { remains[student] == not is_picked(picks, student) }
    invariant every j in 0..picks.size {
      every i in 0..j { are_separate(picks[i], picks[j]) }
    }

    pick = best_pick(grid, remains, hardest)
    set_aside(grid, edit remains, edit partners, pick.first)
    set_aside(grid, edit remains, edit partners, pick.second)
    picks.push(pick)
  }

  picks
}

pub spec fn are_separate(one: Pick, other: Pick) -> Bool {
  one.first != other.first
    and one.first != other.second
    and one.second != other.first
    and one.second != other.second
}

// `partners` has how many possible partners remain for each student.
spec fn are_counted(grid: Grid, remains: [Bool], partners: [Int]) -> Bool {
  remains.size == grid.rows.size
    and partners.size == grid.rows.size
    and every one in 0..partners.size {
      partners[one] == count_partners(grid, remains, one, remains.size)
    }
}

spec fn count_partners(grid: Grid, remains: [Bool], one: Int, below: Int) -> Int {
  range_list(0, below).count(other => remains[other] and grid.score(one, other) is not none)
}

fn best_pick(grid: Grid, remains: [Bool], first: Int) -> Pick {
  claim result.first == first and result.second != first
  claim 0 <= result.second < remains.size and remains[result.second]
  claim grid.score(first, result.second) == result.score

  var best: Pick? = none
  for second in 0..remains.size {
    if not remains[second] { continue }
    score = grid.score(first, second) else continue
    if best is some(earlier) and earlier.score >= score { continue }
    best = Pick { first, second, score }
  }

  best else panic("they have a possible partner")
}

// Counting everyone's partners afresh for each pair would take too long.
fn set_aside(grid: Grid, edit remains: List<Bool>, edit partners: List<Int>, student: Int) {
  proved require are_counted(grid, remains, partners)
    and 0 <= student < remains.size
    and remains[student]
  claim remains == (old remains).with_item_at(student, false)
  claim are_counted(grid, remains, partners)

  remains[student] = false
  partners =
    List.filled_by(partners.size, one => partners[one] - Int(grid.score(one, student) is not none))
  prove every one in 0..partners.size {
    partners[one] == count_partners(grid, remains, one, remains.size)
  } by {
    one_fewer(grid, old remains, student, one, remains.size)
  }
}

proof fn one_fewer(grid: Grid, remains: [Bool], student: Int, one: Int, below: Int) {
  require 0 <= below <= remains.size and remains.size == grid.rows.size and 0 <= one < remains.size
  require 0 <= student < remains.size and remains[student]
  decreases below
  claim count_partners(grid, remains.with_item_at(student, false), one, below)
    == count_partners(grid, remains, one, below)
      - Int(student < below and grid.score(one, student) is not none)

  if below > 0 {
    one_fewer(grid, remains, student, one, below - 1)
    prove range_list(0, below) == range_list(0, below - 1) + [below - 1]
  }
}
