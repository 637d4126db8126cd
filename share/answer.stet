// What a student says about one question.

pub table Importance | label: Str         | points: Size {
  a_little           | "Matters a little" | 1
  a_lot              | "Matters a lot"    | 3
  deal_breaker       | "Deal breaker"     | 5
}

pub type Ticks = List<Int>
  where not it.is_empty(), "Tick at least one answer that you could live with."

// `own` and `could_live_with` hold the ids of the question's choices.
pub data Answer { own: Int, could_live_with: Ticks, importance: Importance }
