// Whether a request has to wait for its sender to agree to the pair's current score.
pub fn needs_confirming(score: Int, agreed_score: Int?) -> Bool {
  agreed = agreed_score else return true
  score < agreed
}
