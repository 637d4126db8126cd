// Pictures of a pair's scores.
import ../../src/matches { Scores }

pub view ScoreRing(score: Int, is_large: Bool = false) {
  <div class="score" class.large={is_large} role="img" aria-label="Score: {score}%">
    <svg viewBox="0 0 40 40" aria-hidden="true">
      <circle cx="20" cy="20" r="18"/>
      <circle class="arc" cx="20" cy="20" r="18" pathLength="100" stroke-dasharray="{score} 100"/>
    </svg>
    <span>"{score}%"</span>
  </div>
}

pub view BothSides(scores: Scores) {
  <div class="sides">
    <Side class="mine" label="Suits you" percent={scores.for_me}/>
    <Side class="theirs" label="Suits them" percent={scores.for_them}/>
  </div>
}

view Side(label: Str, percent: Int, ...div) {
  <div ...>
    <span class="muted">{label}</span>
    <progress aria-hidden="true" max="100" value={percent}></progress>
    <b>"{percent}%"</b>
  </div>
}
