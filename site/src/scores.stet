// Pictures of a pair's scores.
import ../../src/matches { Scores }

pub view ScoreRing(score: Int, is_large: Bool = false) {
  <div class="score" class.large={is_large} role="img" aria-label="Score: {score}%">
    <svg viewBox="0 0 40 40" aria-hidden="true">
      <circle cx="20" cy="20" r="18"/>
      <circle class="arc" cx="20" cy="20" r="18" pathLength="100" stroke-dasharray="{score} 100"/>
    </svg>
    <span>"{score}%"</span>
  </div>
}

pub view BothSides(scores: Scores) {
  <div class="sides">
    <Side class="mine" label="Suits you" percent={scores.for_me}/>
    <Side class="theirs" label="Suits them" percent={scores.for_them}/>
  </div>
}

view Side(label: Str, percent: Int, ...div) {
  <div ...>
    <span class="muted">{label}</span>
    <progress aria-hidden="true" max="100" value={percent}></progress>
    <b>"{percent}%"</b>
  </div>
}

// Shows a newcomer why the best fit for them alone doesn't come first.
pub view ScoreExamples() {
  <ul class="cards examples" aria-label="Examples">
    <Example
      title="Good for both"
      detail="Near the top of your list"
      scores={Scores { pair: 82, for_me: 82, for_them: 88 }}
    />
    <Example
      title="Perfect for one"
      detail="A long way down"
      scores={Scores { pair: 35, for_me: 100, for_them: 35 }}
    />
  </ul>
}

view Example(title: Str, detail: Str, scores: Scores) {
  <li class="card stack">
    <div class="person">
      <ScoreRing score={scores.pair}/>
      <div><strong>{title}</strong> <small class="muted">{detail}</small></div>
    </div>
    <BothSides scores={scores}/>
  </li>
}
