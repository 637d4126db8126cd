// Two students' answers, question by question. The points are only the reader's own, since the
// other student's ticks are private.
import ../../share/answer { Answer }
import ../../share/question { Topic }
import ../../src/answers { AskedQuestion }
import ../../src/matches { Habit }
import ./topics { TopicHeading }

pub view SideBySide(name: Str, asked: [AskedQuestion], habits: [Habit]) {
  for topic in Topic.all key topic {
    in_topic = asked.filter(it => it.question.wording.topic == topic)
    if in_topic.is_empty() { continue }
    <section>
      <TopicHeading topic={topic}/>
      <ul class="cards">
        for item in in_topic key item.question.id {
          theirs = habits.first_where(it => it.question_id == item.question.id)?.choice
          <ComparedQuestion name={name} asked={item} theirs={theirs}/>
        }
      </ul>
    </section>
  }
}

view ComparedQuestion(name: Str, asked: AskedQuestion, theirs: Int?) {
  fn label(choice: Int?) -> Text {
    if choice is some(id) { asked.question.labels([id]) } else { "Not answered yet" }
  }

  <li class="card stack">
    <strong>{asked.question.wording.prompt}</strong>
    <dl>
      <div class="mine"><dt>"You"</dt><dd>{label(asked.answer?.own)}</dd></div>
      <div class="theirs"><dt>{name}</dt><dd>{label(theirs)}</dd></div>
    </dl>
    if asked.answer is some(mine) { <Verdict mine={mine} theirs={theirs}/> }
  </li>
}

view Verdict(mine: Answer, theirs: Int?) {
  live suits = theirs is some(choice) and mine.could_live_with.has(choice)
  live possible = mine.importance.points

  <div class="card-foot row">
    if @suits {
      <span class="badge success">"Suits you"</span>
    } else if theirs is none {
      <span class="badge">"Not known"</span>
    } else {
      <span class="badge warning">"Talk about this"</span>
    }
    <small class="muted end">
      "{if @suits { @possible } else { 0 }} of {@possible.with_noun("point", "points")}"
    </small>
  </div>
}
