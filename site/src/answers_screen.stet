// Every question, with what the student has said to it.
import ../../share/answer { Answer, Importance }
import ../../share/question { Question, Topic }
import ../../src/answers { AskedQuestion }
import ./answer_form { privacy_note }
import ./layout { Shell }
import ./parts { Heading }
import ./topics { TopicHeading }

view AnswersScreen() at "/answers" in Shell {
  live asked = await Server.answers.mine()
  live answered = @asked.count(it => it.answer is not none)

  <main class="flow">
    <Heading
      title="Your answers"
      detail="You've answered {@answered} of {@asked.size}. Open one to change it. {privacy_note}"
    >
      if @asked.first_where(it => it.answer is none) is some(next) {
        <a class="button primary" href="/answers/{next.question.id}">"Answer the next one"</a>
      }
    </Heading>
    if @asked.is_empty() {
      <p class="empty">"The housing office hasn't written any questions yet."</p>
    }
    for topic in Topic.all key topic {
      in_topic = @asked.filter(it => it.question.wording.topic == topic)
      if in_topic.is_empty() { continue }
      <section>
        <TopicHeading topic={topic}/>
        <ul class="cards">
          for item in in_topic key item.question.id { <AnswerCard asked={item}/> }
        </ul>
      </section>
    }
  </main>
}

view AnswerCard(asked: AskedQuestion) {
  <li class="card stack">
    <a class="card-link" href="/answers/{asked.question.id}">{asked.question.wording.prompt}</a>
    if asked.answer is some(answer) {
      <Summary question={asked.question} answer={answer}/>
      <p class="card-foot"><ImportanceBadge importance={answer.importance}/></p>
    } else {
      <p class="card-foot"><span class="badge warning">"Not answered yet"</span></p>
    }
  </li>
}

view Summary(question: Question, answer: Answer) {
  <dl>
    <dt>"You"</dt>
    <dd>{question.labels([answer.own])}</dd>
    <dt>"Could live with"</dt>
    <dd>{question.labels(answer.could_live_with)}</dd>
  </dl>
}

view ImportanceBadge(importance: Importance) {
  <span
    class="badge"
    class.primary={importance is :a_lot}
    class.danger={importance is :deal_breaker}
  >
    {importance.label}
  </span>
}
