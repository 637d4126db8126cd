// The housing office's list of questions.
import calls
import widgets/dialog
import ../../share/question { Topic }
import ../../src/questions { WrittenQuestion }
import ./layout { Shell }
import ./parts { Heading, RowButton }
import ./question_forms { NewQuestionDialog, RewordDialog }
import ./topics { TopicHeading }

view QuestionsScreen() at "/questions" in Shell {
  live written = await Server.questions.list()
  var is_adding = false

  <main class="flow">
    <Heading
      title="Questions"
      detail="Every student answers these before they join the list. Once a question has an answer, its wording is fixed."
    >
      <button class="primary" on.click={@is_adding = true}>"Write a question"</button>
    </Heading>
    if @written.is_empty() { <NoQuestions/> }
    for topic in Topic.all key topic {
      <TopicSection
        topic={topic}
        written={@written.filter(it => it.question.wording.topic == topic)}
      />
    }
    if @is_adding { <NewQuestionDialog on.close={@is_adding = false}/> }
  </main>
}

view NoQuestions() {
  action add_suggested() {
    queue if running  // so that every press counts (lost_replies.stet)

    await Server.questions.add_suggested()
  }

  <div class="empty">
    <h2>"No questions yet"</h2>
    <p>"Write your own, or start from a dozen about sleep, guests, cleaning and noise."</p>
    <button disabled={add_suggested.running} on.click={add_suggested()}>
      "Add the suggested questions"
    </button>
  </div>
}

view TopicSection(topic: Topic, written: [WrittenQuestion]) {
  if written.is_empty() { return }
  <section>
    <TopicHeading topic={topic}/>
    <ul class="list">
      for item in written key item.question.id { <QuestionRow written={item}/> }
    </ul>
  </section>
}

view QuestionRow(written: WrittenQuestion) {
  live question = written.question
  live prompt = @question.wording.prompt
  live decision = calls.deciding_on(@question)
  var is_editing = false

  fn delete() {
    if await dialog.confirm("Delete this question?", accept: "Delete it", is_destructive: true) {
      await Server.questions.delete(@decision.seen)
    }
  }

  action set_retired(is_retired: Bool) {
    queue if running  // so that every press counts (lost_replies.stet)

    await Server.questions.set_retired(@question.id, is_retired)
  }

  fn retire() {
    detail = "Matches, scores and requests will ignore it, even as a deal breaker. In drafting and confirming, a deal breaker on it will still rule out anyone whose saved answer fails it, but not someone who never answered it. You can restore it."
    if await dialog.confirm("Retire this question?", detail: detail, accept: "Retire it") {
      set_retired(true)
    }
  }

  <li class.muted={written.is_retired}>
    <div>
      <strong>{@prompt}</strong>
      <small>{@question.wording.choices.map(choice => choice.label).join(" · ")}</small>
    </div>
    if written.is_retired { <span class="badge warning">"Retired"</span> }
    <span class="muted">{written.answer_count.with_noun("answer", "answers")}</span>
    if written.is_retired {
      <RowButton verb="Restore" subject={@prompt} on.click={set_retired(false)}/>
    } else if written.answer_count > 0 {
      <RowButton verb="Retire" subject={@prompt} on.click={await retire()}/>
    } else {
      <RowButton verb="Edit" subject={@prompt} on.click={@is_editing = true}/>
      <RowButton verb="Delete" subject={@prompt} on.click={await delete()}/>
    }
    if @is_editing {
      <RewordDialog question={@question} on.close={@is_editing = false}/>
    }
  </li>
}
