// The housing office's list of questions.
import calls
import widgets/dialog
import ../../share/question { Topic }
import ../../src/questions { WrittenQuestion }
import ./layout { Shell }
import ./parts { Heading }
import ./question_forms { NewQuestionDialog, RewordDialog }
import ./topics { TopicHeading }

view QuestionsScreen() at "/questions" in Shell {
  live written = await Server.questions.list()
  var is_adding = false

  <main class="flow">
    <Heading title="Questions" detail="Every student answers these before they join the list.">
      <button class="primary" on.click={@is_adding = true}>"Write a question"</button>
    </Heading>
    if @written.is_empty() { <NoQuestions/> }
    for topic in Topic.all key topic {
      <TopicSection
        topic={topic}
        written={@written.filter(it => it.question.wording.topic == topic)}
      />
    }
    if @is_adding { <NewQuestionDialog on.close={@is_adding = false}/> }
  </main>
}

view NoQuestions() {
  <div class="empty">
    <h2>"No questions yet"</h2>
    <p>"Write your own, or start from a dozen about sleep, guests, cleaning and noise."</p>
    <button on.click={await Server.questions.add_suggested()}>"Add the suggested questions"</button>
  </div>
}

view TopicSection(topic: Topic, written: [WrittenQuestion]) {
  if written.is_empty() { return }
  <section>
    <TopicHeading topic={topic}/>
    <ul class="list">
      for item in written key item.question.id { <QuestionRow written={item}/> }
    </ul>
  </section>
}

view QuestionRow(written: WrittenQuestion) {
  live wording = written.question.wording
  live decision = calls.deciding_on(written.question)
  var is_editing = false

  fn delete() {
    if await dialog.confirm(
      "Delete this question?",
      detail: @wording.prompt,
      accept: "Delete it",
      is_destructive: true,
    ) {
      await Server.questions.delete(@decision.seen)
    }
  }

  <li>
    <div>
      <strong>{@wording.prompt}</strong>
      <small>{@wording.choices.map(choice => choice.label).join(" · ")}</small>
    </div>
    <button class="small" aria-label="Edit {@wording.prompt}" on.click={@is_editing = true}>
      "Edit"
    </button>
    <button class="small ghost" aria-label="Delete {@wording.prompt}" on.click={await delete()}>
      "Delete"
    </button>
    if @is_editing {
      <RewordDialog question={written.question} on.close={@is_editing = false}/>
    }
  </li>
}
