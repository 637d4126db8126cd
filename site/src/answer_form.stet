// Where a student answers one question, and then moves on to the next that's unanswered.
import calls { Edit, Seen }
import editing { Draft }
import router
import ../../share/answer { Answer, Importance }
import ../../share/question { Choice, Question }
import ../../src/answers { AskedQuestion }
import ./layout { Shell }
import ./lost_replies { save_edit }
import ./topics { TopicIcon }

pub const privacy_note = "Nobody else is shown your ticks or how much they matter, but a match could work them out from your scores."

view AnswerScreen(id: Text) at "/answers/{id}" in Shell {
  live asked = await Server.answers.mine()
  live next = @asked.first_where(it => it.answer is none and it.question.id != id)

  <title>"Your answers"</title>
  <main class="flow">
    if @asked.find_where(it => it.question.id == id) is some(at) {
      wording = @asked[at].question.wording
      <div class="stack">
        <div class="row muted">
          <TopicIcon topic={wording.topic}/>
          <span>"{wording.topic.title} · Question {at + 1} of {@asked.size}"</span>
          <progress
            class="end"
            aria-label="Answered"
            max={@asked.size}
            value={@asked.count(it => it.answer is not none)}
          ></progress>
        </div>
        <h1>{wording.prompt}</h1>
      </div>
      <AnswerForm asked={@asked[at]} next_id={@next?.question.id}/>
    } else {
      <h1>"That question is no longer asked."</h1>
      <p><a href="/answers">"Back to your answers"</a></p>
    }
  </main>
}

view AnswerForm(asked: AskedQuestion, next_id: Text?) {
  live choices = asked.question.wording.choices
  live decision = calls.deciding_on(asked.question)
  var draft = Draft.of(asked.answer)

  // If an officer removes a choice, the draft would keep it, with no box left to untick.
  task drop_removed_choices {
    restart on @choices

    offered = @choices.map(choice => some(choice.id))
    @draft.could_live_with.retain(tick => offered.has(tick.value()))
    if not offered.has(@draft.own.value()) { editing.enter(edit @draft.own, "") }
  }

  action save(seen: Seen<Question>, change: Edit<Answer?>) {
    queue if running  // so that every press counts (lost_replies.stet)

    destination = after_saving(asked, next_id)
    await save_edit(() => await Server.answers.save(seen, change), is_saved: () => {
      saved = await Server.answers.mine()
      saved.has(AskedQuestion { question: seen.value, answer: @draft.value() })
    })

    router.push(destination)
  }

  <form edits={edit @draft} key={asked.question.id} on.submit={save(@decision.seen, form)}>
    <div class="sides">
      <OwnAnswer choices={@choices} draft={edit @draft}/>
      <Ticks choices={@choices} draft={edit @draft}/>
    </div>
    <HowMuchItMatters draft={edit @draft}/>
    <p class="muted">{privacy_note}</p>
    <footer>
      <button type="button" class="ghost" on.click={router.push("/answers")}>
        "All questions"
      </button>
      <button class="primary">
        if next_id is none { "Save" } else { "Save and go on" }
      </button>
    </footer>
  </form>
}

// Someone who has just finished wants their matches, and someone who is revising wants the rest of
// their answers.
fn after_saving(asked: AskedQuestion, next_id: Text?) -> Href {
  if next_id is some(id) { return "/answers/{id}" }
  if asked.answer is none { "/matches" } else { "/answers" }
}

view OwnAnswer(choices: [Choice], edit draft: Draft<Answer?>) {
  <fieldset form-part={edit @draft.own}>
    <legend>"Your own answer" <small>"Your matches see this."</small></legend>
    for choice in choices {
      <label class="option">
        <input type="radio" name="own" value={choice.id} checked={edit @draft.own}/>
        {choice.label}
      </label>
    }
  </fieldset>
}

view Ticks(choices: [Choice], edit draft: Draft<Answer?>) {
  <fieldset form-part={edit @draft.could_live_with}>
    <legend>
      "In a roommate, you could live with"
      <small>"Tick all that would do."</small>
    </legend>
    for choice in choices {
      <label class="option">
        <input type="checkbox" value={choice.id} checked={edit @draft.could_live_with}/>
        {choice.label}
      </label>
    }
  </fieldset>
}

view HowMuchItMatters(edit draft: Draft<Answer?>) {
  <fieldset form-part={edit @draft.importance}>
    <legend>"How much does it matter?"</legend>
    <div class="levels">
      for importance in Importance.all key importance {
        <label class="option">
          <input
            type="radio"
            name="importance"
            aria-label={importance.label}
            value={importance.name}
            checked={edit @draft.importance}
          />
          <span>
            {importance.label}
            <small>
              {importance.points.with_noun("point", "points")}
              if importance is :deal_breaker { ", and anyone who fails it is ruled out" }
            </small>
          </span>
        </label>
      }
    </div>
  </fieldset>
}
