// The dialogs in which an officer writes a question, or rewords one.
import calls { Edit }
import editing { Draft }
import icons { Icon }
import extra/sortable { Sortable }
import widgets/dialog
import ../../share/once_id { new_once_id }
import ../../share/question { Choice, Question, Topic, Wording, max_choices, min_choices }
import ../../src/questions
import ./lost_replies { save_edit }
import ./parts { Field }

pub view NewQuestionDialog(on.close) {
  var form_id = new_once_id()
  var draft = Draft<Wording>.blank().preset((edit blank) => {
    blank.topic.set(:sleep)
    for id in 0..min_choices { blank.choices.add().id.set(id) }
  })

  <dialog.Dialog aria-label="New question" on.close={on.close()}>
    <form
      edits={edit @draft}
      key={"new"}
      on.submit={
        _ = await Server.questions.add(form, _form_id: @form_id)
        on.close()
      }
    >
      <h2>"New question"</h2>
      <WordingFields draft={edit @draft} on.cancel={on.close()}/>
    </form>
  </dialog.Dialog>
}

pub view RewordDialog(question: Question, on.close) {
  var draft = Draft.of(question.wording)

  action reword(change: Edit<Wording>) {
    queue if running  // so that every press counts (lost_replies.stet)

    await save_edit(() => await Server.questions.reword(question.id, change), is_saved: () => {
      saved = await Server.questions.list()
      saved.any(it => it.question.id == question.id and it.question.wording == @draft.value())
    })

    await on.close()
  }

  <dialog.Dialog aria-label="Edit the question" on.close={on.close()}>
    <form edits={edit @draft} key={question.id} on.submit={reword(form)}>
      <h2>"Edit the question"</h2>
      <WordingFields draft={edit @draft} on.cancel={on.close()}/>
    </form>
  </dialog.Dialog>
}

view WordingFields(edit draft: Draft<Wording>, on.cancel) {
  <label>
    "Topic"
    <select value={edit @draft.topic}>
      for topic in Topic.all key topic { <option value={topic.name}>{topic.title}</option> }
    </select>
  </label>
  <Field
    label="Question"
    placeholder="When do you go to bed?"
    value={edit @draft.prompt}
    autofocus
  />
  <ChoiceFields draft={edit @draft}/>
  <p class="muted">
    "Ask what students do, and not what they want. They'll tick the choices that they could live with."
  </p>
  <footer>
    <button type="button" on.click={on.cancel()}>"Cancel"</button>
    <button class="primary">"Save question"</button>
  </footer>
}

view ChoiceFields(edit draft: Draft<Wording>) {
  live ids = @draft.choices.filter_map(choice => choice.id.value())

  <fieldset form-part={edit @draft.choices}>
    <legend>"Choices"</legend>
    <Sortable
      items={@ids}
      id={id => id}
      name={id => "choice {(@ids.find(id) else 0) + 1}"}
      label="Choices"
      by_handle_only
      on.move={
        moved = @draft.choices.remove(value.from.index)
        @draft.choices.insert(value.to.index, moved)
      }
    >
      view row(id) {
        at = @ids.find(id) else return
        <div class="choice-text">
          <input aria-label="Choice {at + 1}" value={edit @draft.choices[at].label}/>
        </div>
        <button
          type="button"
          class="ghost icon"
          aria-label="Remove choice {at + 1}"
          disabled={@ids.size <= min_choices}
          on.click={_ = @draft.choices.remove(at)}
        >
          <Icon name={icons.x}/>
        </button>
      }
    </Sortable>
    <button
      type="button"
      class="small"
      disabled={@ids.size >= max_choices}
      on.click={@draft.choices.add().id.set(new_choice_id())}
    >
      <Icon name={icons.plus}/>"Add a choice"
    </button>
  </fieldset>
}

// This is random, so that a new choice can't inherit an open form's tick on one that was removed.
fn new_choice_id() -> Int { Random.below(1 << 50) }
