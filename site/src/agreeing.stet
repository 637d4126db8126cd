// A student's agreement to be placed by the housing office.
import calls { Edit }
import editing { Draft }
import widgets/dialog
import ../../src/listing { LowestScore }
import ./lost_replies { save_edit }
import ./parts { Field }

const suggested_score = 70

const warning = "The office may pair you without asking you again, but never across a deal breaker or below your lowest score. Nobody else is shown that number, and you can take this back until you're paired."

const ruling_out = "Declining someone rules them out, until you take back your no or ask them. Withdrawing a request doesn't, so you could still be placed with that person."

const score_label = "Lowest score you'd take (0 to 100)"

// The part of the form for joining the list. While it's switched off, that form has no lowest
// score.
pub view AgreementFields() {
  var is_agreeing = false

  <label>
    <input type="checkbox" role="switch" checked={edit @is_agreeing}/>
    "Let the housing office place me"
  </label>
  <p class="muted">{warning}</p>
  <p class="muted">{ruling_out}</p>
  if @is_agreeing {
    <Field
      label={score_label}
      name="lowest_score"
      inputmode="numeric"
      value="{suggested_score}"
      required
    />
  }
}

// For a student who is on the list.
pub view Agreement(lowest_score: LowestScore?) {
  var is_editing = false

  action take_back() {
    queue if running  // so that every press counts (lost_replies.stet)

    await Server.listing.take_back_agreement()
  }

  <div class="card row agreement">
    if lowest_score is some(score) {
      <p>
        "The housing office may place you with a match of {score}% or more, without asking you again."
      </p>
      <button on.click={@is_editing = true}>"Change lowest score"</button>
      <button disabled={take_back.running} on.click={take_back()}>"Take back agreement"</button>
    } else {
      <p>"The housing office can choose a roommate for you, but only if you agree."</p>
      <button on.click={@is_editing = true}>"Agree to be placed"</button>
    }
  </div>
  if @is_editing {
    <AgreementDialog lowest_score={lowest_score} on.close={@is_editing = false}/>
  }
}

view AgreementDialog(lowest_score: LowestScore?, on.close) {
  var draft = Draft.of(lowest_score)
    .preset((edit new) => if lowest_score is none { new.set(suggested_score) })

  action agree(change: Edit<LowestScore?>) {
    queue if running  // so that every press counts (lost_replies.stet)

    await save_edit(() => await Server.listing.agree(change), is_saved: () => {
      saved = await Server.listing.progress()
      saved.lowest_score == @draft.value()
    })

    await on.close()
  }

  <dialog.Dialog aria-label="Placement" on.close={on.close()}>
    <form edits={edit @draft} key={"agreement"} on.submit={agree(form)}>
      <h2>"Let the housing office place you"</h2>
      <p class="muted">{warning}</p>
      <p class="muted">{ruling_out}</p>
      <label>{score_label} <input inputmode="numeric" value={edit @draft} required/></label>
      <footer>
        <button type="button" on.click={on.close()}>"Cancel"</button>
        <button class="primary">"Agree"</button>
      </footer>
    </form>
  </dialog.Dialog>
}
