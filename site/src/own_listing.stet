// A student's own place on the list.
import calls { Edit }
import editing { Draft }
import widgets/dialog
import ../../src/listing { Intro }
import ./lost_replies { save_edit }

pub view ListingButtons(intro: Intro) {
  var is_editing = false

  action leave() {
    queue if running  // so that every press counts (lost_replies.stet)

    await Server.listing.leave()
  }

  fn ask_to_leave() {
    detail = "Your introduction and any agreement to be placed are removed, and your requests are closed. Your answers are kept, so you can join again."
    if await dialog.confirm("Leave the list?", detail: detail, accept: "Leave") { leave() }
  }

  <div class="row">
    <button on.click={@is_editing = true}>"Edit introduction"</button>
    <button class="ghost" on.click={await ask_to_leave()}>"Leave the list"</button>
  </div>
  if @is_editing {
    <IntroDialog intro={intro} on.close={@is_editing = false}/>
  }
}

view IntroDialog(intro: Intro, on.close) {
  var draft = Draft.of(intro)

  action save(change: Edit<Intro>) {
    queue if running  // so that every press counts (lost_replies.stet)

    await save_edit(() => await Server.listing.set_intro(change), is_saved: () => {
      saved = await Server.listing.progress()
      saved.standing is :listed(text) and text == @draft.value()
    })

    await on.close()
  }

  <dialog.Dialog aria-label="Your introduction" on.close={on.close()}>
    <form edits={edit @draft} key={"intro"} on.submit={save(form)}>
      <h2>"Your introduction"</h2>
      <label>"What your matches read" <textarea rows="4" value={edit @draft}></textarea></label>
      <footer>
        <button type="button" on.click={on.close()}>"Cancel"</button>
        <button class="primary">"Save"</button>
      </footer>
    </form>
  </dialog.Dialog>
}
