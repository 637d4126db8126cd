// A student's own place on the list.
import editing { Draft }
import widgets/dialog
import ../../src/listing { Intro }

pub view ListingButtons(intro: Intro) {
  var is_editing = false

  fn leave() {
    detail = "Your introduction and any agreement to be placed are removed, and your requests are closed. Your answers are kept, so you can join again."
    if await dialog.confirm("Leave the list?", detail: detail, accept: "Leave") {
      await Server.listing.leave()
    }
  }

  <div class="row">
    <button on.click={@is_editing = true}>"Edit introduction"</button>
    <button class="ghost" on.click={await leave()}>"Leave the list"</button>
  </div>
  if @is_editing {
    <IntroDialog intro={intro} on.close={@is_editing = false}/>
  }
}

view IntroDialog(intro: Intro, on.close) {
  var draft = Draft.of(intro)

  <dialog.Dialog aria-label="Your introduction" on.close={on.close()}>
    <form
      edits={edit @draft}
      key={"intro"}
      on.submit={
        await Server.listing.set_intro(form)
        on.close()
      }
    >
      <h2>"Your introduction"</h2>
      <label>"What your matches read" <textarea rows="4" value={edit @draft}></textarea></label>
      <footer>
        <button type="button" on.click={on.close()}>"Cancel"</button>
        <button class="primary">"Save"</button>
      </footer>
    </form>
  </dialog.Dialog>
}
