// Saying no to a request. This doesn't use `dialog.confirm`, which closes when the request leaves
// the screen, since the sender can make that happen at will.
import calls { Seen }
import widgets/dialog
import ../../src/requests { Request }

var chosen: Request? = none

pub view DeclineButton(request: Request, ...button) {
  <button aria-label="Decline {request.name}" on.click={@chosen = request} ...>"Decline"</button>
}

action decline(request: Request) {
  queue if running

  // allow(unchecked-edit): no change to a request should stop a no.
  await Server.requests.decline(Seen.of(request))
  @chosen = none
}

pub view DeclineDialog() {
  request = @chosen else return

  <dialog.Dialog aria-label="Say no to {request.name}?" on.close={@chosen = none}>
    <form on.submit={decline(request)}>
      <h2>"Say no to {request.name}?"</h2>
      <p class="muted">"They won't be able to ask you again, but you can still ask them."</p>
      <footer>
        <button type="button" on.click={@chosen = none}>"Cancel"</button>
        <button class="primary" disabled={decline.running}>"Say no"</button>
      </footer>
    </form>
  </dialog.Dialog>
}
