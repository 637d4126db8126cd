// Saying no to a request, and taking that back. This doesn't use `dialog.confirm`, which closes
// when the request leaves the screen, since the sender can make that happen at will.
import calls { Seen }
import widgets/dialog
import ../../src/requests { Request }
import ./parts { RowButton }

var chosen: Request? = none

pub view DeclineButton(request: Request, ...button) {
  <button aria-label="Decline {request.name}" on.click={@chosen = request} ...>"Decline"</button>
}

action decline(request: Request) {
  queue if running  // so that every press counts (lost_replies.stet)

  // allow(unchecked-edit): no change to a request should stop a no.
  await Server.requests.decline(Seen.of(request))
  @chosen = none
}

pub view DeclineDialog() {
  request = @chosen else return

  <dialog.Dialog aria-label="Say no to {request.name}?" on.close={@chosen = none}>
    <form on.submit={decline(request)}>
      <h2>"Say no to {request.name}?"</h2>
      <p class="muted">
        "They won't be able to ask you again, and the office won't place you together. You can take back your no under Requests."
      </p>
      <OwnRequestWarning other_id={request.other_id}/>
      <footer>
        <button type="button" on.click={@chosen = none}>"Cancel"</button>
        <button class="primary" disabled={decline.running}>"Say no"</button>
      </footer>
    </form>
  </dialog.Dialog>
}

view OwnRequestWarning(other_id: Text) {
  live loaded = Server.requests.mine()
  live all_requests = @loaded else []

  if @all_requests.any(
    it => it.other_id == other_id and not it.is_incoming and it.status is :pending
  ) {
    <p class="alert warning">"This also withdraws your own request to them."</p>
  }
}

pub view TakeBackButton(request: Request) {
  action take_back() {
    queue if running  // so that every press counts (lost_replies.stet)

    await Server.requests.take_back_no(request.other_id)
  }

  <RowButton
    verb="Take back my no"
    subject="to {request.name}"
    disabled={take_back.running}
    on.click={take_back()}
  />
}
