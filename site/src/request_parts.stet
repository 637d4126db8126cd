// What a student can do about one request.
import calls
import router
import widgets/dialog
import ../../share/request_score { needs_confirming }
import ../../src/pairing
import ../../src/requests { Request }
import ./declining { DeclineButton }
import ./parts { RowButton }

fn waits_for_sender(request: Request) -> Bool {
  request.score is some(score) and needs_confirming(score, request.agreed_score)
}

pub view RequestButtons(request: Request) {
  live saying_yes = calls.deciding_on(request)

  // A new score is a reason to look again before a yes, but it mustn't hold up a withdrawal.
  live withdrawing = calls.deciding_on(Request { ..request, score: none, agreed_score: none })

  fn accept() {
    detail = "You'll both come off the list, and your other requests will close. Only the housing office can undo this."
    if await dialog.confirm(
      "Room with {request.name}?",
      detail: detail,
      accept: "Yes, be roommates",
    ) {
      await Server.pairing.accept(@saying_yes.seen)
      router.push("/matches")
    }
  }

  if request.status is not :pending { return }
  <div class="row">
    if request.is_incoming {
      if request.score is not none and not waits_for_sender(request) {
        <button class="primary" aria-label="Accept {request.name}" on.click={await accept()}>
          "Accept"
        </button>
      }
      <DeclineButton request={request}/>
    } else {
      <RowButton
        verb="Withdraw"
        subject="your request to {request.name}"
        on.click={await Server.requests.withdraw(@withdrawing.seen)}
      />
      if waits_for_sender(request) {
        <RowButton
          verb="Confirm"
          subject="your request to {request.name}"
          on.click={await Server.requests.confirm(@saying_yes.seen)}
        />
      }
    }
  </div>
}

pub view RequestBadge(request: Request) {
  match request.status {
    :pending if request.score is none => <span class="badge warning">"Not a match right now"</span>
    :pending if waits_for_sender(request) => <span class="badge warning">"Needs confirming"</span>
    :pending if request.is_incoming => <span class="badge primary">"Asked you"</span>
    :pending => <span class="badge">"You've asked"</span>
    :accepted => <span class="badge success">"Accepted"</span>
    :declined => <span class="badge">
      if request.is_incoming { "You declined" } else { "They declined" }
    </span>
    :withdrawn => <span class="badge">"Withdrawn"</span>
    :ended => <span class="badge warning">"Ended by the housing office"</span>
    :closed => <span class="badge">"Closed"</span>
  }
}

pub view RequestNote(request: Request) {
  if not request.note.is_blank() { <p class="note">{request.note}</p> }
}

pub view ScoreWarning(request: Request) {
  score = request.score else return

  if not waits_for_sender(request) { return }
  <div class="alert warning">
    <p>
      if request.agreed_score is some(agreed) {
        if request.is_incoming { "They" } else { "You" }
        " agreed to {agreed}%, and the score is now {score}%. "
      } else {
        "This request was sent before scores were remembered, and the score is now {score}%. "
      }
      if request.is_incoming {
        "They have to confirm before you can accept."
      } else {
        "You have to confirm before they can accept."
      }
    </p>
  </div>
}
