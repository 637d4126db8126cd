// The part of a match's screen where a student asks them, or answers them.
import calls { Seen }
import widgets/dialog
import ../../src/matches { Match }
import ../../src/requests { Note, Request }
import ./request_parts { RequestBadge, RequestButtons, RequestNote, ScoreWarning }

// The request that keeps a student from asking this person, if there is one.
pub fn standing_request(all: [Request], other_id: Str) -> Request? {
  shared = all.filter(it => it.other_id == other_id)
  if shared.first_where(it => it.status is :pending) is some(pending) { return pending }
  shared.first_where(it => it.status is :declined and not it.is_incoming)
}

pub view Asking(person: Match, all: [Request]) {
  var is_writing = false

  if standing_request(all, person.id) is some(request) {
    <div><RequestBadge request={request}/></div>
    <RequestNote request={request}/>
    <ScoreWarning request={request}/>
    <RequestButtons request={request}/>
  } else {
    <div><button class="primary" on.click={@is_writing = true}>"Ask to be roommates"</button></div>
  }
  if @is_writing {
    <AskDialog person={person} on.close={@is_writing = false}/>
  }
}

view AskDialog(person: Match, on.close) {
  live decision = calls.deciding_on(person)

  action send(seen: Seen<Match>, note: Note) {
    queue if running  // so that every press counts (lost_replies.stet)

    await Server.requests.send(seen, note)
    await on.close()
  }

  <dialog.Dialog aria-label="Your request" on.close={on.close()}>
    <form on.submit={send(@decision.seen, form)}>
      <h2>"Ask {person.name}"</h2>
      <p class="muted">
        "Your score is {person.scores.pair}%. If they accept, you're roommates straight away, so only ask people you'd say yes to."
      </p>
      <label>"Add a note (optional)" <textarea name="note" rows="3"></textarea></label>
      <footer>
        <button type="button" on.click={on.close()}>"Cancel"</button>
        <button class="primary">"Send request"</button>
      </footer>
    </form>
  </dialog.Dialog>
}
