// The requests that a student has sent and received.
import avatar { Avatar }
import widgets/relative_time { RelativeTime }
import ../../src/requests { Request }
import ./declining { DeclineButton, TakeBackButton }
import ./layout { Shell }
import ./parts { Heading }
import ./request_parts { RequestBadge, RequestButtons, RequestNote, ScoreWarning }
import ./scores { ScoreRing }

view RequestsScreen() at "/requests" in Shell {
  live all = await Server.requests.mine()
  live pending = @all.filter(it => it.status is :pending)

  <main class="flow">
    <Heading
      title="Requests"
      detail="The first one that's accepted makes the pairing, and closes the rest."
    />
    if @all.is_empty() {
      <div class="empty">
        <h2>"No requests yet"</h2>
        <p>"Open one of " <a href="/matches">"your matches"</a> " to ask them."</p>
      </div>
    }
    <Pending title="Waiting for your answer" shown={@pending.filter(it => it.is_incoming)}/>
    <Pending title="Waiting for theirs" shown={@pending.filter(it => not it.is_incoming)}/>
    <Earlier shown={@all.filter(it => it.status is not :pending)}/>
  </main>
}

view Pending(title: Str, shown: [Request]) {
  if shown.is_empty() { return }
  <section>
    <h2>{title}</h2>
    <ul class="cards">
      for request in shown key request.other_id { <RequestCard request={request}/> }
    </ul>
  </section>
}

view RequestCard(request: Request) {
  <li class="card stack">
    <div class="person">
      <Avatar name={request.name}/>
      <div>
        <a href="/matches/{request.other_id}"><strong>{request.name}</strong></a>
        <small class="muted"><RelativeTime at={request.sent_at} is_past/></small>
        if request.score is none { <RequestBadge request={request}/> }
      </div>
      if request.score is some(score) { <ScoreRing score={score}/> }
    </div>
    <RequestNote request={request}/>
    <ScoreWarning request={request}/>
    <div class="card-foot"><RequestButtons request={request}/></div>
  </li>
}

view Earlier(shown: [Request]) {
  if shown.is_empty() { return }
  <section>
    <h2>"Earlier"</h2>
    <ul class="list">
      for request in shown key (request.other_id, request.is_incoming) {
        <li>
          <div>
            <span>
              if request.is_incoming {
                "{request.name} asked you"
              } else {
                "You asked {request.name}"
              }
            </span>
            <small><RelativeTime at={request.sent_at} is_past/></small>
          </div>
          <RequestBadge request={request}/>
          if request.is_incoming and request.status is :withdrawn | :closed {
            <DeclineButton class="small" request={request}/>
          } else if request.is_incoming and request.status is :declined {
            <TakeBackButton request={request}/>
          }
        </li>
      }
    </ul>
  </section>
}
