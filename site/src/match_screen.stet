// One match, with how their score comes about.
import avatar { Avatar }
import ../../src/answers
import ../../src/listing
import ../../src/matches { Match, Scores }
import ../../src/requests
import ./asking { Asking }
import ./comparison { SideBySide }
import ./layout { Shell }
import ./roommate { YourRoommate }
import ./scores { BothSides, ScoreRing }

view MatchScreen(id: Text) at "/matches/{id}" in Shell {
  live found = await Server.matches.one(id)
  live habits = await Server.matches.habits(id)
  live asked = await Server.answers.mine()
  live all_requests = await Server.requests.mine()
  live progress = await Server.listing.progress()

  <main class="flow">
    <p><a href="/matches">"← Your matches"</a></p>
    if @found is some(person) {
      <title>{person.name}</title>
      <Profile person={person}><Asking person={person} all={@all_requests}/></Profile>
      <SideBySide name={person.name} asked={@asked} habits={@habits}/>
    } else if @progress.standing is :paired(roommate) and roommate.id == id {
      <YourRoommate roommate={roommate}/>
    } else {
      <div class="empty">
        <h1>"This isn't one of your matches"</h1>
        <p>"One of you may have found a roommate, left the list or changed an answer."</p>
      </div>
    }
  </main>
}

view Profile(person: Match, children: view()) {
  <div class="card profile">
    <div class="stack">
      <div class="person"><Avatar name={person.name}/> <h1>{person.name}</h1></div>
      if not person.intro.is_blank() { <p>{person.intro}</p> }
      children()
    </div>
    <div class="verdict">
      <div>
        <BothSides scores={person.scores}/>
        <small class="muted">{explanation(person.scores)}</small>
      </div>
      <ScoreRing score={person.scores.pair} is_large/>
    </div>
  </div>
}

fn explanation(scores: Scores) -> Text {
  if scores.for_me < scores.for_them {
    return "You'd be the less satisfied, so your side sets the score."
  }

  if scores.for_them < scores.for_me {
    return "They'd be the less satisfied, so their side sets the score."
  }

  "You'd be equally satisfied."
}
