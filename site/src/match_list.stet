// The people who are suggested to a student, best first.
import avatar { Avatar }
import ../../src/matches { Match, MatchList }
import ../../src/requests { Request }
import ./asking { standing_request }
import ./request_parts { RequestBadge }
import ./scores { BothSides, ScoreRing }

pub const page_size = 24

pub view Matches(list: MatchList, edit search: Text, edit limit: Size) {
  live loaded = Server.requests.mine()
  live all_requests = @loaded else []

  <div class="row">
    <input type="search" aria-label="Find by name" placeholder="Find by name" value={edit @search}/>
    <span class="muted end">
      {list.found.with_noun("match", "matches")}
      if list.ruled_out > 0 { " · {list.ruled_out} ruled out by a deal breaker" }
    </span>
  </div>
  if list.found == 0 { <NoMatches is_searching={not @search.is_blank()}/> }
  <ul class="cards">
    for person in list.best {
      <MatchCard person={person} request={standing_request(@all_requests, person.id)}/>
    }
  </ul>
  if list.found > list.best.size {
    <div><button on.click={@limit = list.best.size + page_size}>"Show more"</button></div>
  }
}

view NoMatches(is_searching: Bool) {
  <div class="empty">
    if is_searching {
      <h2>"None of your matches has that name"</h2>
    } else {
      <h2>"No matches yet"</h2>
      <p>
        "People appear here as they join the list, unless a deal breaker of yours or theirs rules them out."
      </p>
    }
  </div>
}

view MatchCard(person: Match, request: Request?) {
  <li class="card stack">
    <div class="person">
      <Avatar name={person.name}/>
      <div>
        <a class="card-link" href="/matches/{person.id}">{person.name}</a>
        if request is some(standing) { <RequestBadge request={standing}/> }
      </div>
      <ScoreRing score={person.scores.pair}/>
    </div>
    if not person.intro.is_blank() { <p class="muted">{person.intro}</p> }
    <div class="card-foot"><BothSides scores={person.scores}/></div>
  </li>
}
