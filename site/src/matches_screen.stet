// A student's first screen, which depends on how far they've got.
import ../../src/listing
import ../../src/matches
import ./agreeing { Agreement }
import ./getting_started { GettingStarted }
import ./layout { Shell }
import ./match_list { Matches, page_size }
import ./own_listing { ListingButtons }
import ./parts { Heading }
import ./roommate { YourRoommate }

view MatchesScreen(edit search: Text = "", edit limit: Size = page_size) at "/matches" in Shell {
  live progress = await Server.listing.progress()
  live list = await Server.matches.list(@search, @limit)

  <main class="flow">
    match @progress.standing {
      :off_the_list => <GettingStarted progress={@progress}/>
      :paired(roommate) => <YourRoommate roommate={roommate} key={roommate.id}/>
      :listed(intro) => {
        <Heading
          title="Your matches"
          detail="Each score is that of whoever would be less satisfied, so it's the same on their screen."
        >
          <ListingButtons intro={intro}/>
        </Heading>
        if @progress.next_question is some(id) { <NewQuestionAlert id={id}/> }
        <Agreement lowest_score={@progress.lowest_score}/>
        <Matches list={@list} search={edit @search} limit={edit @limit}/>
      }
    }
  </main>
}

view NewQuestionAlert(id: Str) {
  <div class="alert warning">
    <p>
      "The housing office has asked something new. Until you answer, it lowers your scores, and hides anyone for whom it's a deal breaker. "
      <a href="/answers/{id}">"Answer it now"</a>
    </p>
  </div>
}
