// A student's first screen, which depends on how far they've got.
import ../../src/listing
import ./getting_started { GettingStarted }
import ./layout { Shell }
import ./own_listing { ListingButtons }
import ./parts { Heading }

view MatchesScreen() at "/matches" in Shell {
  live progress = await Server.listing.progress()

  <main class="flow">
    match @progress.standing {
      :off_the_list => <GettingStarted progress={@progress}/>
      :listed(intro) => {
        <Heading
          title="Your matches"
          detail="Each score is that of whoever would be less satisfied, so it's the same on their screen."
        >
          <ListingButtons intro={intro}/>
        </Heading>
        if @progress.next_question is some(id) { <NewQuestionAlert id={id}/> }
      }
    }
  </main>
}

view NewQuestionAlert(id: Str) {
  <div class="alert warning">
    <p>
      "The housing office has asked something new. Until you answer, it lowers your scores, and hides anyone for whom it's a deal breaker. "
      <a href="/answers/{id}">"Answer it now"</a>
    </p>
  </div>
}
