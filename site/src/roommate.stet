// What a student sees once they're paired.
import avatar { Avatar }
import locale
import ../../src/answers
import ../../src/listing { Roommate }
import ../../src/matches
import ../../src/pairing
import ./comparison { SideBySide }
import ./parts { Heading }
import ./scores { ScoreRing }

pub view YourRoommate(roommate: Roommate) {
  live email = Server.pairing.roommate_email()
  live is_disabled = Server.pairing.is_roommate_disabled()
  live loaded_habits = Server.matches.habits(roommate.id)
  live loaded_answers = Server.answers.mine()

  <Heading
    title="You have a roommate"
    detail="You're both off the list. If your plans change, ask the housing office."
  />
  if @is_disabled == true {
    <div class="alert warning">
      <p>"Your roommate's account has been disabled. Please contact the housing office."</p>
    </div>
  }
  <div class="card profile">
    <div class="stack">
      <div class="person">
        <Avatar name={roommate.name}/>
        <div>
          <h2>{roommate.name}</h2>
          if @email is some(address) { <a href="mailto:{address}">{address}</a> }
        </div>
      </div>
      <p class="muted">
        if roommate.is_placed {
          "The housing office placed you together"
        } else {
          "You were paired"
        }
        " on {locale.date_time(roommate.since)}, with this score. "
        "It's the score of whichever of you was less satisfied."
      </p>
    </div>
    <ScoreRing score={roommate.score} is_large/>
  </div>
  if @loaded_answers is some(asked) and @loaded_habits is some(habits) {
    <SideBySide name={roommate.name} asked={asked} habits={habits}/>
  }
}
