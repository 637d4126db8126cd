// What a student who isn't on the list has to do to get on it.
import icons { Icon }
import ../../src/listing { Intro, LowestScore, Progress }
import ./agreeing { AgreementFields }
import ./parts { Heading }
import ./scores { ScoreExamples }

pub view GettingStarted(progress: Progress) {
  <Heading
    title="Find your roommate"
    detail="Other students can't see you until you join the list."
  />
  <div class="start">
    <Steps progress={progress}/>
    <aside class="stack">
      <h2>"How scores work"</h2>
      <p class="muted">
        "Someone earns your points for each question where you could live with their answer, and you earn theirs. The lower share is your score together."
      </p>
      <ScoreExamples/>
    </aside>
  </div>
}

view Steps(progress: Progress) {
  live is_ready = progress.asked > 0 and progress.next_question is none

  <ol>
    <Step number={1} title="Say how you live" is_done={@is_ready}>
      <QuestionProgress progress={progress}/>
    </Step>
    <Step number={2} title="Get on the list">
      <p class="muted">
        "Your matches will see your name, your introduction, your own answers and how well they suit you."
      </p>
      if @is_ready { <JoinForm/> }
    </Step>
    <Step number={3} title="Ask, or be asked">
      <p class="muted">
        "Send requests to the people who suit you. As soon as one is accepted, you're roommates, and you both come off the list."
      </p>
    </Step>
  </ol>
}

view Step(number: Int, title: Str, is_done: Bool = false, children: view()) {
  <li class="card">
    <span class="step-number" class.done={is_done}>
      if is_done { <Icon name={icons.check}/> } else { "{number}" }
    </span>
    <div class="stack"><h2>{title}</h2> children()</div>
  </li>
}

view QuestionProgress(progress: Progress) {
  if progress.asked == 0 {
    <p class="muted">"The housing office hasn't written any questions yet."</p>
  } else {
    <p class="muted">"{progress.answered} of {progress.asked} answered"</p>
    <progress aria-label="Answered" max={progress.asked} value={progress.answered}></progress>
  }
  if progress.next_question is some(id) {
    <p>
      <a class="button primary" href="/answers/{id}">
        if progress.answered == 0 { "Start the questions" } else { "Carry on" }
      </a>
    </p>
  }
}

view JoinForm() {
  action join(intro: Intro, lowest_score: LowestScore? = none) {
    queue if running  // so that every press counts (lost_replies.stet)

    await Server.listing.join(intro, lowest_score: lowest_score)
  }

  <form on.submit={join(form)}>
    <label>
      "Introduce yourself (optional)"
      <textarea
        name="intro"
        rows="3"
        placeholder="What you study, and what you do for fun"
      ></textarea>
    </label>
    <AgreementFields/>
    <button class="primary">"Join the list"</button>
  </form>
}
