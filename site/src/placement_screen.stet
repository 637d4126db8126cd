// Where the office places the students who have agreed to that.
import widgets/dialog
import widgets/toasts
import ../../src/keeping_apart
import ../../src/placement { Draft, DraftPair, Proposal }
import ./draft_tables { DraftPairs, StudentGroup }
import ./kept_apart { KeptApartTable }
import ./layout { Shell }
import ./parts { Heading }
import ./revising { revise }

type Change = afresh | kept_apart(DraftPair) | undone

data Report { made: Int, skipped: List<DraftPair> }

view PlacementScreen() at "/placement" in Shell {
  live kept_apart = await Server.keeping_apart.list()

  // This isn't live, since it's slow to work out and mustn't change while it's being read.
  var draft: Draft? = none
  var draft_id = 0
  var report: Report? = none

  // The draft is about to change, so it can't be confirmed.
  live is_busy =
    update.running or keep_apart.running or not Server.keeping_apart.undo.pending.is_empty()

  action update(change: Change) {
    queue if running  // so that each change starts from the draft that the one before it left

    match change {
      :afresh => {
        @draft = await Server.placement.draft()
        @report = none
      }
      :kept_apart(pair) => await show_revised(pair)
      :undone => await show_revised(none)
    }

    @draft_id = Random.below(1 << 50)
  }

  fn show_revised(parted: DraftPair?) {
    shown = @draft else return
    revision = await revise(shown.pairs, parted)
    if @draft is none { return }  // It was confirmed meanwhile.
    @draft = revision.draft
    if not revision.added.is_empty() { toasts.show(news_of(revision.added)) }
  }

  action keep_apart(pair: DraftPair) {
    queue if running  // so that every press counts (lost_replies.stet)

    await Server.keeping_apart.add(pair.first.id, pair.second.id)
    update(:kept_apart(pair))
  }

  fn confirm(pairs: List<DraftPair>) {
    question = "Make {pairs.size.with_noun("pair", "pairs")}?"
    detail = "They'll come off the list and be mailed. A pair is skipped if it's no longer possible, or its score has dropped."
    if not await dialog.confirm(question, detail: detail, accept: "Place them") { return }
    outcome = await Server.placement.confirm(pairs.map(proposal), _draft_id: @draft_id)
    skipped = Set.of(outcome.skipped)
    @report = Report { made: outcome.made, skipped: pairs.filter(it => skipped.has(proposal(it))) }
    @draft = none
  }

  <main class="flow">
    <Heading title="Placement" detail="Pair the students on the list who have agreed to be placed.">
      <div class="row">
        <button class.primary={@draft is none} disabled={@is_busy} on.click={update(:afresh)}>
          if @is_busy { "Drafting…" } else { "Make a draft" }
        </button>
        if @draft is some(draft) and not draft.pairs.is_empty() {
          // Each draft has its own button, or lost replies to the last one's would stop a press.
          <button
            key={@draft_id}
            class="primary"
            disabled={@is_busy}
            on.click={await confirm(draft.pairs)}
          >
            "Confirm the draft"
          </button>
        }
      </div>
    </Heading>
    if @report is some(report) { <ReportAlert report={report}/> }
    if @draft is some(draft) {
      <DraftPairs pairs={draft.pairs} on.keep_apart={keep_apart(value)}/>
      <StudentGroup class="left-out" title="Agreed but left out" students={draft.left_out}/>
      <StudentGroup class="not-agreed" title="Not agreed" students={draft.not_agreed}/>
    } else {
      <div class="empty">
        <p>"A draft changes nothing until you confirm it."</p>
      </div>
    }
    <KeptApartTable rows={@kept_apart} on.undo={update(:undone)}/>
  </main>
}

fn proposal(pair: DraftPair) -> Proposal {
  Proposal { first_id: pair.first.id, second_id: pair.second.id, score: pair.score }
}

// The officer may have sorted the draft, or be on another page, and would miss these.
fn news_of(added: [DraftPair]) -> Text {
  pairs = match added {
    [only] => "{only.first.name} and {only.second.name}"
    else => "{added.size.with_commas()} pairs"
  }

  "{pairs} were added to the end of the draft."
}

view ReportAlert(report: Report) {
  <div class="alert {if report.skipped.is_empty() { "success" } else { "warning" }}" role="status">
    <div>
      <p>
        "{report.made.with_noun("pair was", "pairs were")} made."
        if not report.skipped.is_empty() { " These were skipped:" }
      </p>
      if not report.skipped.is_empty() {
        <ul>
          for DraftPair { first, second, .. } in report.skipped key first.id {
            <li>"{first.name} ({first.email}) and {second.name} ({second.email})"</li>
          }
        </ul>
      }
    </div>
  </div>
}
