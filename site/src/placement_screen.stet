// Where the office places the students who have agreed to that.
import widgets/dialog
import ../../src/keeping_apart
import ../../src/placement { Draft, DraftPair, Proposal }
import ./draft_tables { DraftPairs, StudentGroup }
import ./kept_apart { KeptApartTable }
import ./layout { Shell }
import ./parts { Heading }

data Report { made: Int, skipped: List<DraftPair> }

view PlacementScreen() at "/placement" in Shell {
  live kept_apart = await Server.keeping_apart.list()

  // This isn't live, since it's slow to work out and mustn't change while it's being read.
  var draft: Draft? = none
  var report: Report? = none

  live is_busy = redraw.running or keep_apart.running

  action redraw() {
    restart if running

    @draft = await Server.placement.draft()
    @report = none
  }

  action keep_apart(pair: DraftPair) {
    overlap if running

    await Server.keeping_apart.add(pair.first.id, pair.second.id)
    redraw()
  }

  fn confirm(pairs: List<DraftPair>) {
    question = "Make {pairs.size.with_noun("pair", "pairs")}?"
    detail = "They'll come off the list and be mailed. A pair is skipped if it's no longer possible, or its score has dropped."
    if not await dialog.confirm(question, detail: detail, accept: "Place them") { return }
    outcome = await Server.placement.confirm(pairs.map(proposal))
    skipped = Set.of(outcome.skipped)
    @report = Report { made: outcome.made, skipped: pairs.filter(it => skipped.has(proposal(it))) }
    @draft = none
  }

  <main class="flow">
    <Heading title="Placement" detail="Pair the students on the list who have agreed to be placed.">
      <div class="row">
        <button class.primary={@draft is none} disabled={@is_busy} on.click={redraw()}>
          if @is_busy { "Drafting…" } else { "Make a draft" }
        </button>
        if @draft is some(draft) and not draft.pairs.is_empty() {
          <button class="primary" disabled={@is_busy} on.click={await confirm(draft.pairs)}>
            "Confirm the draft"
          </button>
        }
      </div>
    </Heading>
    if @report is some(report) { <ReportAlert report={report}/> }
    if @draft is some(draft) {
      <DraftPairs pairs={draft.pairs} on.keep_apart={keep_apart(value)}/>
      <StudentGroup class="left-out" title="Agreed but left out" students={draft.left_out}/>
      <StudentGroup class="not-agreed" title="Not agreed" students={draft.not_agreed}/>
    } else {
      <div class="empty">
        <p>"A draft changes nothing until you confirm it."</p>
      </div>
    }
    <KeptApartTable
      rows={@kept_apart}
      on.undo={if @draft is not none or redraw.running { redraw() }}
    />
  </main>
}

fn proposal(pair: DraftPair) -> Proposal {
  Proposal { first_id: pair.first.id, second_id: pair.second.id, score: pair.score }
}

view ReportAlert(report: Report) {
  <div class="alert {if report.skipped.is_empty() { "success" } else { "warning" }}" role="status">
    <div>
      <p>
        "{report.made.with_noun("pair was", "pairs were")} made."
        if not report.skipped.is_empty() { " These were skipped:" }
      </p>
      if not report.skipped.is_empty() {
        <ul>
          for DraftPair { first, second, .. } in report.skipped key first.id {
            <li>"{first.name} ({first.email}) and {second.name} ({second.email})"</li>
          }
        </ul>
      }
    </div>
  </div>
}
