// Where the office places the students who have agreed to that. This file keeps the draft, while
// revising.stet works out its changes and confirming.stet confirms it.
import ../../src/keeping_apart
import ../../src/placement { Draft, DraftPair }
import ./confirming { ConfirmButton, Report, ReportAlert }
import ./draft_tables { DraftPairs, StudentGroup }
import ./kept_apart { KeptApartTable }
import ./layout { Shell }
import ./parts { Heading }
import ./revising { announce, revise }

type Change = afresh | kept_apart(DraftPair) | undone

view PlacementScreen() at "/placement" in Shell {
  live kept_apart = await Server.keeping_apart.list()

  // This isn't live, since it's slow to work out and mustn't change while it's being read.
  var draft: Draft? = none
  var drafts_shown = 0
  var report: Report? = none

  // The draft is about to change, so it can't be confirmed.
  live is_busy =
    update.running or keep_apart.running or not Server.keeping_apart.undo.pending.is_empty()

  action update(change: Change) {
    queue if running  // so that each change starts from the draft that the one before it left

    match change {
      :afresh => {
        @draft = await Server.placement.draft()
        @report = none
      }
      :kept_apart(pair) => await show_revised(pair)
      :undone => await show_revised(none)
    }

    @drafts_shown += 1
  }

  fn show_revised(parted: DraftPair?) {
    shown = @draft else return
    revision = await revise(shown.pairs, parted)
    if @draft is none { return }  // It was confirmed meanwhile.
    @draft = revision.draft
    announce(revision.added)
  }

  action keep_apart(pair: DraftPair) {
    queue if running  // so that every press counts (lost_replies.stet)

    await Server.keeping_apart.add(pair.first.id, pair.second.id)
    update(:kept_apart(pair))
  }

  <main class="flow">
    <Heading title="Placement" detail="Pair the students on the list who have agreed to be placed.">
      <div class="row">
        <button class.primary={@draft is none} disabled={@is_busy} on.click={update(:afresh)}>
          if @is_busy { "Drafting…" } else { "Make a draft" }
        </button>
        if @draft is some(draft) and not draft.pairs.is_empty() {
          <ConfirmButton
            key={@drafts_shown}
            pairs={draft.pairs}
            is_disabled={@is_busy}
            on.report={
              @report = value
              @draft = none
            }
          />
        }
      </div>
    </Heading>
    if @report is some(report) { <ReportAlert report={report}/> }
    if @draft is some(draft) {
      <DraftPairs pairs={draft.pairs} on.keep_apart={keep_apart(value)}/>
      <StudentGroup class="left-out" title="Agreed but left out" students={draft.left_out}/>
      <StudentGroup class="not-agreed" title="Not agreed" students={draft.not_agreed}/>
    } else {
      <div class="empty">
        <p>"A draft changes nothing until you confirm it."</p>
      </div>
    }
    <KeptApartTable rows={@kept_apart} on.undo={update(:undone)}/>
  </main>
}
