// Confirming the draft on an officer's screen, and telling them what came of it.
import widgets/dialog
import ../../share/once_id { new_once_id }
import ../../src/placement { DraftPair, Proposal }

pub data Report { made: Int, skipped: List<DraftPair> }

// Give this a new `key` with each draft. If it kept its id, lost replies to the last draft's
// confirmation would stop a press.
pub view ConfirmButton(pairs: List<DraftPair>, is_disabled: Bool, on.report: Report) {
  var draft_id = new_once_id()

  fn confirm(shown: List<DraftPair>) {
    question = "Make {shown.size.with_noun("pair", "pairs")}?"
    detail = "They'll come off the list and be mailed. A pair is skipped if it's no longer possible, or its score has dropped."
    if not await dialog.confirm(question, detail: detail, accept: "Place them") { return }
    outcome = await Server.placement.confirm(shown.map(proposal), _draft_id: @draft_id)
    skipped = Set.of(outcome.skipped)
    report = Report { made: outcome.made, skipped: shown.filter(it => skipped.has(proposal(it))) }
    await on.report(report)
  }

  <button class="primary" disabled={is_disabled} on.click={await confirm(pairs)}>
    "Confirm the draft"
  </button>
}

fn proposal(pair: DraftPair) -> Proposal {
  Proposal { first_id: pair.first.id, second_id: pair.second.id, score: pair.score }
}

pub view ReportAlert(report: Report) {
  <div class="alert {if report.skipped.is_empty() { "success" } else { "warning" }}" role="status">
    <div>
      <p>
        "{report.made.with_noun("pair was", "pairs were")} made."
        if not report.skipped.is_empty() { " These were skipped:" }
      </p>
      if not report.skipped.is_empty() {
        <ul>
          for DraftPair { first, second, .. } in report.skipped key first.id {
            <li>"{first.name} ({first.email}) and {second.name} ({second.email})"</li>
          }
        </ul>
      }
    </div>
  </div>
}
