// What an officer does, and is shown.
import calls { Seen }
import test_tabs { BrowserTab, css }
import server/scenarios { TestClient }
import ../../share/question { ChoiceLabel, Question, Topic }
import ../keeping_apart
import ../pairs
import ../placement { Draft, Outcome, Proposal }
import ../questions
import ../suggested_questions
import ./accounts { signed_in }

// Adds a question whose choices have the ids 0, 1 and so on.
pub fn ask(officer: TestClient, topic: Topic, prompt: Str, labels: List<ChoiceLabel>) -> Question {
  wording = suggested_questions.wording(topic, prompt, labels)
  Question { id: officer.send(Server.questions.add(wording)), wording }
}

pub fn ask_bedtime() -> Question {
  ask(signed_in("admin"), :sleep, "Bedtime?", ["Early", "Midnight", "Late"])
}

// ## Drafts

// The pairs, those who are left out, and those who haven't agreed.
pub fn drafted(officer: TestClient) -> Text { summary(officer.send(Server.placement.draft())) }

pub fn summary(draft: Draft) -> Text {
  Draft { pairs, left_out, not_agreed } = draft
  [
    pairs.map(it => "{it.first.name} {it.second.name} {it.score}").join(", "),
    left_out.map(it => it.name).join(" "),
    not_agreed.map(it => it.name).join(" "),
  ].join(" | ")
}

// The call that confirms the draft as it is now.
pub fn confirming_draft(officer: TestClient) -> calls.ExportCall<Outcome> {
  pairs = officer.send(Server.placement.draft()).pairs
  Server.placement.confirm(pairs.map(it => Proposal {
    first_id: it.first.id,
    second_id: it.second.id,
    score: it.score,
  }))
}

pub fn proposal(first_id: Str, second_id: Str) -> Proposal {
  Proposal { first_id, second_id, score: 0 }
}

pub fn open_draft(officer: TestClient) -> BrowserTab {
  tab = officer.open_tab("/")
  tab.click("Placement")
  tab.click("Make a draft")
  tab
}

pub fn shown_pairs(tab: BrowserTab) -> Text {
  tab.texts(css(".drafted :is(.name, strong)")).join(" ")
}

// Returns the lines of the report.
pub fn confirm_on_screen(tab: BrowserTab) -> List<Text> {
  tab.click("Confirm the draft")
  tab.click("Place them")
  tab.texts(css("main .alert :is(p, li)"))
}

// ## Pairs

pub fn download(officer: TestClient) -> List<Text> {
  officer.get("/pairs.csv").body.replace("\"", "").lines().map(line => Text(line))
}

pub fn ending_the_first(officer: TestClient) -> calls.ExportCall<()> {
  Server.pairs.end(Seen.of(officer.send(Server.pairs.list())[0]))
}

pub fn end_first_pairing(officer: TestClient) { officer.send(ending_the_first(officer)) }

pub fn kept_apart(officer: TestClient) -> List<Text> {
  officer.send(Server.keeping_apart.list()).map(it => "{it.first.name} {it.second.name}")
}

pub fn undoing_the_first(officer: TestClient) -> calls.ExportCall<()> {
  Server.keeping_apart.undo(Seen.of(officer.send(Server.keeping_apart.list())[0].separation))
}
