// What keeping two apart, or undoing that, does to the draft on an officer's screen.
import test_tabs { BrowserTab, css, role }
import server/scenarios { becomes_true, checkpoint, wait }
import ./keeping_apart
import ./main { play }
import ./pairs
import ./helpers/accounts { signed_in }
import ./helpers/dorm { Dorm, agreed_dorm }
import ./helpers/inbox { mailed_to }
import ./helpers/office { ask_bedtime, confirm_on_screen, kept_apart, open_draft, shown_pairs }
import ./helpers/requesting { pair_up }
import ./helpers/residents { agree_at, early_bird, give_answer, roommate_of, stop_agreeing }

with scenarios, test_tabs

// The pairs, those who are left out, and those who haven't agreed.
fn shown(tab: BrowserTab) -> Text {
  [
    shown_pairs(tab),
    tab.texts(css(".left-out td:first-child")).join(" "),
    tab.texts(css(".not-agreed td:first-child")).join(" "),
  ].join(" | ")
}

test "keeping a pair apart takes out its row, and the rest is what's confirmed" {
  play(() => {
    Dorm { officer, ann, bo, cy, di, ed, .. } = agreed_dorm()
    stop_agreeing(ed)
    (tab, since) = (open_draft(officer), checkpoint())
    expect shown(tab) == "ann cy 66% bo di 60% |  | ed"
    tab.click("Keep apart ann and cy")
    expect shown(tab) == "bo di 60% | ann cy | ed"
    expect tab.texts(css("main h2"))
      == ["Drafted pairs (1)", "Agreed but left out (2)", "Not agreed (1)", "Kept apart"]

    expect confirm_on_screen(tab) == ["1 pair was made."]
    wait(1m)
    expect [ann, bo, cy, di, ed].map(roommate_of) == ["", "di", "", "bo", ""]
    for name in ["bo", "di"] { expect mailed_to(name, since) == [:placed] }
    expect since.outgoing_calls("MAIL").size == 2
  })
}

test "Make a draft starts afresh, and undoing leaves its pairs where they are" {
  play(() => {
    Dorm { officer, ed, .. } = agreed_dorm()
    stop_agreeing(ed)
    tab = open_draft(officer)
    tab.click("Keep apart ann and cy")
    tab.click("Make a draft")
    expect shown(tab) == "ann bo 40% cy di 57% |  | ed"

    tab.click("Undo keeping ann and cy apart")
    expect tab.is_visible("Nobody is being kept apart.")
    expect shown(tab) == "ann bo 40% cy di 57% |  | ed"
    tab.click("Make a draft")
    expect shown(tab) == "ann cy 66% bo di 60% |  | ed"
  })
}

test "a pair stays, though a fresh draft would break it up" {
  play(() => {
    Dorm { officer, cy, .. } = agreed_dorm()
    stop_agreeing(cy)
    tab = open_draft(officer)
    expect shown(tab) == "ann bo 40% di ed 71% |  | cy"
    tab.click("Keep apart ann and bo")
    expect shown(tab) == "di ed 71% | ann bo | cy"
  })
}

test "a pair keeps the score that was shown, and is skipped if that has dropped" {
  play(() => {
    Dorm { officer, ann, bo, ed, music, .. } = agreed_dorm()
    stop_agreeing(ann)
    tab = open_draft(officer)
    expect shown(tab) == "cy di 57% bo ed 100% |  | ann"
    drops_first = each(false, true)
    if drops_first { give_answer(ed.client, music, 1, [0], :a_little) }
    tab.click("Keep apart cy and di")
    expect shown(tab) == "bo ed 100% | cy di | ann"

    if not drops_first { give_answer(ed.client, music, 1, [0], :a_little) }
    expect confirm_on_screen(tab)
      == ["0 pairs were made. These were skipped:", "bo (bo@example.com) and ed (ed@example.com)"]
    expect roommate_of(bo) == ""
  })
}

test "if keeping two apart is refused, the draft doesn't change" {
  play(() => {
    Dorm { officer, ann, cy, ed, .. } = agreed_dorm()
    stop_agreeing(ed)
    tab = open_draft(officer)
    pair_up(ann, cy)
    tab.click("Keep apart ann and cy")
    expect tab.screen().contains("They're already roommates.") and kept_apart(officer).is_empty()
    expect shown(tab) == "ann cy 66% bo di 60% |  | ed" and tab.is_enabled("Confirm the draft")
  })
}

// ## Nobody is left out with a possible partner

test "a student who is freed is paired at the end of the draft, with one who was left out" {
  play(() => {
    Dorm { officer, ann, bo, cy, di, ed, .. } = agreed_dorm()
    tab = open_draft(officer)
    expect shown(tab) == "ann cy 66% bo ed 100% | di | "
    tab.click("Keep apart ann and cy")
    expect shown(tab) == "bo ed 100% cy di 57% | ann | "
    expect tab.is_visible("cy and di were added to the end of the draft.")
    expect confirm_on_screen(tab) == ["2 pairs were made."]
    expect [ann, bo, cy, di, ed].map(roommate_of) == ["", "ed", "di", "cy", "bo"]
  })
}

test "when several pairs are added at once, the message counts them" {
  play(() => {
    bedtime = ask_bedtime()
    for name in ["fay", "gus", "hal", "ivy"] { agree_at(early_bird(name, bedtime), 0) }
    tab = open_draft(signed_in("admin"))
    expect shown(tab) == "fay gus 100% hal ivy 100% |  | "
    tab.click("Keep apart fay and gus")
    tab.click("Keep apart hal and ivy")
    expect shown(tab) == "fay hal 100% gus ivy 100% |  | "
    expect tab.is_visible("2 pairs were added to the end of the draft.")
  })
}

test "undoing pairs the two again, at the end, if both are still left out" {
  play(() => {
    Dorm { officer, ed, .. } = agreed_dorm()
    stop_agreeing(ed)
    tab = open_draft(officer)
    tab.click("Keep apart ann and cy")
    tab.click("Undo keeping ann and cy apart")
    expect shown(tab) == "bo di 60% ann cy 66% |  | ed"
  })
}

test "those with no pair are listed as they are now, and nobody is shown twice" {
  play(() => {
    Dorm { officer, bo, cy, ed, .. } = agreed_dorm()
    stop_agreeing(ed)
    tab = open_draft(officer)
    for student in [bo, cy] { stop_agreeing(student) }
    agree_at(ed, 0)
    tab.click("Keep apart ann and cy")
    expect shown(tab) == "bo di 60% | ann ed | cy"
  })
}

test "undoing doesn't make a draft when there's none" {
  play(() => {
    Dorm { officer, ann, cy, .. } = agreed_dorm()
    officer.send(Server.keeping_apart.add(ann.id, cy.id))
    tab = officer.open_tab("/placement")
    tab.click("Undo keeping ann and cy apart")
    expect tab.is_visible("A draft changes nothing until you confirm it.")
  })
}

// ## A long draft

// Everyone matches at 100%, so the draft pairs s01 with s02, and so on.
fn open_long_draft(students: Int) -> BrowserTab {
  bedtime = ask_bedtime()
  for number in 1..=students { agree_at(early_bird("s{number.zero_pad(2)}", bedtime), 0) }

  open_draft(signed_in("admin"))
}

fn first_column(tab: BrowserTab) -> Text {
  tab.texts(css(".drafted td:first-child .name")).join(" ")
}

test "the officer stays on their page" {
  set_time_limit(2m)
  play(() => {
    tab = open_long_draft(60)
    tab.click("Next page")
    tab.click("Keep apart s51 and s52")
    expect first_column(tab) == "s53 s55 s57 s59" and tab.is_visible("Drafted pairs (29)")
    expect tab.texts(css(".left-out td:first-child")) == ["s51", "s52"]
    expect confirm_on_screen(tab) == ["29 pairs were made."]
  })
}

test "the officer goes to the last page if theirs is gone, and stays there if it comes back" {
  set_time_limit(2m)
  play(() => {
    tab = open_long_draft(52)
    first_page = first_column(tab)
    tab.click("Next page")
    tab.click("Keep apart s51 and s52")
    expect first_column(tab) == first_page
    tab.click("Undo keeping s51 and s52 apart")
    expect first_column(tab) == first_page and tab.is_visible("Drafted pairs (26)")
  })
}

test "the search and the sorting stay, and don't limit what's confirmed" {
  play(() => {
    tab = open_long_draft(12)
    tab.type(css(".drafted input[type=search]"), "s0")
    for _ in 0..2 { tab.click(css(".drafted th button", text: "Student")) }
    expect first_column(tab) == "s09 s07 s05 s03 s01"
    tab.click("Keep apart s05 and s06")
    expect first_column(tab) == "s09 s07 s03 s01"
    expect tab.value(css(".drafted input[type=search]")) == "s0"
    expect confirm_on_screen(tab) == ["5 pairs were made."]
  })
}

// ## Slow and lost calls

fn wait_until_ready(tab: BrowserTab) {
  expect becomes_true(45s, () => not tab.is_visible("Drafting…"))
}

test "two pairs that are kept apart in quick succession both go" {
  play(() => {
    tab = open_long_draft(6)
    slow_call = each("keeping_apart/add", "draft_the_rest")
    tab.set_network(each(:late_request(2s), :late_reply(2s), :lost_reply(1)), only: slow_call)
    tab.click("Keep apart s01 and s02")
    tab.click("Keep apart s05 and s06")
    wait(15s)
    expect shown(tab) == "s03 s04 100% s01 s05 100% s02 s06 100% |  | "
  })
}

test "the draft can't be confirmed while keeping apart or undoing is on its way" {
  play(() => {
    Dorm { officer, ed, .. } = agreed_dorm()
    stop_agreeing(ed)
    tab = open_draft(officer)
    slow_call = each("keeping_apart/", "draft_the_rest")
    for (button, outcome) in [
      ("Keep apart ann and cy", "bo di 60%"),
      ("Undo keeping ann and cy apart", "bo di 60% ann cy 66%"),
    ] {
      tab.set_network(:late_reply(2s), only: slow_call)
      tab.click(button)
      expect tab.is_disabled("Confirm the draft")
      expect becomes_true(15s, () => tab.is_enabled("Confirm the draft"))
      expect shown_pairs(tab) == outcome
    }
  })
}

test "a fresh draft that's on its way doesn't bring back two who are kept apart meanwhile" {
  play(() => {
    tab = open_draft(agreed_dorm().officer)
    tab.set_network(:late_reply(2s), only: "placement/draft")
    tab.click("Make a draft")
    tab.click("Keep apart bo and ed")
    wait_until_ready(tab)
    expect shown(tab) == "ed di 71% ann cy 66% | bo | "
  })
}

test "keeping two apart as the draft is confirmed doesn't bring the draft back" {
  play(() => {
    Dorm { officer, ann, bo, ed, .. } = agreed_dorm()
    tab = open_draft(officer)
    stop_agreeing(ed)
    tab.set_network(:late_request(2s))
    _ = confirm_on_screen(tab)
    tab.click("Keep apart bo and ed")
    wait(15s)
    expect tab.has_text(css("main .alert"), "1 pair was made.") and shown(tab) == " |  | "
    expect [ann, bo].map(roommate_of) == ["cy", ""]
  })
}

test "if the rest can't be drafted, the draft stays, and the two still aren't placed" {
  play(() => {
    Dorm { officer, ann, bo, .. } = agreed_dorm()
    tab = open_draft(officer)
    tab.set_network(:lost_request(1000), only: "draft_the_rest")
    tab.click("Keep apart ann and cy")
    wait_until_ready(tab)
    expect shown(tab) == "ann cy 66% bo ed 100% | di | " and tab.count(role(:alert)) == 1
    tab.set_network(:ok)
    expect confirm_on_screen(tab)[0] == "1 pair was made. These were skipped:"
    expect [ann, bo].map(roommate_of) == ["", "ed"]
  })
}

// ## Any run of clicks

const dorm_matches: List<(Text, Text)> = [
  ("ann", "bo"), ("ann", "cy"), ("bo", "cy"), ("bo", "di"), ("bo", "ed"), ("cy", "di"),
  ("di", "ed"),
]

type Row = Int where 0 <= it <= 5
type Click = keep_apart(Row) | undo(Row)

fn names_in(tab: BrowserTab, table: Str) -> List<(Text, Text)> {
  tab.texts(css("{table} .name")).chunks(2).map(it => (copy it[0], copy it[1]))
}

test "no run of clicks breaks up another pair, or leaves out two who are possible partners" (
  clicks: [Click; 8],
) {
  set_time_limit(2m)
  play(() => {
    officer = agreed_dorm().officer
    tab = open_draft(officer)
    for click in clicks {
      var staying = names_in(tab, ".drafted")
      apart = names_in(tab, ".kept-apart")
      match click {
        :keep_apart(row) if not staying.is_empty() => {
          (one, other) = staying.remove(row % staying.size)
          tab.click("Keep apart {one} and {other}")
        }
        :undo(row) if not apart.is_empty() => {
          (one, other) = apart[row % apart.size]
          tab.click("Undo keeping {one} and {other} apart")
        }
        else => continue
      }

      wait(1s)
      (pairs, left_out) = (names_in(tab, ".drafted"), tab.texts(css(".left-out td:first-child")))
      possible = dorm_matches.filter(it => not names_in(tab, ".kept-apart").has(it))
      expect pairs[..staying.size] == staying
      expect pairs.all(it => possible.has(it) or possible.has((it.1, it.0)))
      expect not possible.any(it => left_out.has(it.0) and left_out.has(it.1))
      expect (pairs.flat_map(it => [it.0, it.1]) + left_out).sorted().join(" ") == "ann bo cy di ed"
    }

    on_screen = names_in(tab, ".drafted")
    if not on_screen.is_empty() { _ = confirm_on_screen(tab) }
    expect officer.send(Server.pairs.list()).map(it => (it.first.name, it.second.name)).sorted()
      == on_screen.map(it => if it.0 < it.1 { copy it } else { (it.1, it.0) }).sorted()
  })
}
