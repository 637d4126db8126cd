// Making and confirming a draft on an officer's screen. revising.tests has keeping two apart there.
import test_tabs { css }
import server/scenarios { becomes_true, wait }
import ./main { play }
import ./helpers/dorm { Dorm, agreed_dorm, open_dorm }
import ./helpers/office { confirm_on_screen, open_draft, shown_pairs }
import ./helpers/residents { agree_at, give_answer, roommate_of, stop_agreeing }

with scenarios, test_tabs

test "the screen shows a draft's pairs in order, and then everyone else on the list" {
  play(() => {
    Dorm { officer, bo, cy, .. } = agreed_dorm()
    stop_agreeing(cy)
    agree_at(bo, 41)
    tab = open_draft(officer)
    expect shown_pairs(tab) == "bo ed 100%"
    expect tab.texts(css(".drafted td small")) == ["bo@example.com", "ed@example.com"]
    expect tab.texts(css(".left-out td")) == ["ann", "ann@example.com", "di", "di@example.com"]
    expect tab.texts(css(".not-agreed td")) == ["cy", "cy@example.com"]

    agree_at(bo, 40)
    tab.click("Make a draft")
    expect shown_pairs(tab) == "ann bo 40% di ed 71%" and tab.is_visible("Agreed but left out (0)")
  })
}

test "a draft with no pairs has nothing to confirm" {
  play(() => {
    tab = open_draft(open_dorm().officer)
    expect tab.is_visible("No two students can be placed together.")
    expect tab.is_visible("Not agreed (5)") and not tab.is_visible("Confirm the draft")
  })
}

test "a fresh draft goes by who is kept apart, and by undoing that" {
  play(() => {
    tab = open_draft(agreed_dorm().officer)
    tab.set_network(:late_request(2s))
    tab.click("Keep apart bo and ed")
    expect tab.is_disabled("Confirm the draft")
    tab.set_network(:ok)
    expect becomes_true(15s, () => tab.is_enabled("Confirm the draft"))
    tab.click("Make a draft")
    expect shown_pairs(tab) == "ed di 71% ann cy 66%"
    expect tab.texts(css(".left-out td:first-child")) == ["bo"]

    tab.click("Undo keeping bo and ed apart")
    tab.click("Make a draft")
    expect shown_pairs(tab) == "ann cy 66% bo ed 100%"
  })
}

test "the officer is told how many pairs were made, even if the reply is lost" {
  play(() => {
    Dorm { officer, ann, bo, .. } = agreed_dorm()
    tab = open_draft(officer)
    tab.click("Confirm the draft")
    tab.click("Cancel")
    expect roommate_of(ann) == ""
    tab.click("Confirm the draft")
    tab.set_network(each(:ok, :lost_reply(1)))
    tab.click("Place them")
    expect becomes_true(45s, () => tab.texts(css("main .alert")) == ["2 pairs were made."])
    expect [ann, bo].map(roommate_of) == ["cy", "ed"] and not tab.is_visible("Confirm the draft")
  })
}

test "the draft on the screen is the one that's confirmed, and its skipped pairs are named" {
  play(() => {
    Dorm { officer, ann, bo, ed, music, .. } = agreed_dorm()
    tab = open_draft(officer)
    give_answer(ed.client, music, 1, [0], :a_little)
    wait(1m)
    expect shown_pairs(tab) == "ann cy 66% bo ed 100%"
    expect confirm_on_screen(tab)
      == ["1 pair was made. These were skipped:", "bo (bo@example.com) and ed (ed@example.com)"]
    expect [ann, bo].map(roommate_of) == ["cy", ""]
  })
}
