// Pressing a button again, after the page never heard what became of the last press.
import test_tabs { BrowserTab }
import server/scenarios { wait }
import ./dorm { Dorm }
import ./keeping_apart { kept_apart }
import ./listing { lowest_score_of }
import ./main { play }
import ./placement { agreed_dorm, drafted, open_draft, shown_pairs }

with scenarios, test_tabs

// What's pressed is saved, but the page gives up before it hears so.
fn with_replies_lost(tab: BrowserTab, press: fn()) {
  tab.set_network(:lost_reply(1000))
  press()
  wait(1m)
  tab.set_network(:ok)
  wait(20s)
}

fn click_each(tab: BrowserTab, labels: [Str]) {
  for label in labels { tab.click(label) }
}

fn agree(tab: BrowserTab, opener: Str, lowest: Int) {
  tab.click(opener)
  tab.type("Lowest score you'd take (0 to 100)", "{lowest}")
  tab.click("Agree")
}

test "a student who has agreed again takes that back with one press" {
  play(() => {
    Dorm { officer, ann, .. } = agreed_dorm()
    tab = ann.client.open_tab("/matches")
    with_replies_lost(tab, () => tab.click("Take back agreement"))
    agree(tab, "Agree to be placed", 50)
    tab.click("Take back agreement")
    expect lowest_score_of(ann) is none and drafted(officer) == "cy di 57, bo ed 100 |  | ann"
  })
}

test "a student who has joined again leaves with one press" {
  play(() => {
    ann = agreed_dorm().ann.client
    tab = ann.open_tab("/matches")
    with_replies_lost(tab, () => click_each(tab, ["Leave the list", "Leave"]))
    click_each(tab, ["Join the list", "Leave the list", "Leave"])
    expect ann.send(Server.listing.progress()).standing is :off_the_list
  })
}

test "an officer who has undone keeping two apart does it again with one press" {
  play(() => {
    officer = agreed_dorm().officer
    tab = open_draft(officer)
    with_replies_lost(tab, () => tab.click("Keep apart ann and cy"))
    click_each(tab, ["Undo keeping ann and cy apart", "Keep apart ann and cy"])
    expect kept_apart(officer) == ["ann cy"] and shown_pairs(tab) == "bo ed 100% cy di 57%"
  })
}
