import test_tabs { css }
import server/scenarios
import ./listing
import ./main { play }
import ./people
import ./questions
import ./helpers/accounts { invited, joined, signed_in }
import ./helpers/dorm { Dorm, open_dorm }
import ./helpers/requesting { pair_up }
import ./helpers/residents { agree_at, give_answer }

with scenarios

test "a new officer is pointed to the questions" with test_tabs {
  play(() => {
    tab = signed_in("admin").open_tab("/")
    expect tab.texts(css(".stats dd")) == ["0", "0", "0", "0", "0"]
    tab.click("Write the questions")
    expect tab.is_visible("No questions yet")
  })
}

test "an officer sees each student's stage, and who is left with no matches" with test_tabs {
  play(() => {
    Dorm { officer, music, bo, cy, di, .. } = open_dorm()
    give_answer(joined("flo"), music, 0, [0], :a_lot)
    officer.send(Server.people.set_disabled(invited("gus").1, true))
    pair_up(bo, di)

    tab = officer.open_tab("/")
    expect tab.texts(css("td:first-child")) == ["ann", "bo", "cy", "di", "ed", "flo"]
    expect tab.texts(css("td .badge"))
      == ["Looking", "Paired", "Looking", "Paired", "No matches", "Answering"]
    expect tab.texts(css(".stats dd")) == ["1", "0", "2", "1", "2"]
    expect tab.texts(css("td:last-child"))[4..] == ["3 of 3", "1 of 3"]

    cy.client.send(Server.listing.leave())
    officer.send(Server.questions.set_retired(music.id, true))
    tab.reload()
    expect tab.texts(css(".stats dd")) == ["1", "1", "0", "2", "2"]
    expect tab.texts(css("td:last-child"))[4..] == ["2 of 2", "0 of 2"]
  })
}

test "an officer sees who on the list has agreed to be placed" with test_tabs {
  play(() => {
    Dorm { officer, bo, di, ed, .. } = open_dorm()
    agree_at(bo, 0)
    for student in [di, copy ed] { agree_at(student, 70) }
    ed.client.send(Server.listing.leave())
    expect officer.open_tab("/").texts(css("td:nth-child(4)")) == ["No", "Yes", "No", "Yes", ""]
  })
}
