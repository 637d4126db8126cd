import test_tabs { css }
import server/scenarios { anonymous, becomes_true }
import ./listing
import ./main { play }
import ./people
import ./helpers/accounts { invited, signed_in }
import ./helpers/dorm { Dorm, open_dorm }
import ./helpers/office { ask_bedtime, download, ending_the_first }
import ./helpers/requesting { accepting, pair_up }
import ./helpers/residents { Resident, early_bird, give_answer, roommate_of }

with scenarios

test "an officer sees each pair once, and ends one" with test_tabs {
  play(() => {
    Dorm { officer, ann, bo, cy, ed, .. } = open_dorm()
    expect officer.open_tab("/pairs").is_visible("Nobody has been paired yet.")
    pair_up(cy, ann)
    pair_up(bo, ed)
    tab = officer.open_tab("/pairs")
    expect tab.texts(css("td:nth-child(1) .name")) == ["bo", "ann"]
    expect tab.texts(css("td:nth-child(2) .name")) == ["ed", "cy"]
    expect tab.texts(css("td strong")) == ["100%", "66%"]

    tab.click("End the pairing of ann and cy")
    tab.click("End it")
    expect tab.texts(css("td strong")) == ["100%"]
    expect [ann, bo, cy].map(roommate_of) == ["", "ed", ""]
    expect ann.client.send(Server.listing.progress()).standing is :off_the_list
    expect ann.client.open_tab("/requests").is_visible("Ended by the housing office")
  })
}

test "neither an old request nor an old screen affects what comes after a pairing has ended" {
  play(() => {
    Dorm { officer, ann, bo, cy, .. } = open_dorm()
    pair_up(ann, cy)
    ending = ending_the_first(officer)
    expect ann.client.send(ending) fails e and e.kind is :forbidden
    officer.send(ending)
    expect officer.send(ending) fails e and e.message == "That pairing has already been ended."

    for student in [ann, cy] { student.client.send(Server.listing.join("")) }
    expect cy.client.send(accepting(cy, ann)) fails e
      and e.message == "The housing office has ended that pairing."
    pair_up(ann, bo)
    expect officer.send(ending) fails e and e.code == "changed_elsewhere"
  })
}

test "only an officer can download the pairs" {
  play(() => {
    Dorm { officer, ann, cy, .. } = open_dorm()
    pair_up(ann, cy)
    expect download(officer)[1..] == ["ann,ann@example.com,cy,cy@example.com,66,,Students"]
    expect ann.client.get("/pairs.csv").status() == 403
    expect anonymous().get("/pairs.csv").status() == 401
  })
}

test "the download doesn't let a spreadsheet run a name as a formula" {
  play(() => {
    (officer, bedtime) = (signed_in("admin"), ask_bedtime())
    (client, id) = invited("zoe", shown_as: `=1+1, "Zoë"`)
    give_answer(client, bedtime, 0, [0], :a_lot)
    client.send(Server.listing.join(""))
    pair_up(Resident { client, id }, early_bird("bo", bedtime))
    expect officer.get("/pairs.csv").body.lines()[1].starts_with(`"'=1+1, ""Zoë""",`)
  })
}

const gone = "Your roommate's account has been disabled. Please contact the housing office."

test "the office and a roommate are told while a paired student is disabled" with test_tabs {
  play(() => {
    Dorm { officer, ann, bo, .. } = open_dorm()
    pair_up(ann, bo)
    (office, anns) = (officer.open_tab("/pairs"), ann.client.open_tab("/"))
    row = "ann,ann@example.com,bo,bo@example.com,40"

    officer.send(Server.people.set_disabled(bo.id, true))
    expect roommate_of(ann) == "bo"
    expect becomes_true(15s, () => anns.is_visible(gone) and office.is_visible("Disabled"))
    expect office.texts(css("td small")) == ["ann@example.com", "bo@example.com"]
    expect office.count(css("td .badge")) == 1 and office.count(css("td:nth-child(2) .badge")) == 1
    expect download(officer)[0].ends_with(",Score,Disabled,Made by")
    expect download(officer)[1..] == ["{row},bo@example.com,Students"]

    officer.send(Server.people.set_disabled(bo.id, false))
    expect becomes_true(15s, () => not anns.is_visible(gone) and not office.is_visible("Disabled"))
    expect download(officer)[1..] == ["{row},,Students"]
  })
}

test "each view of a pair marks just those who are disabled, and it can still be ended"
    with test_tabs {
  set_time_limit(5m)
  play(() => {
    Dorm { officer, ann, bo, cy, di, .. } = open_dorm()
    pair_up(ann, bo)
    pair_up(di, cy)
    (students, names) = ([ann, bo, cy, di], ["ann", "bo", "cy", "di"])
    is_disabled = [each(false, true), each(false, true), each(false, true), false]
    for at, student in students {
      officer.send(Server.people.set_disabled(student.id, is_disabled[at]))
    }

    office = officer.open_tab("/pairs")
    for (at, roommate) in [(0, 1), (1, 0), (2, 3), (3, 2)] {
      cells = office.texts(css("td")).filter(cell => cell.contains("{names[at]}@example.com"))
      expect cells.map(cell => cell.contains("Disabled")) == [is_disabled[at]]
      if is_disabled[at] { continue }
      for address in ["/matches", "/matches/{students[roommate].id}"] {
        expect students[at].client.open_tab(address).is_visible(gone) == is_disabled[roommate]
      }
    }

    for row, pair in [[0, 1], [2, 3]] {
      addresses = pair.filter(at => is_disabled[at]).map(at => "{names[at]}@example.com")
      expect download(officer)[row + 1].split(',').list()[5] == addresses.join(" ")
    }

    office.click("End the pairing of ann and bo")
    office.click("End it")
    expect office.texts(css("td strong")) == ["57%"]
  })
}
