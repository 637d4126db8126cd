import test_tabs { css }
import server/scenarios { becomes_true, kill, start }
import ./listing
import ./main { play }
import ./questions
import ./helpers/accounts { joined }
import ./helpers/dorm { Dorm, agreed_dorm, open_dorm }
import ./helpers/office { ask, ask_bedtime }
import ./helpers/residents { Resident, early_bird, give_answer, suggested_to }

with scenarios

test "each list goes by the lower score, and leaves out deal breakers both ways" {
  play(() => {
    Dorm { ann, bo, cy, di, ed, .. } = open_dorm()
    expect suggested_to(ann) == ["cy 66", "bo 40"]
    expect suggested_to(bo) == ["ed 100", "di 60", "ann 40", "cy 20"]
    expect suggested_to(cy) == ["ann 66", "di 57", "bo 20"]
    expect suggested_to(di) == ["ed 71", "bo 60", "cy 57"]
    expect suggested_to(ed) == ["bo 100", "di 71"]

    first = bo.client.send(Server.matches.list("", 1))
    expect first.best.map(it => it.name) == ["ed"] and first.found == 4
  })
}

// They join the list in the opposite order, and their names are in neither.
test "equal scores are listed in the order that the accounts were made, even across a restart" {
  play(() => {
    (bedtime, names) = (ask_bedtime(), ["mo", "zed", "al", "vi"])
    var students = List<Resident>()
    for name in names {
      students.push(early_bird(name, bedtime))
      kill()
      start([])
    }

    for student in reverse students {
      student.client.send(Server.listing.leave())
      student.client.send(Server.listing.join(""))
    }

    expect suggested_to(students[3]) == ["mo 100", "zed 100", "al 100"]
    expect suggested_to(students[0]) == ["zed 100", "al 100", "vi 100"]
    expect students[0].client.send(Server.matches.list("", 1)).best.map(it => it.name) == ["zed"]
  })
}

test "a search is made before the list is cut short" {
  play(() => {
    bo = open_dorm().bo.client
    expect bo.send(Server.matches.list(each(" CY ", "çÿ", "y"), 1)).best.map(it => it.name)
      == ["cy"]
    expect bo.send(Server.matches.list("", 0)) == MatchList { best: [], found: 4, ruled_out: 0 }
  })
}

test "someone who is off the list sees nobody, and nobody sees them" {
  play(() => {
    Dorm { officer, ann, cy, .. } = open_dorm()
    cy.client.send(Server.listing.leave())
    expect suggested_to(ann) == ["bo 40"] and suggested_to(cy).is_empty()
    expect joined("flo").send(Server.matches.list("", 9))
      == MatchList { best: [], found: 0, ruled_out: 0 }
    expect officer.send(Server.matches.list("", 9)) fails e and e.kind is :forbidden
  })
}

test "a new deal breaker hides everyone who hasn't answered it, until it's retired" with test_tabs {
  play(() => {
    Dorm { officer, ann, cy, .. } = open_dorm()
    dishes = ask(officer, :cleaning, "Dishes?", ["Now", "Later"])
    expect suggested_to(ann) == ["cy 66", "bo 40"]
    give_answer(ann.client, dishes, 0, [0], :deal_breaker)
    expect ann.client.open_tab("/").is_visible("No matches yet")
    expect suggested_to(cy) == ["di 57", "bo 20"]
    expect cy.client.open_tab("/").is_visible("Answer it now")

    give_answer(cy.client, dishes, 0, [0], :a_little)
    expect suggested_to(ann) == ["cy 78"]
    officer.send(Server.questions.set_retired(dishes.id, true))
    expect suggested_to(ann) == ["cy 66", "bo 40"]
  })
}

test "knowing someone's id doesn't show them to a student who isn't their match" with test_tabs {
  play(() => {
    Dorm { ann, cy, di, ed, .. } = open_dorm()
    cy.client.send(Server.listing.leave())
    for id in [copy ann.id, cy.id, di.id, ed.id, "nobody"] {
      expect ann.client.send(Server.matches.habits(id)).is_empty()
      expect ann.client.open_tab("/matches/{id}").is_visible("This isn't one of your matches")
    }
  })
}

// ## Through the page

test "the list shows each score, both sides of it, and how many are ruled out" with test_tabs {
  play(() => {
    tab = open_dorm().ann.client.open_tab("/")
    expect tab.texts(css(".card-link")) == ["cy", "bo"]
    expect tab.texts(css(".score")) == ["66%", "40%"]
    expect tab.texts(css(".sides b")) == ["66%", "85%", "100%", "40%"]
    expect tab.is_visible("2 matches · 2 ruled out by a deal breaker")

    tab.type("Find by name", "BO")
    expect becomes_true(5s, () => tab.texts(css(".card-link")) == ["bo"])
    expect tab.is_visible("I'm bo.")
    expect tab.attribute(css(".score .arc"), "stroke-dasharray") == "40 100"
    expect tab.attribute(css(".mine progress"), "value") == "100"
    expect tab.attribute(css(".theirs progress"), "value") == "40"
  })
}

test "a search doesn't find someone who is ruled out, and still counts them" with test_tabs {
  play(() => {
    tab = agreed_dorm().ann.client.open_tab("/")
    tab.type("Find by name", "ed")
    expect becomes_true(5s, () => tab.is_visible("None of your matches has that name"))
    expect tab.is_visible("0 matches · 2 ruled out by a deal breaker")
  })
}

test "a list that's cut short counts everyone, and shows the rest on request" with test_tabs {
  play(() => {
    tab = open_dorm().bo.client.open_tab("/matches?limit=2")
    expect tab.texts(css(".card-link")) == ["ed", "di"] and tab.is_visible("4 matches")
    tab.click("Show more")
    expect becomes_true(5s, () => tab.texts(css(".card-link")) == ["ed", "di", "ann", "cy"])
    expect not tab.is_visible("Show more")
  })
}

test "both open screens move to the same new score when one student changes an answer"
    with test_tabs {
  play(() => {
    Dorm { ann, cy, music, .. } = open_dorm()
    tabs = [ann.client.open_tab("/matches?search=cy"), cy.client.open_tab("/matches?search=ann")]
    for tab in tabs { expect tab.texts(css(".score")) == ["66%"] }
    give_answer(ann.client, music, 0, [0, 1], :a_lot)
    for tab in tabs {
      expect becomes_true(15s, () => tab.texts(css(".score")) == ["85%"])
    }
  })
}

test "a match's screen shows both answers, and points that add up to your side" with test_tabs {
  play(() => {
    Dorm { ann, cy, .. } = open_dorm()
    tab = ann.client.open_tab("/")
    tab.click("cy")
    expect tab.texts(css(".score")) == ["66%"] and tab.texts(css(".sides b")) == ["66%", "85%"]
    expect tab.is_visible("You'd be the less satisfied, so your side sets the score.")
    expect tab.texts(css(".mine dd")) == ["Early", "Rarely", "Quiet"]
    expect tab.texts(css(".theirs dd")) == ["Early", "Rarely", "Loud"]
    expect tab.texts(css(".card-foot .badge")) == ["Suits you", "Suits you", "Talk about this"]
    expect tab.texts(css(".card-foot small")) == ["5 of 5 points", "1 of 1 point", "0 of 3 points"]

    other = cy.client.open_tab("/matches/{ann.id}")
    expect other.texts(css(".score")) == ["66%"] and other.texts(css(".sides b")) == ["85%", "66%"]
    expect other.is_visible("They'd be the less satisfied, so their side sets the score.")
  })
}

test "a match's screen says when the two would be equally satisfied" with test_tabs {
  play(() => {
    Dorm { bo, ed, .. } = agreed_dorm()
    expect bo.client.open_tab("/matches/{ed.id}").is_visible("You'd be equally satisfied.")
  })
}

test "a different answer suits you if you ticked it, and a missing one earns nothing"
    with test_tabs {
  play(() => {
    Dorm { officer, ann, bo, .. } = open_dorm()
    give_answer(ann.client, ask(officer, :noise, "Calls?", ["No", "Yes"]), 0, [0, 1], :a_lot)
    tab = ann.client.open_tab("/matches/{bo.id}")
    expect tab.texts(css(".theirs dd")) == ["Midnight", "Rarely", "Quiet", "Not answered yet"]
    expect tab.texts(css(".card-foot .badge"))
      == ["Suits you", "Suits you", "Suits you", "Not known"]
    expect tab.texts(css(".sides b")) == ["75%", "40%"]
  })
}

test "scores give away a match's ticks, so each screen that has your ticks says so" with test_tabs {
  play(() => {
    Dorm { bo, di, bedtime, .. } = open_dorm()
    suits_bo = List.filled_by(3, own => {
      give_answer(di.client, bedtime, own, [0, 1], :a_lot)
      di.client.send(Server.matches.one(bo.id))?.scores.for_them else panic("they're a match")
    })

    expect suits_bo == [0, 60, 60]  // Bo ticked the last two, for 3 of his 5 points.
    for tab in [bo.client.open_tab("/answers"), bo.client.open_tab("/answers/{bedtime.id}")] {
      expect tab.has_text(css("main"), "a match could work them out from your scores")
    }
  })
}
