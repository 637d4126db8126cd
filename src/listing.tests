import tasks
import test_tabs { css }
import server/scenarios { kill, start }
import ./answers
import ./main { play }
import ./people
import ./helpers/accounts { invited, joined, signed_in }
import ./helpers/dorm { Dorm, open_dorm }
import ./helpers/office { ask, ask_bedtime, end_first_pairing }
import ./helpers/requesting { pair_up }
import ./helpers/residents {
  agree_at, agreeing, early_bird, give_answer, lowest_field, lowest_score_of, stop_agreeing,
  suggested_to,
}

with scenarios

test "a student can't join the list until they've answered every question" with test_tabs {
  play(() => {
    ann = joined("ann")
    tab = ann.open_tab("/")
    expect tab.is_visible("The housing office hasn't written any questions yet.")
    expect ann.send(Server.listing.join("")) fails e and e.message.contains("any questions yet")

    give_answer(ann, ask_bedtime(), 0, [0], :a_lot)
    for prompt in ["Music?", "Calls?"] {
      _ = ask(signed_in("admin"), :noise, prompt, ["No", "Yes"])
    }

    tab.reload()
    expect tab.is_visible("1 of 3 answered") and not tab.is_visible("Join the list")
    expect ann.send(Server.listing.join("")) fails e and e.message.contains("every question")
    tab.click("Carry on")
    expect tab.is_visible("Music?")
  })
}

test "the questions start at the first, even if it was written last" with test_tabs {
  play(() => {
    _ = ask(signed_in("admin"), :noise, "Music?", ["Quiet", "Loud"])
    _ = ask_bedtime()
    tab = joined("ann").open_tab("/")
    tab.click("Start the questions")
    expect tab.is_visible("Sleep · Question 1 of 2")
  })
}

test "progress agrees with the student's list of questions, in whatever order they were written" {
  play(() => {
    (officer, ann) = (signed_in("admin"), joined("ann"))
    for _ in 0..3 {
      _ = ask(officer, each(:sleep, :guests, :noise), "Do you?", ["No", "Yes"])
    }

    for answered, asked in ann.send(Server.answers.mine()) {
      expect ann.send(Server.listing.progress()) == Progress {
        standing: :off_the_list,
        asked: 3,
        answered,
        next_question: asked.question.id,
      }

      give_answer(ann, asked.question, 0, [0], :a_lot)
    }
  })
}

test "a student joins the list, changes their introduction, and leaves" with test_tabs {
  play(() => {
    ann = joined("ann")
    give_answer(ann, ask_bedtime(), 0, [0], :a_lot)
    tab = ann.open_tab("/")
    tab.type("Introduce yourself (optional)", "I row.")
    tab.click("Join the list")
    expect ann.send(Server.listing.join("")) fails e and e.message == "You're already on the list."

    tab.click("Edit introduction")
    expect tab.value("What your matches read") == "I row."
    tab.type("What your matches read", "I sing.")
    tab.click("Save")
    expect ann.send(Server.listing.progress()).standing == :listed("I sing.")

    tab.click("Leave the list")
    tab.click("Leave")
    expect tab.is_visible("Join the list")
    expect ann.send(Server.listing.set_intro(Edit.of("I sing.", "Hi"))) fails e
      and e.message == "You're no longer on the list."
  })
}

test "someone who is disabled, or made an officer, comes off the list" {
  play(() => {
    (admin, (ann, id)) = (signed_in("admin"), invited("ann"))
    give_answer(ann, ask_bedtime(), 0, [0], :a_lot)
    ann.send(Server.listing.join(""))
    if each(true, false) {
      for is_disabled in [true, false] { admin.send(Server.people.set_disabled(id, is_disabled)) }
    } else {
      admin.send(Server.people.set_role(id, :officer))
      admin.send(Server.people.set_role(id, :student))
    }

    expect signed_in("ann").send(Server.listing.progress()).standing is :off_the_list
  })
}

test "someone who joins just as they're disabled or made an officer isn't left on the list" {
  play(() => {
    (admin, bedtime) = (signed_in("admin"), ask_bedtime())
    (ann, bo) = (early_bird("ann", bedtime), early_bird("bo", bedtime))
    ann.client.send(Server.listing.leave())
    removing =
      each(Server.people.set_disabled(ann.id, true), Server.people.set_role(ann.id, :officer))
    replies = simulate(only: [], () => tasks.map_index(2, i => {
      if i == 0 { admin.post_call(removing) } else { ann.client.post_call(Server.listing.join("")) }
    }))

    expect replies[0].status() < 300 and replies[1].status() < 500
    expect suggested_to(bo).is_empty()
  })
}

// The page can't build a call that's too long, so those are sent as JSON.
test "an introduction has up to 280 characters, however many bytes they take" {
  play(() => {
    (ann, letter) = (joined("ann"), each("x", "🛏"))
    give_answer(ann, ask_bedtime(), 0, [0], :a_lot)
    (longest, too_long) = (letter.repeat(280), letter.repeat(281))
    refusal = "Keep it to 280 characters."
    expect ann.post("/_calls/listing/join", "\{\"intro\":\"{too_long}\"}").contains(refusal)
    expect ann.post("/_calls/listing/join", "\{\"intro\":\"{longest}\"}").status() < 300
    change = "\{\"change\":\{\"was\":\"{longest}\",\"now\":\"{too_long}\"}}"
    expect ann.post("/_calls/listing/set_intro", change).contains(refusal)
    expect ann.send(Server.listing.progress()).standing is :listed(intro) and intro == longest
  })
}

// ## Agreeing to be placed

test "a lowest score is a whole number from 0 to 100, at joining and afterward" {
  play(() => {
    ann = early_bird("ann", ask_bedtime())
    (number, is_joining) = (each("-1", "101", "70.5", "0", "100"), each(false, true))
    reply = if is_joining {
      ann.client.send(Server.listing.leave())
      ann.client.post("/_calls/listing/join", "\{\"intro\":\"\",\"lowest_score\":{number}}")
    } else {
      ann.client.post("/_calls/listing/agree", "\{\"change\":\{\"was\":null,\"now\":{number}}}")
    }

    if number is "0" | "100" {
      expect reply.status() < 300 and lowest_score_of(ann) == number.to_int()
    } else {
      expect reply.status() == 400 and lowest_score_of(ann) is none
    }
  })
}

test "only a student on the list can agree, and only for themselves" {
  play(() => {
    Dorm { officer, ann, bo, cy, .. } = open_dorm()
    call = agreeing(ann, 70)
    expect officer.send(call) fails e and e.kind is :forbidden
    expect officer.send(Server.listing.take_back_agreement()) fails e and e.kind is :forbidden
    cy.client.send(Server.listing.leave())
    expect cy.client.send(call) fails e and e.message == "You're no longer on the list."
    _ = bo.client.send(call)
    expect [ann, bo, cy].map(lowest_score_of) == [none, some(70), none]
  })
}

test "an agreement outlasts a new introduction and a restart, but not coming off the list" {
  play(() => {
    Dorm { officer, ann, bo, .. } = open_dorm()
    agree_at(ann, 70)
    _ = ann.client.send(Server.listing.set_intro(Edit.of("I'm ann.", "Hello")))
    kill()
    start([])
    expect lowest_score_of(ann) == 70

    match each("leaves", "is paired", "is disabled") {
      "leaves" => ann.client.send(Server.listing.leave())
      "is paired" => {
        pair_up(ann, bo)
        end_first_pairing(officer)
      }
      else => for is_disabled in [true, false] {
        officer.send(Server.people.set_disabled(ann.id, is_disabled))
      }
    }

    back = signed_in("ann")
    back.send(Server.listing.join(""))
    expect back.send(Server.listing.progress()).lowest_score is none
  })
}

test "a late change of the number doesn't undo taking the agreement back" {
  play(() => {
    ann = early_bird("ann", ask_bedtime())
    agree_at(ann, 70)
    late = agreeing(ann, 60)
    stop_agreeing(ann)
    expect ann.client.send(late) fails e and e.code == "changed_elsewhere"
    expect lowest_score_of(ann) is none
  })
}

const offer = "Let the housing office place me"

test "joining offers placement, switched off, with 70 suggested" with test_tabs {
  play(() => {
    ann = early_bird("ann", ask_bedtime())
    ann.client.send(Server.listing.leave())
    tab = ann.client.open_tab("/")
    expect not tab.is_checked(offer) and tab.has_text(css("form"), "without asking you again")
    clicks = each(0, 1, 2)
    for _ in 0..clicks { tab.click(offer) }
    if clicks == 1 {
      expect tab.value(lowest_field) == "70"
      for refused in ["", "-1", "101", "70.5"] {
        tab.type(lowest_field, refused)
        tab.click("Join the list")
        expect tab.count(css(".field-error")) == 1
      }

      tab.type(lowest_field, "65")
    }

    tab.click("Join the list")
    expect tab.is_visible("Your matches")
    expect lowest_score_of(ann) == if clicks == 1 { some(65) } else { none }
  })
}

test "both forms for agreeing say that declining rules someone out, and withdrawing doesn't"
    with test_tabs {
  play(() => {
    ann = early_bird("ann", ask_bedtime())
    is_joining = each(true, false)
    if is_joining { ann.client.send(Server.listing.leave()) }
    tab = ann.client.open_tab("/")
    tab.click(if is_joining { offer } else { "Agree to be placed" })
    expect tab.has_text(css("form"), "Declining someone rules them out")
    expect tab.has_text(css("form"), "Withdrawing a request doesn't")
  })
}

test "a student on the list agrees, changes the number and takes it back" with test_tabs {
  play(() => {
    ann = early_bird("ann", ask_bedtime())
    tab = ann.client.open_tab("/")
    tab.click("Agree to be placed")
    expect tab.has_text(css("dialog"), "without asking you again")
    tab.click("Agree")
    expect lowest_score_of(ann) == 70 and tab.has_text(css(".agreement"), "70% or more")

    tab.click("Change lowest score")
    for refused in ["", "-1", "101", "70.5"] {
      tab.type(lowest_field, refused)
      tab.click("Agree")
      expect tab.count(css(".field-error")) == 1 and lowest_score_of(ann) == 70
    }

    tab.type(lowest_field, "0")
    tab.click("Agree")
    expect lowest_score_of(ann) == 0 and tab.has_text(css(".agreement"), "of 0% or more")

    tab.click("Take back agreement")
    expect lowest_score_of(ann) is none and tab.is_visible("Agree to be placed")
  })
}
