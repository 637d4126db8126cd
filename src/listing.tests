import tasks
import test_tabs
import server/scenarios
import ./account { joined, signed_in }
import ./answers { ask_bedtime, give_answer }
import ./dorm { move_in }
import ./main { play }
import ./matches { suggested_to }
import ./people { invited }
import ./questions { ask }

with scenarios

test "a student can't join the list until they've answered every question" with test_tabs {
  play(() => {
    ann = joined("ann")
    tab = ann.open_tab("/")
    expect tab.is_visible("The housing office hasn't written any questions yet.")
    expect ann.send(Server.listing.join("")) fails e and e.message.contains("any questions yet")

    give_answer(ann, ask_bedtime(), 0, [0], :a_lot)
    for prompt in ["Music?", "Calls?"] {
      _ = ask(signed_in("admin"), :noise, prompt, ["No", "Yes"])
    }

    tab.reload()
    expect tab.is_visible("1 of 3 answered") and not tab.is_visible("Join the list")
    expect ann.send(Server.listing.join("")) fails e and e.message.contains("every question")
    tab.click("Carry on")
    expect tab.is_visible("Music?")
  })
}

test "the questions start at the first, even if it was written last" with test_tabs {
  play(() => {
    _ = ask(signed_in("admin"), :noise, "Music?", ["Quiet", "Loud"])
    _ = ask_bedtime()
    tab = joined("ann").open_tab("/")
    tab.click("Start the questions")
    expect tab.is_visible("Sleep · Question 1 of 2")
  })
}

test "progress agrees with the student's list of questions, in whatever order they were written" {
  play(() => {
    (officer, ann) = (signed_in("admin"), joined("ann"))
    for _ in 0..3 {
      _ = ask(officer, each(:sleep, :guests, :noise), "Do you?", ["No", "Yes"])
    }

    for answered, asked in ann.send(Server.answers.mine()) {
      expect ann.send(Server.listing.progress()) == Progress {
        standing: :off_the_list,
        asked: 3,
        answered,
        next_question: asked.question.id,
      }

      give_answer(ann, asked.question, 0, [0], :a_lot)
    }
  })
}

test "a student joins the list, changes their introduction, and leaves" with test_tabs {
  play(() => {
    ann = joined("ann")
    give_answer(ann, ask_bedtime(), 0, [0], :a_lot)
    tab = ann.open_tab("/")
    tab.type("Introduce yourself (optional)", "I row.")
    tab.click("Join the list")
    expect ann.send(Server.listing.join("")) fails e and e.message == "You're already on the list."

    tab.click("Edit introduction")
    expect tab.value("What your matches read") == "I row."
    tab.type("What your matches read", "I sing.")
    tab.click("Save")
    expect ann.send(Server.listing.progress()).standing == :listed("I sing.")

    tab.click("Leave the list")
    tab.click("Leave")
    expect tab.is_visible("Join the list")
    expect ann.send(Server.listing.set_intro(Edit.of("I sing.", "Hi"))) fails e
      and e.message == "You're no longer on the list."
  })
}

test "someone who is disabled, or made an officer, comes off the list" {
  play(() => {
    (admin, (ann, id)) = (signed_in("admin"), invited("ann"))
    give_answer(ann, ask_bedtime(), 0, [0], :a_lot)
    ann.send(Server.listing.join(""))
    if each(true, false) {
      for is_disabled in [true, false] { admin.send(Server.people.set_disabled(id, is_disabled)) }
    } else {
      admin.send(Server.people.set_role(id, :officer))
      admin.send(Server.people.set_role(id, :student))
    }

    expect signed_in("ann").send(Server.listing.progress()).standing is :off_the_list
  })
}

test "someone who joins just as they're disabled or made an officer isn't left on the list" {
  play(() => {
    (admin, asked) = (signed_in("admin"), [ask_bedtime()])
    (ann, bo) =
      (move_in("ann", asked, [(0, [0], :a_lot)]), move_in("bo", asked, [(0, [0], :a_lot)]))
    ann.client.send(Server.listing.leave())
    removing =
      each(Server.people.set_disabled(ann.id, true), Server.people.set_role(ann.id, :officer))
    replies = simulate(only: [], () => tasks.map_index(2, i => {
      if i == 0 { admin.post_call(removing) } else { ann.client.post_call(Server.listing.join("")) }
    }))

    expect replies[0].status() < 300 and replies[1].status() < 500
    expect suggested_to(bo).is_empty()
  })
}

// The page can't build a call that's too long, so those are sent as JSON.
test "an introduction has up to 280 characters, however many bytes they take" {
  play(() => {
    (ann, letter) = (joined("ann"), each("x", "🛏"))
    give_answer(ann, ask_bedtime(), 0, [0], :a_lot)
    (longest, too_long) = (letter.repeat(280), letter.repeat(281))
    refusal = "Keep it to 280 characters."
    expect ann.post("/_calls/listing/join", "\{\"intro\":\"{too_long}\"}").contains(refusal)
    expect ann.post("/_calls/listing/join", "\{\"intro\":\"{longest}\"}").status() < 300
    change = "\{\"change\":\{\"was\":\"{longest}\",\"now\":\"{too_long}\"}}"
    expect ann.post("/_calls/listing/set_intro", change).contains(refusal)
    expect ann.send(Server.listing.progress()).standing is :listed(intro) and intro == longest
  })
}
