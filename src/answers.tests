import tasks
import test_tabs { css, role }
import server/scenarios { anonymous, kill, start, wait }
import ../share/question { Wording }
import ./main { play }
import ./questions
import ./helpers/accounts { joined, signed_in }
import ./helpers/office { ask, ask_bedtime }
import ./helpers/residents { answering, give_answer }

with scenarios

test "an answer has to come from a student, and use the question's choices" {
  play(() => {
    (bedtime, ann) = (ask_bedtime(), joined("ann"))
    refusal = "Choose from the answers that the question offers."
    expect give_answer(ann, bedtime, 3, [0], :a_lot) fails e and e.message == refusal
    expect give_answer(ann, bedtime, 0, [0, 3], :a_lot) fails e and e.message == refusal
    expect give_answer(ann, bedtime, 0, [0, 0], :a_lot) fails e and e.message == refusal

    saving = answering(ann, bedtime, Answer { own: 0, could_live_with: [1], importance: :a_lot })
    expect signed_in("admin").send(saving) fails e and e.kind is :forbidden
    expect anonymous().send(saving) fails e and e.kind is :signed_out
    expect ann.send(saving)?.own == 0
  })
}

test "an answer to a question that has been reworded meanwhile isn't saved" {
  play(() => {
    (bedtime, ann) = (ask_bedtime(), joined("ann"))
    change = Edit.of(bedtime.wording, Wording { ..bedtime.wording, prompt: "Getting up?" })
    _ = signed_in("admin").send(Server.questions.reword(bedtime.id, change))
    expect give_answer(ann, bedtime, 0, [0], :a_lot) fails e and e.code == "changed_elsewhere"
  })
}

test "an answer from an old screen doesn't replace a newer one" {
  play(() => {
    (bedtime, ann) = (ask_bedtime(), joined("ann"))
    late = answering(ann, bedtime, Answer { own: 0, could_live_with: [0], importance: :a_little })
    give_answer(ann, bedtime, 0, [0], :deal_breaker)
    expect ann.send(late) fails e and e.code == "changed_elsewhere"
  })
}

test "an answered question can only be retired, and its answers come back with it" with test_tabs {
  play(() => {
    (bedtime, ann, officer) = (ask_bedtime(), joined("ann"), signed_in("admin"))
    give_answer(ann, bedtime, 1, [0], :a_lot)
    give_answer(ann, bedtime, 2, [0], :a_lot)
    change = Edit.of(bedtime.wording, Wording { ..bedtime.wording, prompt: "Getting up?" })
    expect officer.send(Server.questions.reword(bedtime.id, change)) fails e
      and e.message.contains("already answered")
    expect officer.send(Server.questions.delete(Seen.of(bedtime))) fails e
      and e.message.contains("already answered")

    tab = officer.open_tab("/questions")
    expect tab.is_visible("1 answer") and not tab.is_visible("Edit Bedtime?")
    tab.click("Retire Bedtime?")
    expect tab.has_text(css("dialog"), "will still rule out anyone whose saved answer fails it")
    tab.click("Retire it")
    expect ann.send(Server.answers.mine()).is_empty()
    expect give_answer(ann, bedtime, 0, [0], :a_lot) fails e
      and e.message.contains("stopped asking")
    tab.click("Restore Bedtime?")
    expect ann.send(Server.answers.mine())[0].answer?.own == 2
  })
}

test "each question counts the students who answered it once, even after a restart" {
  play(() => {
    (bedtime, ann, bo, officer) = (ask_bedtime(), joined("ann"), joined("bo"), signed_in("admin"))
    music = ask(officer, :noise, "Music?", ["Quiet", "Loud"])
    calls_home = ask(officer, :noise, "Calls?", ["No", "Yes"])
    for question in [copy bedtime, music, bedtime] { give_answer(ann, question, 0, [0], :a_lot) }
    give_answer(bo, bedtime, 1, [1], :a_lot)
    if each(false, true) {
      kill()
      start([])
    }

    expect officer.send(Server.questions.list()).map(it => it.answer_count) == [2, 1, 0]
    officer.send(Server.questions.delete(Seen.of(calls_home)))
  })
}

test "of a first answer and a rewording that arrive together, only one is saved" {
  play(() => {
    (bedtime, ann, officer) = (ask_bedtime(), joined("ann"), signed_in("admin"))
    saving = answering(ann, bedtime, Answer { own: 0, could_live_with: [0], importance: :a_lot })
    change = Edit.of(bedtime.wording, Wording { ..bedtime.wording, prompt: "Getting up?" })
    rewording = Server.questions.reword(bedtime.id, change)
    _ = simulate(only: [], () => tasks.map_index(2, i => if i == 0 {
      ann.post_call(saving)
    } else {
      officer.post_call(rewording)
    }))

    AskedQuestion { question, answer } = copy ann.send(Server.answers.mine())[0]
    expect (answer is not none) == (question.wording.prompt == "Bedtime?")
  })
}

// ## Through the page

test "a student answers each question in turn, and changes an answer later" with test_tabs {
  play(() => {
    _ = ask(signed_in("admin"), :noise, "Music?", ["Quiet", "Loud"])
    _ = ask_bedtime()
    tab = joined("ann").open_tab("/answers")
    tab.click("Answer the next one")
    expect tab.is_visible("Sleep · Question 1 of 2")
    tab.click(role(:radio, name: "Midnight"))
    tab.click(role(:checkbox, name: "Late"))
    tab.click(role(:checkbox, name: "Early"))
    tab.click("Deal breaker")
    tab.click("Save and go on")
    expect tab.is_visible("Noise · Question 2 of 2")
    tab.click("All questions")
    expect tab.has_text(css("hgroup"), "You've answered 1 of 2.")
    expect tab.texts(css("dd")) == ["Midnight", "Early · Late"]
    expect tab.texts(css("main .badge")) == ["Deal breaker", "Not answered yet"]

    tab.click("Bedtime?")
    expect tab.is_checked(role(:radio, name: "Midnight")) and tab.is_checked("Deal breaker")
    tab.click(role(:checkbox, name: "Late"))
    tab.click("Save and go on")
    tab.click("All questions")
    expect tab.texts(css("dd")) == ["Midnight", "Early"]
  })
}

test "an unfinished answer is explained, and isn't saved" with test_tabs {
  play(() => {
    (bedtime, ann) = (ask_bedtime(), joined("ann"))
    tab = ann.open_tab("/answers/{bedtime.id}")
    tab.click("Save")
    expect tab.is_visible("Choose your own answer first.")
    tab.click(role(:radio, name: "Early"))
    tab.click("Matters a lot")
    tab.click("Save")
    expect tab.is_visible("Tick at least one answer that you could live with.")
    expect ann.send(Server.answers.mine())[0].answer is none

    // That was the last question, so finishing it leads on to the list.
    tab.click(role(:checkbox, name: "Early"))
    tab.click("Save")
    expect tab.is_visible("Join the list")
  })
}

test "a student can still save after a choice that they had ticked is removed" with test_tabs {
  play(() => {
    (bedtime, ann) = (ask_bedtime(), joined("ann"))
    tab = ann.open_tab("/answers/{bedtime.id}")
    tab.click(role(:radio, name: "Early"))
    for label in ["Early", "Late"] { tab.click(role(:checkbox, name: label)) }
    tab.click("Deal breaker")
    remove_choice(bedtime, 2)

    // The first press is stopped, to say that the question has changed.
    for _ in 0..2 { tab.click("Save") }
    expect ann.send(Server.answers.mine())[0].answer
      == Answer { own: 0, could_live_with: [0], importance: :deal_breaker }
  })
}

test "whichever choice is removed under an open form, what's saved is what the form shows"
    with test_tabs {
  play(() => {
    (bedtime, ann) = (ask_bedtime(), joined("ann"))
    ticked: List<Int> = each([0], [1], [0, 1], [1, 2], [0, 1, 2])
    removed = each(0..3)
    tab = ann.open_tab("/answers/{bedtime.id}")
    tab.click(role(:radio, name: "Early"))
    for id in ticked { tab.click(role(:checkbox, name: bedtime.labels([id]))) }
    tab.click("Matters a lot")
    remove_choice(bedtime, removed)
    for _ in 0..2 { tab.click("Save") }

    (saved, left) = (ann.send(Server.answers.mine())[0].answer, ticked.filter(id => id != removed))
    if removed == 0 or left.is_empty() {
      // Each part that's now blank is asked for, as it would be in a new form.
      blank_parts = [removed == 0, left.is_empty()].count(it => it)
      expect saved is none and tab.count(css(".field-error")) == blank_parts
    } else {
      expect saved == Answer { own: 0, could_live_with: left, importance: :a_lot }
    }
  })
}

// This also waits for open screens to show it.
fn remove_choice(question: Question, id: Int) {
  choices = question.wording.choices.filter(it => it.id != id)
  change = Edit.of(question.wording, Wording { ..question.wording, choices })
  _ = signed_in("admin").send(Server.questions.reword(question.id, change))
  wait(15s)
}
