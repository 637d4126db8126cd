import test_tabs { BrowserTab, css }
import server/scenarios
import ./main { play }
import ./helpers/accounts { joined, signed_in }
import ./helpers/office { ask }

with scenarios

fn begin_question(prompt: Str, first: Str, second: Str) -> BrowserTab {
  tab = signed_in("admin").open_tab("/questions")
  tab.click("Write a question")
  tab.type("Question", prompt)
  tab.type("Choice 1", first)
  tab.type("Choice 2", second)
  tab
}

test "a new server has no questions, and only an officer can list them" with test_tabs {
  play(() => {
    expect signed_in("admin").open_tab("/questions").is_visible("No questions yet")
    expect joined("ann").send(Server.questions.list()) fails e and e.kind is :forbidden
  })
}

test "an officer writes a question, rewords it and deletes it" with test_tabs {
  play(() => {
    tab = begin_question("Music?", "Never", "Always")
    tab.type("Topic", "noise")
    tab.click("Add a choice")
    tab.type("Choice 3", "Sometimes")
    tab.click("Move choice 3")
    tab.press("arrowup")
    tab.press("enter")
    tab.click("Save question")
    expect tab.texts(css("section h2")) == ["Noise"]
    expect tab.is_visible("Never · Sometimes · Always")

    tab.click("Edit Music?")
    tab.type("Question", "Loud music?")
    tab.click("Remove choice 1")
    expect tab.is_disabled("Remove choice 1")
    tab.click("Save question")
    expect tab.is_visible("Loud music?") and tab.is_visible("Sometimes · Always")

    tab.click("Delete Loud music?")
    tab.click("Delete it")
    expect tab.is_visible("No questions yet")
  })
}

test "a blank or repeated choice is explained, and what was typed stays" with test_tabs {
  play(() => {
    tab = begin_question("Music?", "Never", " ")
    tab.click("Save question")
    expect tab.is_visible("Write a choice of up to 80 characters.")
    tab.type("Choice 2", "never ")
    tab.click("Save question")
    expect tab.is_visible("Give 2 to 6 different choices.") and tab.value("Question") == "Music?"
  })
}

test "a repeated choice isn't let through by an extra space" with test_tabs {
  play(() => {
    tab = begin_question("Music?", "Most days", "Most  days")
    tab.click("Save question")
    expect tab.is_visible("Two of those choices read the same.")
    tab.type("Choice 2", "Never")
    tab.click("Save question")
    expect tab.texts(css("section li small")) == ["Most days · Never"]
  })
}

test "choices have to differ in a way that shows, in a new question or a reworded one" {
  play(() => {
    officer = signed_in("admin")
    saved = ask(officer, :noise, "Where?", ["Here", "There"])
    for (other, does_it_show) in [
      ("Le  café", false),
      ("Le\u{a0}café", false),
      ("Le café\u{3000}", false),
      ("Le cafe\u{301}", false),
      ("LE CA\u{ad}FÉ", false),
      ("\u{200b} Le café", false),
      ("Le cafe", true),
      ("Lecafé", true),
    ] {
      wording = suggested_questions.wording(:noise, "Where?", ["Le café", "Home", other])
      was = copy officer.send(Server.questions.list())[0].question.wording
      adding = officer.post_call(Server.questions.add(wording))
      rewording = officer.post_call(Server.questions.reword(saved.id, Edit.of(was, wording)))
      for reply in [adding, rewording] {
        expect if does_it_show { reply.status() == 200 } else { reply.contains("read the same") }
      }
    }
  })
}

test "the server only takes a question with 2 to 6 choices" {
  play(() => {
    officer = signed_in("admin")
    for count in 0..=7 {
      choices = List.filled_by(count, id => "\{\"id\":{id},\"label\":\"{id}\"}").join(",")
      wording = "\{\"topic\":\"sleep\",\"prompt\":\"Hours?\",\"choices\":[{choices}]}"
      reply = officer.post("/_calls/questions/add", "\{\"wording\":{wording}}")
      expect reply.contains("Give 2 to 6 different choices.") == (count < 2 or count > 6)
    }

    saved = officer.send(Server.questions.list())
    expect saved.map(it => it.question.wording.choices.size) == [2, 3, 4, 5, 6]
  })
}

test "one officer's rewording isn't lost to another whose screen is behind" {
  play(() => {
    officer = signed_in("admin")
    seen = ask(officer, :sleep, "Bedtime?", ["Early", "Late"])
    (mine, theirs) =
      (Wording { ..seen.wording, prompt: "A?" }, Wording { ..seen.wording, prompt: "B?" })
    _ = officer.send(Server.questions.reword(seen.id, Edit.of(seen.wording, mine)))
    expect officer.send(Server.questions.reword(seen.id, Edit.of(seen.wording, theirs))) fails e
      and e.code == "changed_elsewhere"
    expect officer.send(Server.questions.delete(Seen.of(seen))) fails e
      and e.code == "changed_elsewhere"
  })
}

test "the suggested questions cover every topic, and are only added once" with test_tabs {
  play(() => {
    officer = signed_in("admin")
    tab = officer.open_tab("/questions")
    tab.click("Add the suggested questions")
    expect tab.texts(css("section h2")) == ["Sleep", "Guests", "Cleaning", "Noise"]
    expect tab.count(css("section li")) == 12
    expect officer.send(Server.questions.add_suggested()) fails e
      and e.message == "Someone has already added questions."
  })
}
