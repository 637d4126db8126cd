// Follows the example in README.md, so change the two together.
import test_tabs { BrowserTab, css, open_tab, role }
import server/scenarios { checkpoint }
import ./main { play }
import ./helpers/accounts { mailed_code, sign_in_by_form }

fn write_question(tab: BrowserTab, topic: Str, prompt: Str, choices: [Str]) {
  tab.click("Write a question")
  tab.type("Topic", topic)
  tab.type("Question", prompt)
  for at, label in choices { tab.type("Choice {at + 1}", label) }
  tab.click("Save question")
}

fn sign_out(tab: BrowserTab) {
  tab.click("Account menu")
  tab.click("Sign out")
}

fn create_account(tab: BrowserTab, name: Str) {
  tab.click("Create an account")
  tab.type("Email", "{name.lower_ascii()}@example.com")
  tab.type("Name", name)
  tab.type("Password", "a-password")
  since = checkpoint()
  tab.click("Join")
  tab.type("Code", mailed_code(name, since))
  tab.click("Join")
}

fn answer(tab: BrowserTab, own: Str, ticks: [Str], importance: Str) {
  tab.click(role(:radio, name: own))
  for label in ticks { tab.click(role(:checkbox, name: label)) }
  tab.click(importance)
  tab.click(css("form button.primary"))
}

test "two students go from an empty server to one score, and become roommates"
    with scenarios, test_tabs {
  play(() => {
    tab = open_tab("/")
    sign_in_by_form(tab, "admin", "a-password")
    tab.click("Questions")
    write_question(tab, "sleep", "Bedtime?", ["Early", "Late"])
    write_question(tab, "noise", "Music?", ["Quiet", "Loud"])

    sign_out(tab)
    create_account(tab, "Ann")
    tab.click("Start the questions")
    answer(tab, "Early", ["Early", "Late"], "Matters a lot")
    answer(tab, "Quiet", ["Quiet"], "Matters a little")
    tab.click("Join the list")

    sign_out(tab)
    create_account(tab, "Bo")
    tab.click("Start the questions")
    answer(tab, "Late", ["Early", "Late"], "Matters a lot")
    answer(tab, "Loud", ["Quiet", "Loud"], "Matters a little")
    tab.click("Join the list")
    expect tab.texts(css(".score")) == ["75%"] and tab.texts(css(".sides b")) == ["100%", "75%"]
    for label in ["Ann", "Ask to be roommates", "Send request"] { tab.click(label) }

    sign_out(tab)
    sign_in_by_form(tab, "ann", "a-password")
    expect tab.texts(css(".score")) == ["75%"]
    for label in ["Requests 1", "Accept Bo", "Yes, be roommates"] { tab.click(label) }
    expect tab.is_visible("You have a roommate") and tab.is_visible("bo@example.com")
  })
}
