// These tests break each rule on purpose. The mutations never do, so nothing else would notice if a
// rule were weakened or removed.
import ../share/question { Choice }

const officer = "olga"

// Returns the name of the rule that this edit breaks, if it breaks one.
fn broken_rule(before: State, user_id: Str, make_edit: fn(edit State)) -> Text? {
  role: Role = if user_id == officer { :officer } else { :student }
  var after = copy before, tx = saved_state.fake_tx(user_id, Moment.epoch(), role.rank())
  make_edit(edit after)
  saved_state.run_rules(before, after, edit tx)
  tx.broken_rule.map(rule => "{rule.text()}")
}

fn bedtime(prompt: Str = "Bedtime?") -> SavedQuestion {
  choices: List<Choice> = [Choice { id: 0, label: "Early" }, Choice { id: 1, label: "Late" }]
  SavedQuestion { wording: Wording { topic: :sleep, prompt, choices } }
}

test "only an officer can set someone else's name" {
  expect broken_rule(State {}, each("ann", officer), db => db.names.put("ann", "Ann")) is none
  expect broken_rule(State {}, "bo", db => db.names.put("ann", "Ann"))
    == "only an officer can set someone else's name"
}

test "only an officer can write questions" {
  expect broken_rule(State {}, officer, db => db.questions.put("bed", bedtime())) is none
  expect broken_rule(State {}, "ann", db => db.questions.put("bed", bedtime()))
    == "only an officer can write questions"
}
