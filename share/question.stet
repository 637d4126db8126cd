// A multiple-choice question, as the server saves it and the page edits it. A form shows the
// message that follows each `where`.
import text_search

pub table Topic | title: Str {
  sleep         | "Sleep"
  guests        | "Guests"
  cleaning      | "Cleaning"
  noise         | "Noise"
}

pub const min_choices = 2
pub const max_choices = 6

pub type Prompt = Text
  where not it.is_blank() and it.char_count() <= 160, "Write a question of up to 160 characters."

pub type ChoiceLabel = Text
  where not it.is_blank() and it.char_count() <= 80, "Write a choice of up to 80 characters."

pub data Choice { key id: Int, label: ChoiceLabel }

pub type Choices = List<Choice>
  where min_choices <= it.size <= max_choices and are_distinct(it), "Give 2 to 6 different choices."

fn are_distinct(choices: [Choice]) -> Bool {
  choices.all(choice => {
    choices.count(other => other.id == choice.id or reads_the_same(other.label, choice.label)) == 1
  })
}

pub fn reads_the_same(first: Str, second: Str) -> Bool {
  text_search.equals_no_case(first.trim(), second.trim())
}

pub data Wording { topic: Topic, prompt: Prompt, choices: Choices }

pub data Question { key id: Text, wording: Wording }

// The labels of these choices, in the question's order.
pub fn Question.labels(self, ids: [Int]) -> Text {
  @wording.choices.filter(choice => ids.has(choice.id)).map(choice => choice.label).join(" · ")
}
