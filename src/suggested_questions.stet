// A set of questions for a housing office to start from.
import ../share/question { Choice, ChoiceLabel, Prompt, Topic, Wording }

pub fn all() -> List<Wording> {
  [
    wording(:sleep, "When do you go to bed on a weeknight?", [
      "Before 10:30", "10:30 to midnight", "Midnight to 2", "After 2",
    ]),
    wording(:sleep, "How many alarms does it take to get you up?", [
      "None or one", "Two or three", "I lose count",
    ]),
    wording(:sleep, "Do you snore?", ["No", "Now and then", "Most nights"]),
    wording(:guests, "How often do you have friends in your room?", [
      "Hardly ever",
      "Once or twice a week",
      "Most days",
    ]),
    wording(:guests, "How often does someone stay the night?", [
      "Never",
      "Once or twice a month",
      "Most weekends",
      "Several nights a week",
    ]),
    wording(:guests, "How much warning do you give before a guest comes?", [
      "I ask the day before",
      "I send a quick message",
      "They just turn up",
    ]),
    wording(:cleaning, "What does your side of the room look like?", [
      "Everything has its place",
      "Lived in, but the floor is clear",
      "Creative chaos",
    ]),
    wording(:cleaning, "When do you wash your dishes?", [
      "Right after eating",
      "By the end of the day",
      "When I run out",
    ]),
    wording(:cleaning, "How often do you clean shared spaces?", [
      "Every week", "Every few weeks", "When someone asks",
    ]),
    wording(:noise, "How do you listen to music or videos?", [
      "Always on headphones",
      "Out loud, but quietly",
      "Out loud, turned up",
    ]),
    wording(:noise, "Where do you take calls?", [
      "Outside the room",
      "In the room, by day",
      "In the room, at any hour",
    ]),
    wording(:noise, "What do you sound like after 11 at night?", [
      "Silent",
      "Typing and moving about",
      "Chatting or gaming",
    ]),
  ]
}

// The choices get the ids 0, 1 and so on.
pub fn wording(topic: Topic, prompt: Prompt, labels: List<ChoiceLabel>) -> Wording {
  choices = List.filled_by(labels.size, id => Choice { id, label: labels[id] })
  Wording { topic, prompt, choices }
}
