// The housing office's list of questions.
import ../../src/questions
import ./layout { Layout }

view QuestionsScreen() at "/questions" in Layout {
  live written = await Server.questions.list()

  <title>"Questions"</title>
  <h1>"Questions"</h1>
  if @written.is_empty() { <p class="empty">"No questions yet"</p> }
  for question in @written { <p>{question.wording.prompt}</p> }
}
