// What the server saves, with the plain ways to read and edit it. matching.stet and partners.stet
// work out from that who is a match and who may be placed together, and rules.stet has the rules
// that every change has to follow.
part matching, partners, rules

import unicode
import server/members
import server/private_rows { Private }
import server/saved_state { Tx }
import server/store
import ../share/question { Question, Wording }
import ./drafting { Grid }
import ./roles { Role }
import ./scoring { Answers, Fit, Sheet }

// A form shows the message that follows each `where`.
pub type UserName = Text
  where not it.is_blank() and it.char_count() <= 100, "Enter a name of up to 100 characters."

// A new name has to pass this too. It isn't part of UserName, since older names may not.
pub fn is_readable(name: Str) -> Bool {
  name.chars.any(c => {
    // Unicode counts these as letters: the Hangul fillers, and two blank hieroglyphs.
    is_invisible = unicode.is_default_ignorable(c) or c is '\u{13441}' | '\u{13442}'
    (unicode.is_letter(c) or unicode.is_digit(c)) and not is_invisible
  })
}

pub type Message = Text where it.char_count() <= 280, "Keep it to 280 characters."

// A retired question is neither asked nor scored. Its answers are kept, and its deal breakers still
// stop a placement.
pub data SavedQuestion { wording: Wording, is_retired: Bool = false }

pub data AnswerIndexes { question: store.Index<Text> }

pub AnswerIndexes is store.Indexes<Text, Private<Answers>> {
  fn add_keys(edit self, _student_id: Text, stored: Private<Answers>) {
    claim every id: Text {
      @question.has(id) == ((old @question).has(id) or has_answer(stored, id))
    }

    for question_id in stored.read_for_index(@question).keys() { @question.add(question_id) }
  }
}

spec fn has_answer(stored: Private<Answers>, question_id: Str) -> Bool {
  stored.read(private_rows.read_as(stored.owner)) is some(answers) and answers.has(question_id)
}

pub type LowestScore = Int where 0 <= it <= 100, "Enter a whole number from 0 to 100."

// A student who is looking for a roommate. They have a `lowest_score` while they agree to be placed
// by the office, so coming off the list ends that too.
pub data Listing { intro: Message, lowest_score: LowestScore? = none }

// A pending request is closed when either of its students comes off the list, and a declined one
// when that no is taken back. An accepted one is ended when an officer ends the pairing.
pub type RequestStatus = pending | withdrawn | declined | accepted | closed | ended

// `agreed_score` is the score that the sender saw when they asked, or last confirmed. Requests from
// before that was kept have none.
pub data SavedRequest {
  note: Message,
  sent_at: Moment,
  status: RequestStatus,
  agreed_score: Int? = none,
}

pub data RequestIndexes { student: store.Index<Text> }

pub RequestIndexes is store.Indexes<(Text, Text), SavedRequest> {
  fn add_keys(edit self, key: (Text, Text), _request: SavedRequest) {
    @student.add(key.0)
    @student.add(key.1)
  }
}

pub table MadeBy | title: Str {
  students       | "Students"
  office         | "Office"
}

// Each of two roommates has one of these. `score` is what it was when they were paired.
pub data Pairing { roommate: Text, score: Int, since: Moment, made_by: MadeBy = :students }

pub type State {
  // By user id. Students are shown these, and not email addresses.
  pub names: store.Table<Text, UserName> = store.Table(),
  pub questions: store.Table<Text, SavedQuestion> = store.Table(),  // by id

  // These are by student id.
  pub answers: store.Table<Text, Private<Answers>, store.InMemory, AnswerIndexes> = store.Table(),
  pub listed: store.Table<Text, Listing> = store.Table(),
  pub pairings: store.Table<Text, Pairing> = store.Table(),

  // By the ids of the sender and the recipient.
  pub requests: store.Table<(Text, Text), SavedRequest, store.InMemory, RequestIndexes> =
    store.Table(),

  // When the office last chose to keep two students apart, by their `pair_key`.
  pub kept_apart: store.Table<(Text, Text), Moment> = store.Table(),
}

pub State is store.Tables

pub const database = saved_state.Database<State>.new()

// Users sign in with an email address that they've shown is theirs. Their session is in a cookie.
pub const store_options: saved_state.Options = saved_state.Options {
  members: members.Options {
    token_transport: :cookie,
    names: :confirmed_emails,
    // This lets an admin who leaves be removed by another.
    top_role: Role.admin.rank(),
  },
}

// The questions that count, by topic and then in the order that they were written.
pub fn State.asked_questions(self) -> List<Question> {
  var asked = List<Question>()
  for (id, saved) in @questions.all().to_list() {
    if not saved.is_retired { asked.push(Question { id, wording: saved.wording }) }
  }

  asked.sorted_by(question => Int(question.wording.topic))
}

pub fn State.asked_ids(self) -> List<Text> {
  // The claims about deal breakers go by this, so only this one would notice a question left out.
  claim every id: Text { result.has(id) == (@questions.row(id)?.is_retired == false) }

  @questions.all().keys().filter(id => @questions.get(id)?.is_retired == false)
}

pub fn State.retired_ids(self) -> List<Text> {
  claim every id: Text { result.has(id) == (@questions.row(id)?.is_retired == true) }

  @questions.all().keys().filter(id => @questions.get(id)?.is_retired == true)
}

pub fn State.answer_count(self, question_id: Str) -> Int {
  // The rule about rewording and the code both go by this, so only this would notice a wrong count.
  claim result >= 0 and (result > 0) == @is_answered(question_id)

  @answers.count_by(it => it.question, question_id)
}

pub spec fn State.is_answered(self, question_id: Str) -> Bool {
  any student_id: Text {
    @answers.row(student_id) is some(stored) and has_answer(stored, question_id)
  }
}

// A claim in main.stet keeps this from being called except through access.stet and the rules.
pub fn State.answers_of(self, student_id: Str) -> Answers {
  claim if @answers.row(student_id) is some(row) {
    row.read(private_rows.read_as(student_id)) == result
  } else {
    result.size == 0
  }

  stored = @answers.get(student_id) else return Map()
  stored.read(private_rows.read_as(student_id))
    else panic("answers are saved under their owner's id")
}

pub fn State.has_agreed(self, student_id: Str) -> Bool {
  @listed.get(student_id)?.lowest_score is not none
}

pub fn pair_key(one: Str, other: Str) -> (Text, Text) {
  if one < other { (one, other) } else { (other, one) }
}

pub fn State.are_kept_apart(self, one: Str, other: Str) -> Bool {
  @kept_apart.has(pair_key(one, other))
}

pub fn State.roommate_of(self, student_id: Str) -> Text? { @pairings.get(student_id)?.roommate }

pub fn State.request_status(self, sender: Str, recipient: Str) -> RequestStatus? {
  @requests.get((sender, recipient))?.status
}

// The keys of the requests that this student has sent in the last 24 hours, whatever became of
// them.
pub fn State.recent_requests(self, sender: Str, now: Moment) -> List<(Text, Text)> {
  // The rule about asking and the code both go by this, so only this would notice one left out.
  claim every key: (Text, Text) {
    result.has(key)
      == (key.0 == sender and @requests.row(key) is some(saved) and now - saved.sent_at < 24h)
  }

  claim result.strictly_sorted((a, b) => a < b)

  @requests.all()
    .under(sender)
    .keys()
    .filter(key => @requests.get(key) is some(saved) and now - saved.sent_at < 24h)
}

pub fn State.set_request_status(edit self, sender: Str, recipient: Str, status: RequestStatus) {
  _ = @requests.update((sender, recipient), request => { request.status = status })
}

// A no is saved on the request that it answers, which is the one that `to` sent. The claims go by
// this, and the code by the three functions below.
pub spec fn State.no_stands(self, decliner: Text, to: Text) -> Bool {
  @requests.row((to, decliner))?.status == :declined
}

// Whether they've declined that student, and haven't taken it back.
pub fn State.has_said_no(self, decliner: Str, to: Str) -> Bool {
  claim result == @no_stands(decliner, to: to)

  @request_status(to, decliner) == :declined
}

pub fn State.say_no(edit self, decliner: Str, to: Str) {
  @set_request_status(to, decliner, :declined)
}

// This closes the request. It does nothing unless the no stands.
pub fn State.take_back_no(edit self, decliner: Str, to: Str) {
  if @has_said_no(decliner, to: to) { @set_request_status(to, decliner, :closed) }
}

pub fn State.take_off_list(edit self, student_id: Str) {
  claim not @listed.has(student_id)

  // Their waiting requests are closed, and no other is touched.
  claim every key: (Text, Text) {
    @requests.row(key)
      == closed_if(key.0 == student_id or key.1 == student_id, (old @requests).row(key))
  }

  @listed.remove(student_id)
  keys = @requests.all_with_key(it => it.student, student_id).keys()
  for done, (sender, recipient) in keys {
    invariant every key: (Text, Text) {
      @requests.row(key) == closed_if(keys[..done].has(key), (old @requests).row(key))
    }

    if @request_status(sender, recipient) == :pending {
      @set_request_status(sender, recipient, :closed)
    }
  }
}

// Gives each of these students their pairing, and takes them off the list.
pub fn State.place(edit self, placed: Map<Text, Pairing>) {
  claim identical(self, State {
    ..old self,
    pairings: @pairings,
    listed: @listed,
    requests: @requests,
  })

  claim is_placing(old self, self, placed, placed.keys())

  ids = placed.keys()
  for done, id in ids {
    invariant is_placing(old self, self, placed, ids[..done])

    if @pairings.has(id) { panic("nobody on the list has a roommate") }
    @pairings.put(id, placed.get(id) else panic("that's one of its keys"))
    @take_off_list(id)
  }
}

spec fn is_placing(before: State, after: State, placed: Map<Text, Pairing>, ids: [Text]) -> Bool {
  (every id: Text {
    if ids.has(id) {
      before.pairings.row(id) is none
        and after.pairings.row(id) == placed.get(id)
        and after.listed.row(id) is none
    } else {
      after.pairings.row(id) == before.pairings.row(id)
        and after.listed.row(id) == before.listed.row(id)
    }
  })
    and every key: (Text, Text) {
      after.requests.row(key)
        == closed_if(ids.has(key.0) or ids.has(key.1), before.requests.row(key))
    }
}

spec fn closed_if(is_theirs: Bool, row: SavedRequest?) -> SavedRequest? {
  request = try row
  if is_theirs and request.status is :pending {
    SavedRequest { ..request, status: :closed }
  } else {
    request
  }
}
