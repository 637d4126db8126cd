// The mail that brings a student back to the site. It has nothing that a student wrote, not even a
// name, so nobody can use it to send words of their own from the housing office's address.
import error
import json { Json }
import smtp
import server/jobs
import server/mail
import server/saved_state { Tx }
import server/slots
import ./account_mail
import ./mail_settings { Mailer }
import ./state { database }

pub table News | subject: Str                                        | screen: Str {
  asked        | "Someone wants to be your roommate"                 | "requests"
  accepted     | "Your roommate request was accepted"                | "requests"
  ended        | "The housing office has ended your pairing"         | "requests"
  placed       | "The housing office has placed you with a roommate" | "matches"
}

data Letter { student_id: Text, news: News }

Letter is Json { is_saved = true }

data Letters {}

Letters is jobs.Queue {
  name = "news"
  Value = Letter
}

// The letter is saved along with the change that it's about, and sent afterward.
pub fn tell(edit tx: Tx, student_id: Str, news: News) {
  // A letter's owner decides two things. Owners take turns, so with all placements under one, a
  // thousand of them don't hold up the news of a request. And an ending removes its owner's unsent
  // letters, so :asked has an owner apart from the student's, where it's safe from that.
  owner: Text = match news {
    :placed => "office"
    :asked => "asking {student_id}"
    :accepted | :ended => student_id
  }

  // `is_current` can't tell an earlier ending from this one, so that's removed here, along with any
  // :accepted. A :placed stays in the office's line, and `is_current` drops it when its turn comes.
  if news is :ended { Letters {}.remove_for(edit tx, owner) }
  Letters {}.add(edit tx, owner, Letter { student_id, news })
}

// Sends the letters until the server stops.
pub fn send_letters() {
  (mailer, site_url) = account_mail.read_settings() catch _ { return }
  Letters {}.run_calls(database, :one_peer, job => send_in_order(mailer, site_url, job))
}

const one_at_a_time = slots.Limit { name: "news of a pairing", max_per_key: 1 }

// The queue tries letters several at once, in any order. So one about a pairing is only sent if
// it's still the latest news, and no other goes to that student until the relay has answered.
fn send_in_order(mailer: Mailer, site_url: Href, job: jobs.Job<Letter>) {
  if job.value.news is :asked { return send(mailer, site_url, job) }
  slots.try_run(one_at_a_time, job.value.student_id, () => {
    if is_current(job) { send(mailer, site_url, job) }
  }) else fail jobs.again_in(1s)
}

fn is_current(job: jobs.Job<Letter>) -> Bool {
  pairing = database.state().pairings.get(job.value.student_id)

  // A pairing and its letter are saved in one change, so they have the same time.
  if job.value.news is :ended { pairing is none } else { pairing?.since == job.added_at }
}

fn send(mailer: Mailer, site_url: Href, job: jobs.Job<Letter>) {
  member = database.members().get(job.value.student_id) else return
  if member.disabled { return }

  address =
    smtp.Address.parse_international(member.name) else fail jobs.give_up(error.other("bad address"))
  link: Href = "{site_url}/{job.value.news.screen}"
  message = smtp.Mail {
    sender: smtp.Mailbox { name: "Roommates Both Ways", address: mailer.sender },
    to: [smtp.Mailbox { name: "", address }],
    subject: job.value.news.subject,
    text: "{job.value.news.subject}. Sign in to see more:\n\n{link}\n",
  }

  jobs.require_sent(mail.try_send_smtp(mailer.relay, job.idempotency_key, message))
}
