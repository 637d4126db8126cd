// The mail that brings a student back to the site. It has nothing that a student wrote, not even a
// name, so nobody can use it to send words of their own from the housing office's address.
import error
import json { Json }
import smtp
import server/jobs
import server/mail
import server/saved_state { Tx }
import ./account_mail
import ./mail_settings { Mailer }
import ./state { database }

pub table News | subject: Str                                        | screen: Str {
  asked        | "Someone wants to be your roommate"                 | "requests"
  accepted     | "Your roommate request was accepted"                | "requests"
  ended        | "The housing office has ended your pairing"         | "requests"
  placed       | "The housing office has placed you with a roommate" | "matches"
}

data Letter { student_id: Text, news: News }

Letter is Json { is_saved = true }

data Letters {}

Letters is jobs.Queue {
  name = "news"
  Value = Letter
}

// The letter is saved along with the change that it's about, and sent afterward.
pub fn tell(edit tx: Tx, student_id: Str, news: News) {
  // Owners take turns, so a thousand placements don't hold up the news of a request.
  owner = if news is :placed { "office" } else { student_id }
  Letters {}.add(edit tx, owner, Letter { student_id, news })
}

// Sends the letters until the server stops.
pub fn send_letters() {
  (mailer, site_url) = account_mail.read_settings() catch _ { return }
  Letters {}.run_calls(database, :one_peer, job => send(mailer, site_url, job))
}

fn send(mailer: Mailer, site_url: Href, job: jobs.Job<Letter>) {
  member = database.members().get(job.value.student_id) else return
  if member.disabled { return }

  address =
    smtp.Address.parse_international(member.name) else fail jobs.give_up(error.other("bad address"))
  link: Href = "{site_url}/{job.value.news.screen}"
  message = smtp.Mail {
    sender: smtp.Mailbox { name: "Roommates Both Ways", address: mailer.sender },
    to: [smtp.Mailbox { name: "", address }],
    subject: job.value.news.subject,
    text: "{job.value.news.subject}. Sign in to see more:\n\n{link}\n",
  }

  jobs.require_sent(mail.try_send_smtp(mailer.relay, job.idempotency_key, message))
}
