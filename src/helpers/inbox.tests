// The news that a student has been mailed.
import server/scenarios { Checkpoint, wait }
import ../news { News }

pub fn mailed_to(name: Str, since: Checkpoint) -> List<News> {
  wait(1m)
  mailed_so_far(name, since)
}

pub fn mailed_so_far(name: Str, since: Checkpoint) -> List<News> {
  mails = since.outgoing_calls("MAIL {name}@example.com")
  mails.filter_map(sent => News.all.first_where(news => sent.contains(news.subject)))
}
