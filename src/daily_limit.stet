// The limit on how many students one can ask, and so mail, in 24 hours.
import calls
import ./access { Student }
import ./state { State }

const max_asked = 10

pub fn check(db: State, me: Student, recipient: Str, now: Moment) {
  claim succeeds == (db.recent_requests(me.id, now).count(key => key.1 != recipient) < 10)

  wait = time_to_wait(times_of_others(db, me.id, recipient, now), now) else return
  fail calls.invalid(
    "You can only ask {max_asked} different students in 24 hours. Try again in {in_words(wait)}."
  )
}

// When the sender last asked each student who counts, apart from this recipient.
fn times_of_others(db: State, sender: Str, recipient: Str, now: Moment) -> List<Moment> {
  others = db.recent_requests(sender, now).filter(key => key.1 != recipient)
  others.filter_map(key => db.requests.get(key)?.sent_at)
}

pub proof fn goes_by_own_requests(
  one: State,
  other: State,
  sender: Text,
  recipient: Text,
  now: Moment,
) {
  require every id: Text {
    one.requests.row((sender, id)) == other.requests.row((sender, id))
  }

  claim identical(
    times_of_others(one, sender, recipient, now),
    times_of_others(other, sender, recipient, now),
  )

  same_members_sorted(
    one.recent_requests(sender, now),
    other.recent_requests(sender, now),
    (a, b) => a < b,
  )
}

// There can be more times than the limit, from before there was one.
fn time_to_wait(times: [Moment], now: Moment) -> Duration? {
  if times.size < max_asked { return none }
  times.sorted()[times.size - max_asked] + 24h - now
}

// This rounds up, so that whoever waits that long isn't refused again.
fn in_words(wait: Duration) -> Text {
  total = wait.round_up(1m) / 1m
  (hours, minutes) =
    ((total / 60).with_noun("hour", "hours"), (total % 60).with_noun("minute", "minutes"))
  if total < 60 { return minutes }
  if total % 60 == 0 { hours } else { "{hours} and {minutes}" }
}
