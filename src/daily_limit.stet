// The limit on how many students one can ask, and so mail, in 24 hours.
import calls
import ./access { Student }
import ./state { State }

const max_asked = 10

pub fn check(db: State, me: Student, recipient: Str, now: Moment) {
  others = db.recent_requests(me.id, now).filter(key => key.1 != recipient)
  times = others.map(key => db.requests.get(key)?.sent_at else panic("it was just found"))
  wait = time_to_wait(times, now) else return
  fail calls.invalid(
    "You can only ask {max_asked} different students in 24 hours. Try again in {in_words(wait)}."
  )
}

// `times` has when each of the others who count was last asked. There can be more than the limit,
// if they were asked before there was one.
fn time_to_wait(times: [Moment], now: Moment) -> Duration? {
  if times.size < max_asked { return none }
  times.sorted()[times.size - max_asked] + 24h - now
}

// This rounds up, so that whoever waits that long isn't refused again.
fn in_words(wait: Duration) -> Text {
  total = wait.round_up(1m) / 1m
  (hours, minutes) =
    ((total / 60).with_noun("hour", "hours"), (total % 60).with_noun("minute", "minutes"))
  if total < 60 { return minutes }
  if total % 60 == 0 { hours } else { "{hours} and {minutes}" }
}
