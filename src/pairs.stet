// The pairings, as the housing office sees them.
import calls { Seen }
import csv
import fields
import server/backend { Staff, Tx }
import server/http
import server/sheets
import ./account
import ./news
import ./state { database, Pairing, State }

// `id` is the first student's.
pub data Pair { id: Text, first: Text, second: Text, score: Int, since: Moment }

pub Pair is fields.Fields

export query list(_: Staff, db: State) -> List<Pair> {
  each_pair_once(db).map(((id, pairing)) => describe(db, id, pairing))
}

// Neither student goes back on the list, since that's for them to choose.
export mutation end(_: Staff, edit db: State, edit tx: Tx, seen: Seen<Pair>) {
  // The pairing that the officer chose is ended, and no other.
  claim if succeeds and (old db).is_valid() {
    every student_id: Text {
      was = (old db).pairings.row(student_id)
      is_chosen = student_id == seen.value.id or was?.roommate == seen.value.id
      db.pairings.row(student_id) == if is_chosen { none } else { was }
    }
  }

  id = seen.value.id
  pairing = db.pairings.get(id) else fail calls.invalid("That pairing has already been ended.")
  seen.check_unchanged(describe(db, id, pairing))
  if db.roommate_of(pairing.roommate) != id { panic("your roommate's roommate is you") }
  unpair(edit db, edit tx, id, pairing.roommate)
  unpair(edit db, edit tx, pairing.roommate, id)
}

fn unpair(edit db: State, edit tx: Tx, id: Str, roommate: Str) {
  db.pairings.remove(id)
  if db.request_status(id, roommate) == :accepted { db.set_request_status(id, roommate, :ended) }
  news.tell(edit tx, id, :ended)
}

pub fn spreadsheet(_: http.Staff<Text>) -> http.Response {
  var sheet = csv.Writer.for_people(',', [:words, :words, :words, :words])
  sheet.write_row(["Student", "Email", "Roommate", "Roommate's email", "Score"])
  db = database.state()
  for (id, pairing) in each_pair_once(db) {
    pair = describe(db, id, pairing)
    sheet.write_row([
      pair.first,
      account.email_of(id),
      pair.second,
      account.email_of(pairing.roommate),
      "{pair.score}",
    ])
  }

  sheets.download("pairs.csv", sheet)
}

fn each_pair_once(db: State) -> List<(Text, Pairing)> {
  db.pairings.all().to_list().filter(((id, pairing)) => id < pairing.roommate)
}

fn describe(db: State, id: Str, pairing: Pairing) -> Pair {
  Pair {
    id,
    first: account.name_of(db, id),
    second: account.name_of(db, pairing.roommate),
    score: pairing.score,
    since: pairing.since,
  }
}
