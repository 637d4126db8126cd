// The pairings, as the housing office sees them.
import calls { Seen }
import csv
import fields
import server/backend { Staff, Tx }
import server/http
import server/members { Members }
import server/sheets
import ./account
import ./news
import ./state { database, pair_key, Pairing, State }

pub data Occupant { name: Text, email: Text, is_disabled: Bool }

pub Occupant is fields.Fields

pub type MadeBy = state.MadeBy

// `id` is the first student's.
pub data Pair {
  id: Text,
  first: Occupant,
  second: Occupant,
  score: Int,
  since: Moment,
  made_by: MadeBy,
}

pub Pair is fields.Fields

export query list(_: Staff) -> List<Pair> { each_pair_once() }

// Neither student goes back on the list, since that's for them to choose.
export mutation end(_: Staff, edit db: State, edit tx: Tx, seen: Seen<Pair>) {
  // The pairing that the officer chose is ended, and no other.
  claim if succeeds and (old db).is_valid() {
    every student_id: Text {
      was = (old db).pairings.row(student_id)
      is_chosen = student_id == seen.value.id or was?.roommate == seen.value.id
      db.pairings.row(student_id) == if is_chosen { none } else { was }
    }
  }

  claim identical(db.listed, old db.listed)

  id = seen.value.id
  pairing = db.pairings.get(id) else fail calls.invalid("That pairing has already been ended.")
  seen.check_unchanged(describe(db, tx.members, id, pairing))
  if db.roommate_of(pairing.roommate) != id { panic("your roommate's roommate is you") }
  unpair(edit db, edit tx, id, pairing.roommate)
  unpair(edit db, edit tx, pairing.roommate, id)
  db.kept_apart.put(pair_key(id, pairing.roommate), tx.now)
}

fn unpair(edit db: State, edit tx: Tx, id: Str, roommate: Str) {
  db.pairings.remove(id)
  if db.request_status(id, roommate) == :accepted { db.set_request_status(id, roommate, :ended) }
  news.tell(edit tx, id, :ended)
}

pub fn spreadsheet(_: http.Staff<Text>) -> http.Response {
  var sheet = csv.Writer.for_people(',', [:words, :words, :words, :words, :general, :words, :words])
  sheet.write_row([
    "Student", "Email", "Roommate", "Roommate's email", "Score", "Disabled", "Made by",
  ])
  for Pair { first, second, score, made_by, .. } in each_pair_once() {
    disabled = [first, second].filter(it => it.is_disabled).map(it => it.email).join(" ")
    sheet.write_row([
      first.name,
      first.email,
      second.name,
      second.email,
      "{score}",
      disabled,
      made_by.title,
    ])
  }

  sheets.download("pairs.csv", sheet)
}

fn each_pair_once() -> List<Pair> {
  (db, accounts) = (database.state(), database.members())
  firsts = db.pairings.all().to_list().filter(((id, pairing)) => id < pairing.roommate)
  firsts.map(((id, pairing)) => describe(db, accounts, id, pairing))
}

fn describe(db: State, accounts: Members, id: Str, pairing: Pairing) -> Pair {
  Pair {
    id,
    first: occupant(db, accounts, id),
    second: occupant(db, accounts, pairing.roommate),
    score: pairing.score,
    since: pairing.since,
    made_by: pairing.made_by,
  }
}

pub fn occupant(db: State, accounts: Members, id: Str) -> Occupant {
  member = accounts.get(id)
  Occupant {
    name: account.name_of(db, id),
    email: member?.name else "",
    is_disabled: member?.disabled == true,
  }
}
