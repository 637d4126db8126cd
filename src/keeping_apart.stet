// The pairs that the housing office won't draft or place. They can still ask each other.
import calls { Seen }
import fields
import server/backend { Staff, Tx }
import ./pairs { Occupant, occupant }
import ./state { database, pair_key, State }

pub data Separation { first_id: Text, second_id: Text, since: Moment }

pub Separation is fields.Fields

pub data KeptApart { separation: Separation, first: Occupant, second: Occupant }

pub KeptApart is fields.Fields

export query list(_: Staff) -> List<KeptApart> {
  (db, accounts) = (database.state(), database.members())
  db.kept_apart.all().to_list().map((((first_id, second_id), since)) => KeptApart {
    separation: Separation { first_id, second_id, since },
    first: occupant(db, accounts, first_id),
    second: occupant(db, accounts, second_id),
  })
}

// This doesn't ask whether they're still possible partners, since a refusal could give away a no.
export mutation add(_: Staff, edit db: State, edit tx: Tx, first_id: Text, second_id: Text) {
  claim if succeeds {
    db.are_kept_apart(first_id, second_id) and db.are_kept_apart(second_id, first_id)
  }

  claim db.kept_apart.differs_only_at(old db.kept_apart, pair_key(first_id, second_id))
  claim identical(db.listed, old db.listed)

  if first_id == second_id or not db.names.has(first_id) or not db.names.has(second_id) {
    fail calls.not_found("There's no such pair.")
  }

  if db.roommate_of(first_id) == second_id {
    fail calls.invalid("They're already roommates. Ending their pairing will keep them apart.")
  }

  db.kept_apart.put(pair_key(first_id, second_id), tx.now)
}

export mutation undo(_: Staff, edit db: State, seen: Seen<Separation>) {
  spec chosen = pair_key(seen.value.first_id, seen.value.second_id)
  claim if succeeds { not db.kept_apart.has(chosen) }
  claim db.kept_apart.differs_only_at(old db.kept_apart, chosen)
  claim identical(db.listed, old db.listed)

  key = pair_key(seen.value.first_id, seen.value.second_id)
  since = db.kept_apart.get(key) else fail calls.invalid("That has already been undone.")
  seen.check_unchanged(Separation { ..seen.value, since })
  db.kept_apart.remove(key)
}
