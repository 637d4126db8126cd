// The housing office's placing of students who have agreed to that. This file makes the draft.
part confirming

import calls
import fields
import server/backend { Staff, Tx }
import server/http
import ../share/once_id { OnceId }
import ./access
import ./account
import ./drafting
import ./news
import ./state { database, Pairing, State }

pub data ListedStudent { id: Text, name: Text, email: Text }

pub ListedStudent is fields.Fields

pub data DraftPair { first: ListedStudent, second: ListedStudent, score: Int }

pub DraftPair is fields.Fields

// `left_out` and `not_agreed` have everyone else on the list.
pub data Draft {
  pairs: List<DraftPair>,
  left_out: List<ListedStudent>,
  not_agreed: List<ListedStudent>,
}

export query draft(officer: Staff, request: http.Request) -> Draft {
  draft_around(officer, request, [])
}

// Drafts everyone but the students in the pairs that stay on an officer's screen.
export query draft_the_rest(officer: Staff, request: http.Request, paired: List<Text>) -> Draft {
  draft_around(officer, request, paired)
}

fn draft_around(officer: Staff, request: http.Request, paired: [Text]) -> Draft {
  emails = Map.of(database.members().list().items, member => (member.id, member.name))

  // This compares every two who have agreed, and `read` lets other calls be served meanwhile.
  database.read(request, db => draft_of(db, officer, emails, Set.of(paired)))
}

fn draft_of(db: State, officer: Staff, emails: Map<Text, Text>, paired: Set<Text>) -> Draft {
  claim every pair in result.pairs {
    db.are_possible_partners(pair.first.id, pair.second.id)
      and pair.score == db.pair_score(pair.first.id, pair.second.id)
  }

  claim every pair in result.pairs {
    db.passes_all_deal_breakers(pair.first.id, pair.second.id)
      and db.passes_all_deal_breakers(pair.second.id, pair.first.id)
  }

  // Nobody who already has a pair is drafted again.
  claim every pair in result.pairs {
    not paired.has(pair.first.id) and not paired.has(pair.second.id)
  }

  // Nobody is in two pairs.
  claim every j in 0..result.pairs.size {
    every i in 0..j {
      not result.pairs[i].has(result.pairs[j].first.id)
        and not result.pairs[i].has(result.pairs[j].second.id)
    }
  }

  // No two possible partners are both left out.
  claim every one: Text {
    every other: Text {
      if db.are_possible_partners(one, other) {
        paired.has(one)
          or paired.has(other)
          or result.pairs.any(pair => pair.has(one) or pair.has(other))
      }
    }
  }

  listed = db.listed.all().keys().filter(id => not paired.has(id))
  agreed = listed.filter(id => db.has_agreed(id))
  prove agreed.all_distinct(id => id)
  picks = drafting.draft(access.partner_grid(db, officer, agreed))
  pairs = picks.map(pick => DraftPair {
    first: student(db, emails, agreed[pick.first]),
    second: student(db, emails, agreed[pick.second]),
    score: pick.score,
  })

  prove every pair in pairs { db.are_possible_partners(pair.first.id, pair.second.id) }
  prove every j in 0..picks.size {
    every i in 0..j {
      drafting.are_separate(picks[i], picks[j])
        and not pairs[i].has(pairs[j].first.id)
        and not pairs[i].has(pairs[j].second.id)
    }
  }

  prove every at in 0..agreed.size {
    if drafting.is_picked(picks, at) { pairs.any(pair => pair.has(agreed[at])) }
  }

  prove every one in agreed {
    every other in agreed {
      if db.are_possible_partners(one, other) {
        pairs.any(pair => pair.has(one)) or pairs.any(pair => pair.has(other))
      }
    }
  }

  prove every id: Text {
    if db.has_agreed(id) and not paired.has(id) { agreed.has(id) }
  }

  Draft {
    left_out: agreed
      .filter(id => not pairs.any(pair => pair.has(id)))
      .map(id => student(db, emails, id)),
    not_agreed: listed.filter(id => not db.has_agreed(id)).map(id => student(db, emails, id)),
    pairs,
  }
}

fn DraftPair.has(self, id: Str) -> Bool { @first.id == id or @second.id == id }

fn student(db: State, emails: Map<Text, Text>, id: Str) -> ListedStudent {
  ListedStudent { id, name: account.name_of(db, id), email: emails.get(id) else "" }
}
