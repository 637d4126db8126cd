// The people who are suggested to a student.
import text_search
import server/backend { User }
import ./access
import ./account
import ./scoring { Fit }
import ./state { State }

// `for_me` is how satisfied the student who's looking would be, and `for_them` is the other's.
pub data Scores { pair: Int, for_me: Int, for_them: Int }

pub data Match { key id: Text, name: Text, intro: Text, scores: Scores }

// `found` counts all who fit the search, and `ruled_out` those whom a deal breaker hides.
pub data MatchList { best: List<Match>, found: Int, ruled_out: Int }

export query list(user: User, db: State, search: Text, limit: Size) -> MatchList {
  claim succeeds == not access.is_officer(user)

  // Everyone shown is on the list, and no deal breaker is failed in either direction.
  claim if succeeds {
    every shown in result.best {
      db.respects_asked_deal_breakers(user.id, shown.id) and db.listed.has(shown.id)
    }
  }

  claim if succeeds {
    every shown in result.best {
      is_found(db, user.id, search, shown.id) and is_scored_for(db, user.id, shown)
    }
  }

  // The best come first, and nobody comes twice.
  claim if succeeds {
    every i in 1..result.best.size {
      ranks_above(db, user.id, result.best[i - 1].id, result.best[i].id)
    }
  }

  claim if succeeds { result.best.all_distinct(it => it.id) }

  // A match is only left out if the list is full, and everyone in it ranks above them.
  claim if succeeds {
    every id in db.listed.all().keys() {
      if is_found(db, user.id, search, id) and not result.best.any(it => it.id == id) {
        result.best.size == limit
          and every shown in result.best { ranks_above(db, user.id, shown.id, id) }
      }
    }
  }

  claim if succeeds {
    result.found == db.listed.all().keys().count(id => is_found(db, user.id, search, id))
      and result.best.size == min(limit, result.found)
  }

  // Everyone on the list is the viewer, a match, or counted as ruled out.
  claim if succeeds and db.listed.has(user.id) {
    1 + db.listed.all().keys().count(id => db.are_a_match(user.id, id)) + result.ruled_out
      == db.listed.size()
  }

  candidates = access.candidates(db, access.student(user))
  wanted = text_search.fold(search.trim())  // just once, since it can be as long as a request
  var found = candidates.filter(it => text_search.fold(account.name_of(db, it.id)).contains(wanted))
  prove found.size == candidates.map(it => it.id).count(id => is_found(db, user.id, search, id))
  found.sort_by(it => -it.fit.score())
  prove every it in found { it.fit.score() == db.pair_score(user.id, it.id) }
  prove every j in 0..found.size {
    every i in 0..j { ranks_above(db, user.id, found[i].id, found[j].id) }
  }

  prove every id in db.listed.all().keys() {
    if is_found(db, user.id, search, id) { found.any(it => it.id == id) }
  }

  MatchList {
    best: found[..min(limit, found.size)].map(it => describe(db, it.id, it.fit)),
    found: found.size,
    ruled_out: if db.listed.has(user.id) { db.listed.size() - 1 - candidates.size } else { 0 },
  }
}

spec fn is_found(db: State, viewer: Str, search: Str, id: Str) -> Bool {
  db.are_a_match(viewer, id) and text_search.contains(account.name_of(db, id), search.trim())
}

// Equal scores go by id, which is the order in which the accounts were made.
spec fn ranks_above(db: State, viewer: Str, first: Str, second: Str) -> Bool {
  db.pair_score(viewer, first) > db.pair_score(viewer, second)
    or (db.pair_score(viewer, first) == db.pair_score(viewer, second) and first < second)
}

export query one(user: User, db: State, id: Text) -> Match? {
  claim if succeeds { (result is not none) == db.are_a_match(user.id, id) }
  claim if succeeds and result is some(shown) {
    shown.id == id and is_scored_for(db, user.id, shown)
  }

  access.fit_with(db, access.student(user), id).map(fit => describe(db, id, fit))
}

// "Suits you" goes by the viewer's ticks and points, and "Suits them" by the other student's.
spec fn is_scored_for(db: State, viewer: Str, shown: Match) -> Bool {
  shown.scores.for_me == db.satisfaction(viewer, shown.id)
    and shown.scores.for_them == db.satisfaction(shown.id, viewer)
    and shown.scores.pair == db.pair_score(viewer, shown.id)
}

pub type Habit = access.Habit

export query habits(user: User, db: State, id: Text) -> List<Habit> {
  claim if succeeds and not result.is_empty() {
    db.are_a_match(user.id, id) or db.pairings.row(user.id)?.roommate == id
  }

  // All that gets out is what that student does, and never what they ticked or how much it matters.
  claim if succeeds {
    every shown in result {
      db.answers_of(id).get(shown.question_id)?.own == shown.choice
    }
  }

  // None of it is held back from a match or a roommate.
  claim if succeeds and (db.are_a_match(user.id, id) or db.pairings.row(user.id)?.roommate == id) {
    every asked in db.asked_ids() {
      if db.answers_of(id).has(asked) { result.any(it => it.question_id == asked) }
    }
  }

  access.habits_of(db, access.student(user), id)
}

pub fn scores(fit: Fit) -> Scores {
  Scores { pair: fit.score(), for_me: fit.mine, for_them: fit.theirs }
}

pub fn describe(db: State, id: Str, fit: Fit) -> Match {
  Match {
    id,
    name: account.name_of(db, id),
    intro: db.listed.get(id)?.intro else "",
    scores: scores(fit),
  }
}
