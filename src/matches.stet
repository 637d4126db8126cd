// The people who are suggested to a student.
import text_search
import server/backend { User }
import ./access
import ./account
import ./scoring { Fit }
import ./state { State }

// `for_me` is how satisfied the student who's looking would be, and `for_them` is the other's.
pub data Scores { pair: Int, for_me: Int, for_them: Int }

pub data Match { key id: Text, name: Text, intro: Text, scores: Scores }

// `found` counts all who fit the search, and `ruled_out` those whom a deal breaker hides.
pub data MatchList { best: List<Match>, found: Int, ruled_out: Int }

export query list(user: User, db: State, search: Text, limit: Size) -> MatchList {
  // Everyone shown is on the list, and no deal breaker is failed in either direction.
  claim if succeeds {
    every shown in result.best {
      db.respects_deal_breakers(user.id, shown.id) and db.listed.has(shown.id)
    }
  }

  // Each has the pair's score, and the best come first.
  claim if succeeds {
    every shown in result.best { is_scored_for(db, user.id, shown) }
  }

  claim if succeeds {
    every i in 1..result.best.size { result.best[i - 1].scores.pair >= result.best[i].scores.pair }
  }

  candidates = access.candidates(db, access.student(user))
  var found =
    candidates.filter(it => text_search.contains(account.name_of(db, it.id), search.trim()))
  found.sort_by(it => -it.fit.score())
  MatchList {
    best: found[..min(limit, found.size)].map(it => describe(db, it.id, it.fit)),
    found: found.size,
    ruled_out: if db.listed.has(user.id) { db.listed.size() - 1 - candidates.size } else { 0 },
  }
}

export query one(user: User, db: State, id: Text) -> Match? {
  claim if succeeds { (result is not none) == db.are_a_match(user.id, id) }
  claim if succeeds and result is some(shown) {
    shown.id == id and is_scored_for(db, user.id, shown)
  }

  access.fit_with(db, access.student(user), id).map(fit => describe(db, id, fit))
}

// "Suits you" goes by the viewer's ticks and points, and "Suits them" by the other student's.
spec fn is_scored_for(db: State, viewer: Str, shown: Match) -> Bool {
  shown.scores.for_me == db.satisfaction(viewer, shown.id)
    and shown.scores.for_them == db.satisfaction(shown.id, viewer)
    and shown.scores.pair == db.pair_score(viewer, shown.id)
}

pub type Habit = access.Habit

export query habits(user: User, db: State, id: Text) -> List<Habit> {
  access.habits_of(db, access.student(user), id)
}

pub fn scores(fit: Fit) -> Scores {
  Scores { pair: fit.score(), for_me: fit.mine, for_them: fit.theirs }
}

pub fn describe(db: State, id: Str, fit: Fit) -> Match {
  Match {
    id,
    name: account.name_of(db, id),
    intro: db.listed.get(id)?.intro else "",
    scores: scores(fit),
  }
}
