// How far each student has got, so that the housing office can tell who needs a nudge or a hand.
import fields
import server/backend { Staff }
import server/http
import server/members { Member }
import ./access
import ./account
import ./roles
import ./state { database, State }

// `no_matches` is for someone on the list who has nobody to ask.
pub table Stage | title: Str {
  answering     | "Answering"
  not_listed    | "Not on the list"
  looking       | "Looking"
  no_matches    | "No matches"
  paired        | "Paired"
}

pub data StudentRow {
  id: Text,
  name: Text,
  email: Text,
  answered: Int,
  stage: Stage,
  has_agreed: Bool?,  // none off the list, which clears an agreement
}

pub StudentRow is fields.Fields

pub data Roster { students: List<StudentRow>, asked: Int }

export query roster(officer: Staff, request: http.Request) -> Roster {
  accounts = database.members()
    .list().items
    .filter(it => roles.with_rank(it.role) is :student and not it.disabled)

  // This may compare every pair of students, and `read` lets other calls be served meanwhile.
  database.read(request, db => roster_of(db, officer, accounts))
}

fn roster_of(db: State, officer: Staff, accounts: [Member]) -> Roster {
  (asked, overview) = (db.asked_ids().size, access.overview(db, officer))
  students = accounts.map(member => StudentRow {
    id: member.id,
    name: account.name_of(db, member.id),
    email: member.name,
    answered: overview.answered.get(member.id) else 0,
    stage: stage(db, overview, member.id, asked),
    has_agreed: if db.listed.has(member.id) { db.has_agreed(member.id) } else { none },
  })

  Roster { students, asked }
}

fn stage(db: State, overview: access.Overview, id: Str, asked: Int) -> Stage {
  if db.pairings.has(id) { return :paired }
  if overview.unmatched.has(id) { return :no_matches }
  if db.listed.has(id) { return :looking }
  if asked > 0 and overview.answered.get(id) == asked { :not_listed } else { :answering }
}
