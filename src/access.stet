// Who may see and do what. Queries and mutations ask these functions, and don't test the user
// themselves. An export that's only for the housing office takes `Staff` instead.
import calls
import server/backend { User }
import ./roles { Role }
import ./scoring { Answers }
import ./state { State }

pub fn is_officer(user: User) -> Bool { user.role >= Role.officer.rank() }

// The student who is calling. Only this module can make one, so nothing can ask as someone else.
pub check Student { pub readonly id: Text }

pub fn student(user: User) -> Student {
  claim if succeeds { result.id == user.id and not is_officer(user) }

  if is_officer(user) { fail calls.forbidden("That's only for students.") }
  Student { id: user.id }
}

pub fn own_answers(db: State, me: Student) -> Answers { db.answers_of(me.id) }
