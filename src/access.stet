// Who may see and do what. Queries and mutations ask these functions, and don't test the user
// themselves. An export that's only for the housing office takes `Staff` instead.
import server/backend { User }
import ./roles { Role }

pub fn is_officer(user: User) -> Bool { user.role >= Role.officer.rank() }
