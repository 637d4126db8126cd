// Joining, signing in, and a user's own account.
import calls
import server/backend { Password, Session, User }
import ./access
import ./account_mail
import ./join_domains
import ./roles { Role }
import ./state { database, State }

pub type UserName = state.UserName

pub fn check_new_name(name: Str) {
  if not state.is_readable(name) {
    fail calls.invalid("Enter a name with at least one letter or digit.", field: "name")
  }
}

pub fn name_of(db: State, user_id: Str) -> Text { db.names.get(user_id) else "" }

pub fn email_of(user_id: Str) -> Text { database.members().get(user_id)?.name else "" }

export query my_name(user: User, db: State) -> Text { name_of(db, user.id) }

export query is_officer(user: User) -> Bool { access.is_officer(user) }
export query is_admin(user: User) -> Bool { user.role >= Role.admin.rank() }

// The page calls this twice: the first call mails a code, and the second brings it. Without that, a
// stranger could take someone's address, and pass for them with the housing office. Their name is
// saved in the transaction that adds their account.
export mutation join(
  edit session: Session,
  name: UserName,
  email: Text,
  password: Password,
  code: Text?,
) by anyone {
  safe to repeat

  join_domains.check(email)
  check_new_name(name)
  account_mail.check_can_send()
  backend.sign_up_with_code(edit session, email, password, code, database, (draft, user) => {
    draft.state.names.insert(user.id, name)
  })
}

export mutation sign_in(edit session: Session, email: Text, password: Password) by anyone {
  safe to repeat

  backend.sign_in(edit session, email, password, database)
}

export mutation change_password(
  edit session: Session,
  user: User,
  old_password: Password,
  new_password: Password,
) {
  backend.change_password(edit session, user, old_password, new_password, database, (_, _) => {})
}
