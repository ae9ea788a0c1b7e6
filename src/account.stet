// Signing in, and a user's own account. Nobody joins by themselves: they're invited.
import calls { Edit }
import server/backend { Password, Session, User }
import ./roles { Role }
import ./state { database, State }

pub type UserName = state.UserName

export query my_name(user: User, db: State) -> UserName? { db.account_name(user.id) }

export mutation rename(user: User, edit db: State, change: Edit<UserName?>) -> UserName? {
  name = change.over(db.account_name(user.id))
    else fail calls.invalid("Enter a name of up to 100 characters.")
  db.names.put(user.id, name)
  name
}

export query is_staff(user: User) -> Bool { user.role >= Role.intermediary.rank() }
export query is_admin(user: User) -> Bool { user.role >= Role.admin.rank() }

export mutation sign_in(edit session: Session, email: Text, password: Password) by anyone {
  safe to repeat

  backend.sign_in(edit session, email, password, database)
}

export mutation change_password(
  edit session: Session,
  user: User,
  old_password: Password,
  new_password: Password,
) {
  backend.change_password(edit session, user, old_password, new_password, database, (_, _) => {})
}
