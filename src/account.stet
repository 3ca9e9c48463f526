// Signing in, and a user's own account.
import calls { Edit }
import server/backend { Password, Session, User }
import ./roles { Role }
import ./state { database, State }

pub type UserName = state.UserName

pub fn name_of(db: State, user_id: Str) -> Text {
  db.names.get(user_id) else "Someone who was removed"
}

export query my_name(user: User, db: State) -> Text { name_of(db, user.id) }

// The first admin is called "Admin", and a painter may have misspelled a relative's name.
export mutation rename(user: User, edit db: State, edited: Edit<UserName>) -> UserName {
  name = edited.over(name_of(db, user.id))
  db.names.put(user.id, name)
  name
}

export query is_painter(user: User) -> Bool { user.role >= Role.painter.rank() }
export query is_admin(user: User) -> Bool { user.role >= Role.admin.rank() }

// Everyone is invited, so the page never calls this. It's only here to tell a caller so.
export mutation join(
  edit _: Session,
  name: UserName,
  email: Text,
  password: Password,
  code: Text?,
) by anyone {
  safe to repeat

  // A call sends its arguments by these names, so they stay.
  _ = (name, email, password, code)
  fail calls.forbidden("You need an invitation to join.")
}

export mutation sign_in(edit session: Session, email: Text, password: Password) by anyone {
  safe to repeat

  backend.sign_in(edit session, email, password, database)
}

export mutation change_password(
  edit session: Session,
  user: User,
  old_password: Password,
  new_password: Password,
) {
  backend.change_password(edit session, user, old_password, new_password, database, (_, _) => {})
}
