// Signing in, and a user's own account. People get one by invitation (people.stet).
import server/backend { Password, Session, User }
import ./access
import ./roles { Role }
import ./state { database, State }

pub type UserName = state.UserName

pub fn name_of(db: State, user_id: Str) -> Text { db.names.get(user_id) else "" }

// Who is signed in, and what the page should offer them.
pub data Me { name: Text, role: Role, may_develop: Bool, may_protect: Bool, may_plan: Bool }

export query me(user: User, db: State) -> Me {
  Me {
    name: name_of(db, user.id),
    role: roles.with_rank(user.role),
    may_develop: access.is_allowed(user, :develop),
    may_protect: access.is_allowed(user, :protect),
    may_plan: access.is_allowed(user, :plan),
  }
}

export mutation sign_in(edit session: Session, email: Text, password: Password) by anyone {
  safe to repeat

  backend.sign_in(edit session, email, password, database)
}

export mutation change_password(
  edit session: Session,
  user: User,
  old_password: Password,
  new_password: Password,
) {
  backend.change_password(edit session, user, old_password, new_password, database, (_, _) => {})
}
