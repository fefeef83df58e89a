// Signing in, and a user's own account. Nobody joins by themselves: a manager invites them.
import calls { Edit }
import server/backend { Password, Session, User }
import ./access
import ./entitled
import ./roles { Role }
import ./rows { UserName }
import ./state { database, State }

pub fn name_of(db: State, user_id: Str) -> UserName { db.names.get(user_id) else "Someone" }

pub data Me { id: Text, name: UserName, role: Role, department_id: Int?, may_add: Bool }

export query me(user: User, db: State) -> Me {
  claim succeeds and result.may_add == entitled.to_add(db, user)

  Me {
    id: user.id,
    name: name_of(db, user.id),
    role: roles.with_rank(user.role),
    department_id: db.leads.get(user.id),
    may_add: access.may_add(db, access.viewer(db, user)),
  }
}

export mutation rename(user: User, edit db: State, name: Edit<UserName>) -> UserName {
  claim if succeeds {
    name.over(name_of(old db, user.id)) returns typed and db.names.row(user.id) == typed
  }

  change_name(edit db, access.manager(db, user).id, name)
}

// Returns the name as it was saved.
pub fn change_name(edit db: State, user_id: Text, name: Edit<UserName>) -> UserName {
  claim identical(db, State { ..old db, names: db.names })
  claim every id: Text { id == user_id or db.names.row(id) == (old db).names.row(id) }

  new_name = name.over(name_of(db, user_id))
  db.names.put(user_id, new_name)
  new_name
}

export mutation sign_in(edit session: Session, email: Text, password: Password) by anyone {
  safe to repeat

  backend.sign_in(edit session, email, password, database)
}

export mutation change_password(
  edit session: Session,
  user: User,
  old_password: Password,
  new_password: Password,
) {
  backend.change_password(edit session, user, old_password, new_password, database, (_, _) => {})
}
