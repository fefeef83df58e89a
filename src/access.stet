// Who may see and do what. Queries and mutations get their rows from these functions, and don't
// test the user themselves.
import calls
import server/backend { User }
import ./roles { Role }
import ./rows { Department }
import ./state { State }

// Someone who has a place at the desk. Only this module can make one.
pub check Viewer { pub readonly id: Text, role: Role }

pub fn viewer(_db: State, user: User) -> Viewer {
  Viewer { id: user.id, role: roles.with_rank(user.role) }
}

pub fn manager(db: State, user: User) -> Viewer {
  found = viewer(db, user)
  if found.role != :manager { fail calls.forbidden("Only a manager can do that.") }
  found
}

// ## Departments
// Everyone at the desk may see every department's name and share.

pub fn departments(db: State, _viewer: Viewer) -> List<Department> { db.departments.all().values() }

pub fn department(db: State, _viewer: Viewer, id: Int) -> Department {
  db.departments.get(id) else fail calls.not_found("There's no such department.")
}
