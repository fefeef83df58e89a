// The departments, and the share that the manager gives each.
import calls { Edit }
import unicode
import server/backend { User }
import ./access
import ./rows { Department, DepartmentName, Share }
import ./state { State }

pub data Terms { name: DepartmentName, share: Share }
pub data Listed { key id: Int, terms: Terms, is_retired: Bool }

fn terms_of(department: Department) -> Terms {
  Terms { name: department.name, share: department.share }
}

export query list(user: User, db: State) -> List<Listed> {
  viewer = access.viewer(db, user)
  access.departments(db, viewer)
    .map(it => Listed { id: it.id, terms: terms_of(it), is_retired: it.is_retired })
}

export mutation add(user: User, edit db: State, terms: Terms) -> Int {
  claim if succeeds { db.departments.row(result)?.share == terms.share }

  _ = access.manager(db, user)
  id = db.departments.size() + 1  // No department is ever removed, so this is a new id.
  check_name_is_free(db, id, terms.name)
  db.departments.insert(id, Department { id, name: terms.name, share: terms.share })
  id
}

export mutation update(user: User, edit db: State, id: Int, change: Edit<Terms>) -> Terms {
  claim if succeeds {
    (old db).departments.row(id) is some(was)
      and change.over(terms_of(was)) returns typed
      and db.departments.row(id)?.share == typed.share
  }

  saved = access.department(db, access.manager(db, user), id)
  terms = change.over(terms_of(saved))
  check_name_is_free(db, id, terms.name)
  db.departments.put(id, Department { ..saved, name: terms.name, share: terms.share })
  terms
}

export mutation set_retired(user: User, edit db: State, id: Int, is_retired: Bool) {
  viewer = access.manager(db, user)
  saved = access.department(db, viewer, id)
  has_open_requests = access.requests(db, viewer)
    .any(it => it.department_id == id and it.stage is :waiting | :started(_))
  if is_retired and has_open_requests {
    fail calls.invalid("{saved.name} still has open requests. Finish or decline them first.")
  }

  db.departments.put(id, Department { ..saved, is_retired })
}

fn check_name_is_free(db: State, id: Int, name: Str) {
  for other in db.departments.all().values() {
    if other.id != id and unicode.name_key(other.name) == unicode.name_key(name) {
      fail calls.invalid("There's already a department called {other.name}.", field: "name")
    }
  }
}
