// What managers do to other people's accounts. They can demote or disable each other, but nobody
// can change their own account, so a manager is always left.
//
// Nothing here sets a password or an address, since whoever can do that can sign in as anyone, and
// read what's private to them. People choose their own passwords, by a link that's mailed to them.
import calls { Edit }
import fields
import server/backend { After, Staff, Tx, User }
import server/members
import server/password_reset
import ./access
import ./account
import ./account_mail
import ./roles
import ./roles { Role }
import ./rows { UserName }
import ./state { database, State }

// If the role went to whoever joined first, a stranger could take over a new server. If no manager
// can sign in, a new ADMIN_EMAIL adds another, who can then disable the old ones.
pub fn add_first_manager() {
  members.add_admin_from_env_with(
    "ADMIN_EMAIL",
    "ADMIN_PASSWORD",
    database,
    Role.manager.rank(),
    (draft, manager) => {
      // The library says so, but the proof that only a manager gives a name can't see it.
      if draft.tx.role < Role.manager.rank() { panic("this change is the new manager's own") }
      draft.state.names.insert(manager.id, "Manager")
    },
  )
}

// What someone does at the desk. A lead has a department, and nobody else does.
pub data Post { role: Role, department_id: Int? = none }

pub type Presence = active | invited | disabled

pub data Person {
  key id: Text,
  name: UserName,
  email: Text,
  post: Post,
  department: Text,
  presence: Presence,
  may_change: Bool,
}

pub Post is fields.Fields
pub Person is fields.Fields

export query list(staff: Staff) -> List<Person> {
  db = database.state()
  database.members().list().items.map(member => {
    post = post_of(db, member)
    Person {
      id: member.id,
      name: account.name_of(db, member.id),
      email: member.name,
      post,
      department: department_name(db, post) else "",
      presence: if member.disabled {
        :disabled
      } else if member.invited {
        :invited
      } else {
        :active
      },
      may_change: member.id != staff.id,
    }
  })
}

fn post_of(db: State, member: members.Member) -> Post {
  Post { role: roles.with_rank(member.role), department_id: db.leads.get(member.id) }
}

fn department_name(db: State, post: Post) -> Text? {
  db.departments.get(try post.department_id)?.name
}

// Saves someone's role and their department together, and returns the post as it was saved.
fn appoint(staff: Staff, edit db: State, edit tx: Tx, id: Str, post: Post) -> Post {
  members.set_role(edit tx, id, post.role.rank(), members.as_staff(staff), database)
  if post.role is not :lead {
    db.leads.remove(id)
    return Post { role: post.role }
  }

  if post.department_id is some(department_id) and db.departments.has(department_id) {
    db.leads.put(id, department_id)
    return post
  }

  fail calls.invalid("Choose the department that they lead.", field: "department_id")
}

// Adds a member, and mails them a link. Until they've used it, inviting them again sends a new one.
// Checking the mail settings needs a port, which a transaction can't use. So this returns `After`,
// and Invitation's `save` is the transaction.
export mutation invite(_: Staff, name: UserName, email: Text, post: Post) -> After<Invitation, ()> {
  account_mail.check_can_send()
  After(Invitation { name, email, post })
}

data Invitation { name: UserName, email: Text, post: Post }

Invitation is backend.Change {
  fn save(self, staff: Staff, edit db: State, edit tx: Tx) {
    member = password_reset.invite(edit tx, @email, members.as_staff(staff), database)
    _ = appoint(staff, edit db, edit tx, member.id, @post)
    db.names.put(member.id, @name)
  }
}

// This takes just an id, so that a screen that's out of date can't bring back an old role, or an
// invitation that has been withdrawn.
export mutation send_new_link(_: Staff, id: Text) -> After<NewLink, ()> {
  account_mail.check_can_send()
  After(NewLink { id })
}

data NewLink { id: Text }

NewLink is backend.Change {
  fn save(self, staff: Staff, edit _db: State, edit tx: Tx) {
    email = copy member_with(tx, @id).name
    _ = password_reset.invite(edit tx, email, members.as_staff(staff), database)
  }
}

fn member_with(tx: Tx, id: Str) -> members.Member {
  tx.members.get(id) else fail calls.not_found("That person no longer has an account.")
}

// Removes someone who hasn't accepted, which ends their link and frees their address.
export mutation withdraw(staff: Staff, edit db: State, edit tx: Tx, id: Text) {
  members.withdraw_invitation(edit tx, id, members.as_staff(staff), database)
  db.names.remove(id)
  db.leads.remove(id)
}

// This doesn't take `Staff`, whose refusal wouldn't say who can change a name.
export mutation rename(
  user: User,
  edit db: State,
  edit tx: Tx,
  id: Text,
  name: Edit<UserName>,
) -> UserName {
  claim if succeeds {
    name.over(account.name_of(old db, id)) returns typed and db.names.row(id) == typed
  }

  _ = access.manager(db, user)
  _ = member_with(tx, id)
  account.change_name(edit db, id, name)
}

export mutation set_post(
  staff: Staff,
  edit db: State,
  edit tx: Tx,
  id: Text,
  change: Edit<Post>,
) -> Post {
  member = member_with(tx, id)
  if id == staff.id {
    fail calls.forbidden("Ask another manager to change your role.")
  }

  appoint(staff, edit db, edit tx, id, change.over(post_of(db, member)))
}

// For someone who has left. They're signed out and can't sign in, and their rows stay.
export mutation set_disabled(
  staff: Staff,
  edit _db: State,
  edit tx: Tx,
  id: Text,
  is_disabled: Bool,
) {
  if is_disabled {
    members.disable(edit tx, id, members.as_staff(staff), database)
  } else {
    members.enable(edit tx, id, members.as_staff(staff), database)
  }
}
