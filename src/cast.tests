// The people and departments that most scenes begin with, and the way to add others.
import test_tabs { BrowserTab }
import server/scenarios {
  Checkpoint, TestClient, anonymous, as_user, becomes_true, checkpoint, last_as_reply,
}
import ./account
import ./departments { Terms }
import ./people { Post }
import ./reset
import ./roles { Role }
import ./rows { Share }

// Fay leads Finance. Sam leads Sales, which has a share of 1. Ana is an analyst.
pub data Cast { manager: TestClient, ana: TestClient, fay: TestClient, sam: TestClient }

pub const finance = 1
pub const sales = 2

pub fn cast(finance_share: Share = 2) -> Cast {
  manager = signed_in("manager")
  fay = lead_of(add_department(manager, "Finance", finance_share), "fay")
  sam = lead_of(add_department(manager, "Sales", 1), "sam")
  Cast { manager, ana: invited("ana").0, fay, sam }
}

pub fn add_department(manager: TestClient, name: Str, share: Share) -> Int {
  manager.send(Server.departments.add(Terms { name, share }))
}

// Returns someone whom the manager has invited, and their account's id.
pub fn invited(name: Str, role: Role = :analyst, department_id: Int? = none) -> (TestClient, Text) {
  (manager, since) = (signed_in("manager"), checkpoint())
  manager.send(Server.people.invite(name, "{name}@example.com", Post { role, department_id }))
  anonymous().send(Server.reset.set_password(mailed_code(name, since), "a-password"))
  (signed_in(name), id_of(manager, name))
}

pub fn lead_of(department_id: Int, name: Str) -> TestClient {
  invited(name, :lead, department_id).0
}

pub fn id_of(staff: TestClient, name: Str) -> Text {
  everyone = staff.send(Server.people.list())
  copy (everyone.first_where(it => it.email == "{name}@example.com") else panic("not listed")).id
}

// The settings in `play` add a manager, who is `signed_in("manager")`.
pub fn signed_in(name: Str) -> TestClient {
  signing_in = Server.account.sign_in("{name}@example.com", "a-password")
  as_user(name).with_login(anonymous().post_call(signing_in))
}

pub fn sign_in_by_form(tab: BrowserTab, name: Str, password: Str) {
  tab.type("Email", "{name}@example.com")
  tab.type("Password", password)
  tab.click("Sign in")
}

// Returns the code in the newest mail to them, which starts with that or with a link that ends in
// it.
pub fn mailed_code(name: Str, since: Checkpoint) -> Text {
  to_them: Text = "MAIL {name.lower_ascii()}@example.com"
  expect becomes_true(20s, () => not since.outgoing_calls(to_them).is_empty())
  line = copy last_as_reply(since.outgoing_calls(to_them)).body.lines()[0]
  Text(line.cut('#').1 else line)
}
