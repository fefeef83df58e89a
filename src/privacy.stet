// Proves which department a caller may read, by calling the queries themselves. Nothing calls this
// code. Add a proof here for each new query that reads a request.
import server/backend { User }
import server/private_rows { Private }
import ./board
import ./estimates
import ./history
import ./holds
import ./jobs
import ./links
import ./lists
import ./requests
import ./roles { Role }
import ./rows { Brief, Event }
import ./state { State }

// These two don't use access.stet, or a slip there would change the rule along with the code.
fn is_on_team(user: User) -> Bool { user.role >= Role.analyst.rank() }

fn may_read(db: State, user: User, department_id: Int) -> Bool {
  is_on_team(user) or db.leads.get(user.id) == department_id
}

type Outcome<T, E> = replied(T) | refused(E)

fn outcome<T, E>(call: fn() -> T fails E) -> Outcome<T, E> {
  :replied(call() catch refusal { return :refused(refusal) })
}

// ## Who gets a reply, and who is refused

pub fn request_opens_just_for_its_readers(db: State, user: User, number: Int, page: Int?) -> Bool
    fails nothing {
  claim result

  is_reader = db.requests.get(number) is some(saved) and may_read(db, user, saved.department_id)
  (outcome(() => requests.one(user, db, number)) is :replied(_)) == is_reader
    and (outcome(() => history.of_request(user, db, number, page: page)) is :replied(_))
      == is_reader
}

pub fn list_opens_just_for_its_readers(db: State, user: User, id: Int) -> Bool fails nothing {
  claim result

  is_reader = db.departments.has(id) and may_read(db, user, id)
  (outcome(() => lists.of_department(user, db, id)) is :replied(_)) == is_reader
    and (outcome(() => history.latest_in(user, db, id)) is :replied(_)) == is_reader
}

pub fn holds_open_just_for_their_readers(db: State, user: User, id: Int, page: Int) -> Bool
    fails nothing {
  claim result

  is_reader = db.departments.has(id) and may_read(db, user, id)
  (outcome(() => holds.in_department(user, db, id, page: page)) is :replied(_)) == is_reader
    and (outcome(() => holds.count_in(user, db, id)) is :replied(_)) == is_reader
    and (outcome(() => holds.anywhere(user, db, page: page)) is :replied(_)) == is_on_team(user)
}

pub fn work_lists_open_just_for_the_team(db: State, user: User, page: Int) -> Bool fails nothing {
  claim result

  (outcome(() => estimates.needed(user, db, page: page)) is :replied(_)) == is_on_team(user)
    and (outcome(() => estimates.count_needed(user, db)) is :replied(_)) == is_on_team(user)
    and (outcome(() => jobs.mine(user, db)) is :replied(_)) == is_on_team(user)
    and (outcome(() => history.latest_anywhere(user, db)) is :replied(_)) == is_on_team(user)
}

pub fn all_requests_are_just_the_readable_ones(db: State, user: User) -> Bool fails nothing {
  claim result

  outcome(() => requests.all(user, db)) is :replied(listed)
    and listed.all(it => may_read(db, user, it.department.id))
    and listed.size == db.requests.all().values().count(it => may_read(db, user, it.department_id))
}

// So to a lead, another department's number is like one that no request has.
pub fn links_are_just_for_readers(db: State, user: User, numbers: Set<Int>, number: Int) -> Bool
    fails nothing {
  claim result

  // `State.invariants` has it proved that words are filed under their own department.
  (owner, department_id) = (db.briefs.get(number)?.owner, db.requests.get(number)?.department_id)
  if owner is not none and owner != department_id.map(id => "{id}") { return true }

  is_reader = owner is not none and department_id is some(id) and may_read(db, user, id)
  outcome(() => links.to_requests(user, db, numbers)) is :replied(found)
    and found.any(it => it.number == number) == (numbers.has(number) and is_reader)
}

// ## Another department's words make no difference to any reply or refusal

// `line` replaces the line of history with that id, such as a comment, or a hold's question or
// answer.
pub data Rewording { number: Int, brief: Brief, line: (Text, Event)? }

pub type Fact = ProofOnly<Bool>

pub fn board_hides_words(db: State, user: User, change: Rewording) -> Fact fails nothing {
  claim result

  goes_unseen(db, user, change, it => board.get(user, it))
}

pub fn all_requests_hide_words(db: State, user: User, change: Rewording) -> Fact fails nothing {
  claim result

  goes_unseen(db, user, change, it => requests.all(user, it))
}

pub fn list_hides_words(db: State, user: User, change: Rewording, id: Int) -> Fact fails nothing {
  claim result

  goes_unseen(db, user, change, it => lists.of_department(user, it, id))
}

pub fn request_hides_words(db: State, user: User, change: Rewording, number: Int) -> Fact
    fails nothing {
  claim result

  goes_unseen(db, user, change, it => requests.one(user, it, number))
}

// The next two queries find their lines by an index, so these cover just the title and details.
pub fn history_hides_words(
  db: State,
  user: User,
  change: Rewording,
  number: Int,
  page: Int?,
) -> Fact fails nothing {
  claim result

  goes_unseen(
    db,
    user,
    Rewording { ..change, line: none },
    it => history.of_request(user, it, number, page: page),
  )
}

pub fn latest_hides_words(db: State, user: User, change: Rewording, id: Int) -> Fact fails nothing {
  claim result

  goes_unseen(db, user, Rewording { ..change, line: none }, it => history.latest_in(user, it, id))
}

pub fn holds_hide_words(db: State, user: User, change: Rewording, id: Int, page: Int) -> Fact
    fails nothing {
  claim result

  goes_unseen(db, user, change, it => holds.in_department(user, it, id, page: page))
}

pub fn links_hide_words(db: State, user: User, change: Rewording, numbers: Set<Int>) -> Fact
    fails nothing {
  claim result

  goes_unseen(db, user, change, it => links.to_requests(user, it, numbers))
}

fn goes_unseen<T, E>(
  db: State,
  user: User,
  change: Rewording,
  ask: fn(State) -> T fails E,
) -> Fact {
  other = secretly_reworded(db, user, change) else return proof_only(true)
  before = outcome(() => ask(db))
  after = outcome(() => ask(other))
  proof_only(identical(before, after))
}

// Returns none unless the request is one that the user may not read.
fn secretly_reworded(db: State, user: User, change: Rewording) -> State? {
  department_id = (try db.requests.get(change.number)).department_id
  if may_read(db, user, department_id) { return none }

  // `State.invariants` has it proved that words are filed under their own department.
  if db.briefs.get(change.number)?.owner != "{department_id}" { return none }

  var other = copy db
  other.briefs.put(change.number, Private("{department_id}", change.brief))
  if change.line is some((id, event))
      and db.history.get((id, change.number))?.owner == "{department_id}" {
    other.history.put((id, change.number), Private("{department_id}", event))
  }

  other
}
