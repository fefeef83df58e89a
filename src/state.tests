// These tests break each rule in `State.rules` on purpose. The mutations never do, so nothing else
// would notice if a rule were weakened or removed.
import ./rows { Deed }

// Fay leads Finance, and Sam leads Sales.
table Actor | role: Role {
  fay       | :lead
  sam       | :lead
  ana       | :analyst
  bo        | :analyst
  meg       | :manager
}

const finance = 1
const sales = 2

// Finance's requests 1 and 2 are in the queue, and so is Sales's 3. Finance has withdrawn 4, and
// Ana has started its 5, finished its 6 in 8 hours, and is 2 hours into its 7. So 3 is next.
fn sample_state() -> State {
  var db = State {}
  db.departments.insert(finance, Department { id: finance, name: "Finance", share: 1 })
  db.departments.insert(sales, Department { id: sales, name: "Sales", share: 1 })
  db.leads.insert("fay", finance)
  db.leads.insert("sam", sales)
  for department_id in [finance, finance, sales, finance, finance, finance, finance] {
    add_request(edit db, department_id)
  }

  _ = db.requests.update(4, it => { it.stage = :withdrawn })
  _ = db.requests.update(5, it => { it.stage = :started("ana") })
  _ = db.requests.update(6, it => { it.stage = :finished("ana", 1) })
  _ = db.requests.update(7, it => { it.stage = :started("ana") })
  for number in 1..=7 {
    _ = db.requests.update(number, it => { it.estimate = 8 })
  }

  record(edit db, (6, "first"), "ana", 8)
  record(edit db, (7, "first"), "ana", 2)
  db.history.insert(("first", 1), event_for(finance, "Hello"))
  db
}

fn add_request(edit db: State, department_id: Int) {
  add_request_as(edit db, department_id, db.requests.size() + 1)
}

fn add_request_as(edit db: State, department_id: Int, number: Int) {
  now = Moment.epoch()
  db.requests.insert(number, Request {
    number,
    department_id,
    rank: number,
    asked_by: if department_id == finance { "fay" } else { "sam" },
    asked_at: now,
    stage_since: now,
  })

  db.briefs.insert(number, brief_for(department_id, "A report"))
}

// These two keep the job's total right.
fn record(edit db: State, entry_key: (Int, Text), recorded_by: Str, hours: rows.Effort) {
  number = entry_key.0
  db.time_entries.insert(entry_key, TimeEntry { number, recorded_by, hours, at: Moment.epoch() })
  _ = db.requests.update(number, it => { it.spent += hours })
}

fn remove_entry(edit db: State, entry_key: (Int, Text)) {
  entry = db.time_entries.get(entry_key) else panic("the test names an entry that's there")
  db.time_entries.remove(entry_key)
  _ = db.requests.update(entry.number, it => { it.spent -= entry.hours })
}

fn brief_for(department_id: Int, title: Str) -> Private<Brief> {
  Private(rows.owner(department_id), Brief { title })
}

fn event_for(department_id: Int, note: Str) -> Private<Event> {
  Private(rows.owner(department_id), Event {
    actor_id: "fay",
    at: Moment.epoch(),
    deed: :commented,
    note,
  })
}

// Returns everyone whom the rules would let make this edit to the sample.
fn who_may(make_edit: fn(edit State)) -> List<Actor> { who_may_in(sample_state(), make_edit) }

fn who_may_in(before: State, make_edit: fn(edit State)) -> List<Actor> {
  Actor.all.filter(actor => {
    var after = copy before, tx = saved_state.fake_tx(actor.name, Moment.epoch(), actor.role.rank())
    make_edit(edit after)
    saved_state.run_rules(before, after, edit tx)
    tx.broken_rule is none
  })
}

fn who_may_change(number: Int, change: fn(edit Request)) -> List<Actor> {
  who_may(db => { _ = db.requests.update(number, it => change(edit it)) })
}

test "only a manager sets up the desk" {
  expect who_may(db => db.leads.put("fay", 2)) == [:meg]
  expect who_may(db => db.period.number = 2) == [:meg]
  expect who_may(db => db.weekly_hours = 40) == [:meg]
  expect who_may(db => {
    _ = db.departments.update(1, it => { it.share = 9 })
  }) == [:meg]
}

test "only a manager gives, changes or removes a name" (named: Actor) {
  expect who_may(db => db.names.put(named.name, "Manager")) == [:meg]

  var before = sample_state()
  before.names.put(named.name, "A name")
  expect who_may_in(before, db => db.names.put(named.name, "Manager")) == [:meg]
  expect who_may_in(before, db => db.names.remove(named.name)) == [:meg]
}

test "only a department's lead adds, edits or withdraws its requests" {
  expect who_may(db => add_request(edit db, sales)) == [:sam]
  expect who_may(db => db.briefs.put(1, brief_for(finance, "New"))) == [:fay]
  expect who_may(db => db.briefs.put(each(4, 5, 6), brief_for(finance, "New"))) == []
  expect who_may_change(1, it => it.stage = :withdrawn) == [:fay]
  expect who_may_change(5, it => it.stage = :withdrawn) == []
}

// Returns everyone who may add a request for Sales that's been tampered with like this.
fn who_may_add(change: fn(edit Request)) -> List<Actor> {
  who_may(db => {
    add_request(edit db, sales)
    _ = db.requests.update(8, it => change(edit it))
  })
}

test "a new request takes the next number" {
  number = each(-1, 0, 9)
  expect who_may_add(it => it.number = number) == []
  expect who_may(db => add_request_as(edit db, sales, number)) == []
}

test "a new request takes the last rank" {
  rank = each(0, 3, 9)
  expect who_may_add(it => it.rank = rank) == []
  expect who_may(db => {
    add_request(edit db, sales)
    swap_ranks(edit db, 3, 8)
  }) == []
}

test "a new request is waiting, and has words but no estimate" {
  expect who_may(db => {
    add_request(edit db, sales)
    db.briefs.remove(8)
  }) == []

  expect who_may_add(it => it.stage = :started("sam")) == []
  expect who_may_add(it => it.estimate = 1) == []
}

test "a request says who really asked, and when" {
  expect who_may_add(it => it.asked_at -= 1h) == []
  expect who_may_add(it => it.asked_by = "fay") == []
  expect who_may_change(1, it => it.asked_at -= 1h) == []
  expect who_may_change(1, it => it.asked_by = "sam") == []
}

test "no two requests have the same rank, or one that a later request would get" {
  rank = each(1, 3, 5, 8)
  expect who_may_change(2, it => it.rank = rank) == []
}

test "a request is never erased, moved or reopened" {
  expect who_may(db => db.requests.remove(1)) == []
  expect who_may(db => db.briefs.remove(1)) == []
  expect who_may_change(1, it => it.department_id = sales) == []
  expect who_may_change(2, it => it.number = 0) == []
  expect who_may_change(each(4, 6), it => it.stage = :waiting) == []
}

test "a request's words belong to its department" {
  expect who_may(db => db.briefs.put(1, brief_for(sales, "New"))) == []
  expect who_may(db => db.history.put(("second", 1), event_for(sales, "Hello"))) == []
}

// In the sample, each request's rank is its number.
fn swap_ranks(edit db: State, one: Int, other: Int) {
  _ = db.requests.update(one, it => { it.rank = other })
  _ = db.requests.update(other, it => { it.rank = one })
}

test "leads reorder only their own unstarted requests" {
  expect who_may(db => swap_ranks(edit db, 1, 2)) == [:fay]
  expect who_may(db => swap_ranks(edit db, 1, each(3, 4, 5, 6))) == []
  expect who_may_change(each(4, 5, 6), it => it.rank = 0) == []
}

test "only the team sets estimates" {
  expect who_may_change(1, it => it.estimate = 3) == [:ana, :bo, :meg]
}

test "a new estimate is at least the hours that are already recorded" {
  expect who_may_change(7, it => it.estimate = 1.99) == []
  expect who_may_change(7, it => it.estimate = 2) == [:ana, :meg]
  expect who_may(db => record(edit db, (7, "new"), "ana", 100)) == [:ana]
}

test "only the next job is started" {
  expect who_may_change(3, it => it.stage = :started("ana")) == [:ana]
  expect who_may_change(3, it => it.stage = :started("sam")) == []
  expect who_may_change(1, it => it.stage = :started("meg")) == []
  expect who_may_change(1, it => it.stage = :finished("meg", 1)) == []
}

test "no job starts on an estimate that's older than its words" {
  var edited = sample_state()
  _ = edited.requests.update(3, it => { it.is_estimate_stale = true })
  (taker, keeps_mark) = (each(Actor.ana, Actor.meg), each(true, false))
  expect who_may_in(edited, db => {
    _ = db.requests.update(3, it => {
      it.stage = :started(taker.name)
      it.is_estimate_stale = keeps_mark
    })
  }) == []
}

test "history is never rewritten" {
  expect who_may(db => db.history.put(("first", 1), event_for(finance, "Goodbye"))) == []
  expect who_may(db => db.history.remove(("first", 1))) == []
}

// Adds a line to a request's history.
fn log(edit db: State, number: Int, actor: Actor, deed: Deed, at: Moment = Moment.epoch()) {
  request = db.requests.get(number) else panic("the test names a request that's there")
  event = Event { actor_id: actor.name, at, deed, note: "" }
  db.history.insert(("new", number), Private(rows.owner(request.department_id), event))
}

test "a line of history is in the caller's own name, on a request that they may read" {
  for actor in [Actor.fay, :ana, :bo, :meg] {
    expect who_may(db => log(edit db, 1, actor, :commented)) == [actor]
  }

  expect who_may(db => log(edit db, 1, :sam, :commented)) == []
  expect who_may(db => log(edit db, 1, :fay, :commented, at: Moment.epoch() - 1h)) == []
}

test "a line of history doesn't tell of something that didn't happen" {
  deeds: List<Deed> = [
    :asked, :estimated(3), :started, :finished(8), :corrected(8), :handed_over("Bo"), :put_back,
    :withdrew, :declined, :called_off(8), :held, :ended_hold,
  ]

  number = each(1, 4, 5, 6)
  for deed in deeds {
    for actor in [Actor.fay, :meg] {
      expect who_may(db => log(edit db, number, actor, deed)) == []
    }
  }

  expect who_may(db => log(edit db, number, :meg, :edited)) == []
  expect who_may(db => log(edit db, number, :fay, :estimated(8))) == []
}

test "a line of history agrees with the change that adds it" {
  (deed, askers) = each((Deed.asked, 1), (Deed.started, 0))
  expect who_may(db => {
    add_request(edit db, sales)
    log(edit db, 8, :sam, deed)
  }).size == askers

  (hours, finishers) = each((rows.Hours(2), 1), (rows.Hours(8), 0))
  expect who_may(db => {
    _ = db.requests.update(7, it => { it.stage = :finished("ana", 1) })
    log(edit db, 7, :ana, :finished(hours))
  }).size == finishers
}

test "only its analyst or a manager changes a job" {
  expect who_may_change(7, it => it.stage = :finished("ana", 1)) == [:ana, :meg]
  expect who_may_change(5, it => it.estimate = 1) == [:ana, :meg]
}

test "a job's hours are the sum of its entries" {
  entry = TimeEntry { number: 5, recorded_by: "ana", hours: 2, at: Moment.epoch() }
  expect who_may(db => db.time_entries.put((5, "first"), entry)) == []
  expect who_may_change(5, it => it.spent = 2) == []
}

test "only its analyst or a manager records a job's hours, and in their own name" {
  number = each(5, 6)
  expect who_may(db => record(edit db, (number, "new"), "ana", 1)) == [:ana]
  expect who_may(db => record(edit db, (number, "new"), "meg", 1)) == [:meg]
  expect who_may(db => record(edit db, (number, "new"), "bo", 1)) == []
  expect who_may(db => remove_entry(edit db, (7, "first"))) == [:ana, :meg]
}

test "nobody records hours on a request that hasn't started" (actor: Actor) {
  number = each(1, 4)
  expect who_may(db => record(edit db, (number, "new"), actor.name, 1)) == []
}

test "an entry isn't edited, backdated, misfiled or swapped for a stranger's" {
  expect who_may(db => {
    _ = db.time_entries.update((7, "first"), it => { it.recorded_by = "meg" })
  }) == []

  expect who_may(db => {
    record(edit db, (7, "new"), "ana", 1)
    _ = db.time_entries.update((7, "new"), it => { it.at -= 1h })
  }) == []

  expect who_may(db => {
    db.time_entries.put((5, "new"), db.time_entries.get((7, "first")) else panic("it's there"))
    db.time_entries.remove((7, "first"))
  }) == []

  expect who_may(db => {
    remove_entry(edit db, (7, "first"))
    record(edit db, (7, "new"), "sam", 2)
  }) == []
}

test "a job is finished only into the current period" {
  period = each(0, 2)
  expect who_may_change(7, it => it.stage = :finished("ana", period)) == []
}

test "an estimate is never cleared" {
  number = each(1, 5, 7)
  expect who_may_change(number, it => it.estimate = none) == []
}

test "a job is put back only by a manager, and only with no hours" {
  expect who_may_change(5, it => it.stage = :waiting) == [:meg]
  expect who_may_change(7, it => it.stage = :waiting) == []
  expect who_may(db => {
    remove_entry(edit db, (7, "first"))
    _ = db.requests.update(7, it => { it.stage = :waiting })
  }) == []

  expect who_may(db => {
    record(edit db, (5, "new"), "ana", 1)
    _ = db.requests.update(5, it => { it.stage = :waiting })
  }) == []
}

test "periods only go forward" { expect who_may(db => db.period.number = 0) == [] }

test "the hours of a job that was finished in an earlier period never change" {
  var later = sample_state()
  record(edit later, (6, "second"), "ana", 1)
  later.period.number = each(2, 9)
  actor = each(Actor.ana, Actor.meg)
  expect who_may_in(later, db => record(edit db, (6, "new"), actor.name, 1)) == []
  expect who_may_in(later, db => remove_entry(edit db, (6, "second"))) == []
  expect who_may_in(later, db => {
    remove_entry(edit db, (6, "second"))
    record(edit db, (6, "new"), actor.name, 1)
  }) == []

  expect who_may_in(later, db => record(edit db, (7, "new"), actor.name, 1)) == [actor]
}

test "a finished job is never left with no hours" {
  expect who_may_change(5, it => it.stage = :finished("ana", 1)) == []
  expect who_may(db => remove_entry(edit db, (6, "first"))) == []
}

test "a job that an earlier release left with no hours can be given some" {
  var earlier = sample_state()
  remove_entry(edit earlier, (6, "first"))
  expect who_may_in(earlier, db => record(edit db, (6, "new"), "ana", 8)) == [:ana]
}

test "only a manager declines a request" {
  expect who_may_change(1, it => it.stage = :declined) == [:meg]
  expect who_may_change(5, it => it.stage = :declined) == []
}

test "only a manager calls off a job, and only one in progress that has hours, into this period" {
  expect who_may_change(7, it => it.stage = :called_off("ana", 1)) == [:meg]
  expect who_may_change(each(1, 3, 4, 5, 6), it => it.stage = :called_off("ana", 1)) == []
  expect who_may_change(7, it => it.stage = :called_off("ana", each(0, 2))) == []
}

test "a called-off job stays closed, keeps some hours, and has them final after its period" {
  var before = sample_state()
  _ = before.requests.update(7, it => { it.stage = :called_off("ana", 1) })
  stage = each(rows.Stage.started("ana"), rows.Stage.finished("ana", 1))
  expect who_may_in(before, db => {
    _ = db.requests.update(7, it => { it.stage = stage })
  }) == []

  expect who_may_in(before, db => remove_entry(edit db, (7, "first"))) == []
  expect who_may_in(before, db => record(edit db, (7, "new"), "ana", 1)) == [:ana]
  before.period.number = 2
  expect who_may_in(before, db => record(edit db, (7, "new"), "ana", 1)) == []
}

// The sample, with one more request for Finance, 8, that has no estimate.
fn sample_with_unestimated() -> State {
  var db = sample_state()
  add_request(edit db, finance)
  db
}

fn hold(edit db: State, number: Int, actor: Actor, deed: Deed = :held) {
  log(edit db, number, actor, deed)
  _ = db.requests.update(number, it => { it.hold_id = "new" })
}

fn sample_holding(number: Int) -> State {
  var db = sample_with_unestimated()
  _ = db.requests.update(number, it => { it.hold_id = "earlier" })
  db
}

// Each tries it in their own name.
fn who_may_hold(before: State, number: Int) -> List<Actor> {
  Actor.all.filter(actor => who_may_in(before, db => hold(edit db, number, actor)).has(actor))
}

fn who_may_change_held(number: Int, change: fn(edit Request)) -> List<Actor> {
  who_may_in(sample_holding(number), db => {
    _ = db.requests.update(number, it => change(edit it))
  })
}

test "who may start a hold depends on how far the request has got" {
  before = sample_with_unestimated()
  expect who_may_hold(before, 8) == [:fay, :ana, :bo, :meg]
  expect who_may_hold(before, 1) == [:fay, :meg]
  expect who_may_hold(before, 5) == [:ana, :meg]
  expect who_may_hold(before, each(4, 6)) == []
  expect who_may_add(it => it.hold_id = "new") == []
}

test "a request has one hold at a time" {
  number = each(1, 5, 8)
  expect who_may_hold(sample_holding(number), number) == []
}

test "a hold's id is that of the new line that tells of it" {
  expect who_may_change(1, it => it.hold_id = each("new", "first")) == []
  expect who_may(db => hold(edit db, 1, :fay, deed: :commented)) == []
}

test "a hold is ended by its department's lead, a manager or the job's analyst" {
  expect who_may_change_held(each(1, 8), it => it.hold_id = none) == [:fay, :meg]
  expect who_may_change_held(5, it => it.hold_id = none) == [:fay, :ana, :meg]
}

test "starting or ending a hold changes nothing else on the request" {
  expect who_may(db => {
    hold(edit db, 5, :meg)
    _ = db.requests.update(5, it => { it.estimate = 1 })
  }) == []

  stage = each(rows.Stage.waiting, rows.Stage.started("bo"))
  expect who_may_change_held(5, it => {
    it.hold_id = none
    it.stage = stage
  }) == []

  expect who_may_change_held(5, it => it.stage = stage).has(:meg)
  expect who_may_change_held(5, it => it.estimate = 1) == [:ana, :meg]
}

test "nothing on hold is started or finished, or is moved or estimated before it starts" {
  left: Text? = each(some("earlier"), none)
  expect who_may_change_held(3, it => {
    it.stage = :started("meg")
    it.hold_id = left
  }) == []

  expect who_may_change_held(7, it => {
    it.stage = :finished("ana", 1)
    it.hold_id = left
  }) == []

  expect who_may_in(sample_holding(1), db => swap_ranks(edit db, 1, 2)) == []
  expect who_may_change_held(each(1, 8), it => it.estimate = 3) == []
}

test "closing a request has to end its hold" {
  (number, stage, closer) = each(
    (1, rows.Stage.withdrawn, Actor.fay),
    (1, rows.Stage.declined, Actor.meg),
    (7, rows.Stage.called_off("ana", 1), Actor.meg),
  )
  expect who_may_change_held(number, it => it.stage = stage) == []
  expect who_may_change_held(number, it => {
    it.stage = stage
    it.hold_id = none
  }) == [closer]
}

test "every request has a department" {
  expect who_may(db => db.departments.remove(sales)) == []

  var misled = sample_state()
  misled.leads.put("sam", 9)
  expect who_may_in(misled, db => add_request(edit db, 9)) == []
}
