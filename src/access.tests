import calls { Edit }
import server/access_test { Customer }
import server/request_search
import server/scenarios { Reply, TestClient, anonymous }
import server/two_worlds
import ./account
import ./cast { Cast, add_department, cast, id_of, invited, lead_of, signed_in }
import ./history
import ./jobs
import ./links
import ./lists
import ./main { play }
import ./people { Post }
import ./requests
import ./steps {
  ask, comment_on, end_hold, estimate, finish_in, hold, progress, queue_up, start_job,
}
import ./timesheet
import ./wordings { Wording }

// This finds each export by itself, and fails if a lead can see or change what's another
// department's, or if anyone can use what's only for a higher role.
test "each route keeps departments apart" with scenarios {
  set_time_limit(5m)
  access_test.run(play, set_up_department, [
    :shared("/_calls/reset/*"),
    :shared("/_calls/departments/list /_calls/planning/get"),
    // A place in the queue is meant to depend on other departments. A test below shows that these
    // routes give away none of their words.
    :shared_reply("/_calls/board/get /_calls/lists/of_department"),
  ])
}

// This sends generated calls as each kind of person, and fails if one breaks a rule or panics.
test "no call breaks a rule" (seed: request_search.Seed) with scenarios {
  set_time_limit(5m)
  request_search.run(play, seed, set_up_department, requests: 200)
}

// The next two play a scene twice, changing only a secret, and fail if any route then sends an
// outsider something different.
test "a lead learns nothing of another department's titles, details or comments" with scenarios {
  set_time_limit(5m)
  two_worlds.run(play, worlds => {
    Cast { ana, fay, sam, .. } = cast()
    _ = worlds.secretly_either(
      owner: fay,
      outsiders: [sam, anonymous()],
      () => write_about(fay, "Redundancies"),
      () => write_about(fay, "A merger"),
    )
    for number in 1..=2 { estimate(ana, number, 4) }
    ana.send(Server.jobs.take_next(1))

    own = queue_up(sam, ana, "Pipeline", 4)
    sam.send(Server.lists.move(own, none))
    comment_on(sam, own, "Hello, is this like #1 or #2?")
    _ = sam.send(Server.links.to_requests(Set.of([1, 2, own])))
    hold(sam, own)
    end_hold(sam, own)
    _ = sam.send(
      Server.lists.rewrite(own, Edit.of(Wording { title: "Pipeline" }, Wording { title: "Churn" }))
    )
  })
}

fn write_about(lead: TestClient, secret: Str) -> Reply {
  for _ in 1..=2 {
    _ = lead.send(Server.lists.add(Wording { title: secret, details: secret }))
  }

  lead.post_call(Server.history.comment(1, secret))
}

test "a lead learns nothing of the words that hold another department's work, or call it off"
    with scenarios {
  set_time_limit(5m)
  two_worlds.run(play, worlds => {
    Cast { manager, ana, fay, sam } = cast()
    for _ in 1..=2 { start_job(fay, ana, "Budget", 4) }

    ana.send(Server.timesheet.record(2, 1))
    _ = worlds.secretly_either(
      owner: manager,
      outsiders: [sam, anonymous()],
      () => stall_over(manager, "Redundancies"),
      () => stall_over(manager, "A merger"),
    )

    own = queue_up(sam, ana, "Pipeline", 4)
    hold(sam, own)
    end_hold(sam, own)
    hold(sam, own)
  })
}

fn stall_over(manager: TestClient, secret: Str) -> Reply {
  hold(manager, 1, secret)
  end_hold(manager, 1, secret)
  hold(manager, 1, secret)
  manager.post_call(Server.jobs.call_off(progress(manager, 2), secret))
}

test "only a manager can tell what someone's email address is" with scenarios {
  set_time_limit(5m)
  two_worlds.run(play, worlds => {
    Cast { manager, ana, fay, .. } = cast()
    post = Post { role: :analyst }
    _ = worlds.secretly_either(
      owner: manager,
      outsiders: [ana, fay, anonymous()],
      () => manager.post_call(Server.people.invite("Ann", "ann@example.com", post)),
      () => manager.post_call(Server.people.invite("Ann", "amy@example.com", post)),
    )
    start_job(fay, ana, "Budget", 4)
  })
}

const only_for_team = """
  /_calls/estimates/* /_calls/jobs/* /_calls/timesheet/* /_calls/history/latest_anywhere
  /_calls/holds/anywhere
  """

const only_for_managers = """
  /_calls/people/* /_calls/requests/decline /_calls/departments/* /_calls/planning/*
  /_calls/jobs/put_back /_calls/jobs/call_off /_calls/account/rename
  except /_calls/departments/list /_calls/planning/get
  """

// This is called for each of two departments, on one server.
fn set_up_department(name: Str) -> Customer {
  boss = signed_in("manager")
  department = add_department(boss, name, 1)
  (lead, (analyst, _)) = (lead_of(department, name), invited("analyst-{name}"))
  ((signed_out, old_id), (leaver, leaver_id)) =
    (invited("old-{name}"), invited("left-{name}", :lead, department))
  expect signed_out.post("/_calls/sign_out", "").status() == 204

  work_through(boss, analyst, queue_up(lead, analyst, "A first job for {name}", 2))

  dropped = start_job(lead, analyst, "A dropped job for {name}", 2)
  analyst.send(Server.timesheet.record(dropped, 1))
  boss.send(Server.jobs.call_off(progress(boss, dropped), "Not for {name} after all"))

  // One more request is in progress, and two are waiting.
  job = start_job(lead, analyst, "A job for {name}", 2)
  (draft, chart) =
    (ask(lead, "A draft for {name}"), queue_up(lead, analyst, "A chart for {name}", 2))
  change =
    Edit.of(Wording { title: "A draft for {name}" }, Wording { title: "A report for {name}" })
  _ = lead.send(Server.lists.rewrite(draft, change))
  lead.send(Server.lists.move(draft, none, Set.of([chart])))

  // And one is on hold, for the second time.
  stalled = ask(lead, "A stalled report for {name}")
  hold(lead, stalled, "Is it for {name}?")
  end_hold(lead, stalled, "It's for {name}")
  hold(lead, stalled, "Which part of {name}?")

  boss.send(Server.people.invite("New", "new-{name}@example.com", Post { role: :analyst }))
  boss.send(Server.people.send_new_link(id_of(boss, "new-{name}")))
  boss.send(Server.people.withdraw(id_of(boss, "new-{name}")))
  transfer = Edit.of(Post { role: :analyst }, Post { role: :lead, department_id: department })
  _ = boss.send(Server.people.set_post(old_id, transfer))
  _ = boss.send(Server.people.rename(old_id, Edit.of("old-{name}", "Former {name}")))
  Customer {
    people: [lead],
    staff: [copy boss, copy analyst],
    staff_only: [only_for_managers, only_for_team],
    refused: [(signed_out, "/_calls/account/me"), (analyst, only_for_managers)],
    leavers: [(leaver, boss.new_call(Server.people.set_disabled(leaver_id, true)))],
  }
}

// Takes a job through every step, which gives the tests an example of each call.
fn work_through(boss: TestClient, analyst: TestClient, number: Int) {
  analyst.send(Server.jobs.take_next(number))
  boss.send(Server.jobs.put_back(progress(analyst, number)))
  analyst.send(Server.jobs.take_next(number))
  analyst.send(
    Server.jobs.hand_over(progress(analyst, number), analyst.send(Server.account.me()).id)
  )
  finish_in(analyst, number, 1)

  // This leaves two entries, since a finished job's only one can't be removed.
  for _ in 1..=2 { analyst.send(Server.timesheet.record(number, 1)) }
  entry_id = analyst.send(Server.requests.one(number)).entries[0].id
  analyst.send(Server.timesheet.remove(number, entry_id))
}
