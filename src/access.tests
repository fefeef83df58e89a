import calls { Edit }
import server/access_test { Customer }
import server/scenarios { anonymous }
import server/two_worlds
import ./account { signed_in }
import ./cast { ask }
import ./departments { add_department }
import ./main { play }
import ./people { Post, invited, lead_of }

// This finds each export by itself, and fails if a lead can see or change what's another
// department's, or if anyone can use what's only for a higher role.
test "each route keeps departments apart" with scenarios {
  set_time_limit(5m)
  access_test.run(play, set_up_department, [
    :shared("/_calls/reset/*"),
    :shared_reply("/_calls/board/get"),
    :shared("/_calls/departments/list"),
  ])
}

// This plays a scene twice, changing only a secret, and fails if any route then sends an outsider
// something different.
test "only a manager can tell what someone's email address is" with scenarios {
  set_time_limit(5m)
  two_worlds.run(play, worlds => {
    (manager, (bo, _)) = (signed_in("manager"), invited("bo"))
    _ = worlds.secretly_either(
      owner: manager,
      outsiders: [bo, anonymous()],
      () => manager.post_call(Server.people.invite("Ann", "ann@example.com", Post {
        role: :analyst,
      })),
      () => manager.post_call(Server.people.invite("Ann", "amy@example.com", Post {
        role: :analyst,
      })),
    )
  })
}

const only_for_managers = """
  /_calls/people/* /_calls/requests/decline /_calls/departments/* /_calls/planning/*
  except /_calls/departments/list /_calls/planning/get
  """

// This is called for each of two departments, on one server.
fn set_up_department(name: Str) -> Customer {
  boss = signed_in("manager")
  department = add_department(boss, name, 1)
  lead = lead_of(department, name)
  (analyst, analyst_id) = invited("analyst-{name}", :manager)
  demotion = Edit.of(Post { role: :manager }, Post { role: :analyst })
  _ = boss.send(Server.people.set_post(analyst_id, demotion))
  _ = ask(lead, "A report for {name}")
  ((signed_out, _), (leaver, leaver_id)) = (invited("old-{name}"), invited("left-{name}", :manager))
  expect signed_out.post("/_calls/sign_out", "").status() == 204
  Customer {
    people: [lead],
    staff: [copy boss, copy analyst],
    staff_only: [
      only_for_managers,
      "/_calls/estimates/* /_calls/jobs/* /_calls/timesheet/* /_calls/history/latest_anywhere",
    ],
    refused: [(signed_out, "/_calls/account/me"), (analyst, only_for_managers)],
    leavers: [(leaver, boss.new_call(Server.people.set_disabled(leaver_id, true)))],
  }
}
