import calls { Seen }
import tasks
import test_tabs { css }
import server/scenarios { TestClient, wait }
import ./board
import ./cast { Cast, cast, finance, invited, sales }
import ./desks { busy_desk }
import ./jobs
import ./main { play }
import ./planning
import ./requests
import ./steps { finish_in, hours_used, progress, start_job, summary }

const budget = 1  // In `busy_desk`, Ana has started this, at an estimate of 6 hours.

fn queue_titles(viewer: TestClient) -> List<Text> {
  viewer.send(Server.board.get()).queue.map(it => it.title else "")
}

test "a job counts at its estimate until it's finished, and then at its hours"
    with scenarios, test_tabs {
  play(() => {
    Cast { manager, ana, .. } = busy_desk()
    expect manager.send(Server.jobs.mine()).is_empty()
    tab = ana.open_tab("/work")
    tab.click("Finish Budget")
    tab.click("Finish job")
    expect tab.is_visible("Record the hours that it took before you finish it.")
    tab.click("Cancel")
    for hours in ["7.5", "4"] {
      tab.type("Hours spent on Budget", hours)
      tab.click("Record hours on Budget")
    }

    expect tab.texts(css(".my-job .progress")) == ["11.5 h of 6 h"]
      and tab.is_visible("Over its estimate")
    expect queue_titles(ana) == ["Pipeline", "Audit", "Cash", "Churn"]

    tab.click("Finish Budget")
    expect tab.is_visible(
      "Its recorded hours, 11.5 h so far, will count for Finance in place of the 6 h estimate."
    )
    tab.click("Finish job")
    expect tab.count(css(".my-job")) == 0
    expect queue_titles(ana) == ["Pipeline", "Churn", "Audit", "Cash"]
  })
}

test "a slip in a finished job's hours is corrected" with scenarios, test_tabs {
  play(() => {
    ana = busy_desk().ana
    ana.send(Server.timesheet.record(budget, 80))
    ana.send(Server.jobs.finish(progress(ana, budget)))
    tab = ana.open_tab("/requests/1")
    tab.type("Hours spent on Budget", "8")
    tab.click("Record hours on Budget")
    expect tab.texts(css(".timesheet b")) == ["80 h", "8 h"] and tab.is_visible("88 h recorded")
    tab.click("Remove 80 h")
    tab.click("Remove it")
    expect tab.is_visible("8 h recorded")
    tab.visit("/")
    expect tab.texts(css(".usage b")) == ["0 h", "4 h"]
  })
}

test "hours are recorded once, whatever the network does" with scenarios, test_tabs {
  play(() => {
    ana = busy_desk().ana
    tab = ana.open_tab("/work")
    tab.type("Hours spent on Budget", "2")
    tab.set_network(each(:lost_reply(1), :repeat(5s)))
    tab.click("Record hours on Budget")
    wait(45s)
    expect summary(ana, budget).spent == 2
  })
}

test "only its analyst or a manager records a job's hours or finishes it" with scenarios {
  play(() => {
    Cast { manager, ana, fay, sam } = busy_desk()
    manager.send(Server.timesheet.record(budget, 1))
    removing = Server.timesheet.remove(budget, ana.send(Server.requests.one(budget)).entries[0].id)
    for other in [fay, sam, invited("bo").0] {
      expect other.send(Server.timesheet.record(budget, 1)) fails e and e.kind is :forbidden
      expect other.send(removing) fails e and e.kind is :forbidden
      expect other.send(Server.jobs.finish(progress(ana, budget))) fails e and e.kind is :forbidden
    }

    ana.send(removing)
    expect manager.send(removing) fails e and e.message == "Those hours have already been removed."
    expect manager.send(Server.timesheet.record(2, 1)) fails e
      and e.message == "Nobody has taken that job yet."
  })
}

test "a job isn't finished twice, or at hours that its analyst didn't see" with scenarios {
  play(() => {
    Cast { manager, ana, .. } = busy_desk()
    ana.send(Server.timesheet.record(budget, 1))
    seen = progress(ana, budget)
    manager.send(Server.timesheet.record(budget, 40))
    expect ana.send(Server.jobs.finish(seen)) fails e and e.code == "changed_elsewhere"
    finishing = Server.jobs.finish(progress(ana, budget))
    manager.send(finishing)
    expect summary(ana, budget).analyst == "ana"
    expect ana.send(finishing) fails e and e.message == "That request has already been finished."
  })
}

test "a job's last hours are recorded as it's finished" with scenarios, test_tabs {
  play(() => {
    ana = busy_desk().ana
    ana.send(Server.timesheet.record(budget, 2))
    tab = ana.open_tab("/requests/1")
    tab.click("Finish Budget")
    tab.type("Any hours still to record", "1.25")
    tab.type("Note for the lead", "It's in your inbox.")
    tab.click("Finish job")
    expect tab.texts(css(".timesheet b")) == ["2 h", "1.25 h"]
    expect tab.is_visible("ana finished it in 3.25 h") and tab.is_visible("It's in your inbox.")
  })
}

test "a finished job's only entry can't be removed until another is recorded"
    with scenarios, test_tabs {
  play(() => {
    Cast { manager, ana, .. } = busy_desk()
    finish_in(ana, budget, 8)
    removing = Server.timesheet.remove(budget, ana.send(Server.requests.one(budget)).entries[0].id)
    expect manager.send(removing) fails e and e.kind is :invalid

    tab = ana.open_tab("/requests/1")
    tab.click("Remove 8 h")
    tab.click("Remove it")
    expect tab.has_text(css("body"), "A finished job has to keep some hours.")
    expect summary(ana, budget).spent == 8

    ana.send(Server.timesheet.record(budget, 0.01))
    ana.send(removing)
    expect summary(ana, budget).spent == 0.01
  })
}

test "a new period makes a finished job's hours final, but not those of one in progress"
    with scenarios {
  play(() => {
    Cast { manager, ana, fay, sam } = cast(finance_share: 1)
    for lead in [fay, sam] { start_job(lead, ana, "A report", 8) }

    ana.send(Server.timesheet.record(1, 5))
    finish_in(ana, 1, 3)
    ana.send(Server.timesheet.record(1, 2))
    ana.send(Server.timesheet.record(2, 4))
    expect hours_used(ana, finance) == 10

    manager.send(Server.planning.start_period(Seen.of(1)))
    entries = ana.send(Server.requests.one(1)).entries
    for teammate in [ana, manager] {
      for late in [Server.timesheet.record(1, 500), Server.timesheet.remove(1, entries[1].id)] {
        expect teammate.send(late) fails e and e.message.contains("its hours are final")
      }
    }

    expect summary(ana, 1).spent == 10 and ana.send(Server.requests.one(1)).entries == entries
    finish_in(ana, 2, 2)
    expect hours_used(ana, finance) == 0 and hours_used(ana, sales) == 6
  })
}

test "a job's page says that its hours are final, in place of the controls"
    with scenarios, test_tabs {
  play(() => {
    Cast { manager, ana, fay, .. } = busy_desk()
    finish_in(ana, budget, 8)
    tab = ana.open_tab("/requests/1")
    expect tab.count(css(".timesheet button")) == 2 and tab.count(css(".timesheet p")) == 0

    manager.send(Server.planning.start_period(Seen.of(1)))
    for viewer in [ana, manager, fay] {
      later = viewer.open_tab("/requests/1")
      expect later.texts(css(".timesheet b")) == ["8 h"]
      expect later.count(css(".timesheet button, .timesheet input")) == 0
      expect later.is_visible(
        "This job was finished in an earlier period, so its hours are final. More work needs a new request."
      )
    }
  })
}

test "hours that arrive as the period ends are saved before it, or not at all" with scenarios {
  play(() => {
    Cast { manager, ana, .. } = busy_desk()
    finish_in(ana, budget, 8)
    simulate(only: [], () => {
      expected = tasks.map_index(2, i => if i == 0 {
        manager.send(Server.planning.start_period(Seen.of(1)))
        summary(manager, budget).spent
      } else {
        is_saved = ana.post_call(Server.timesheet.record(budget, 500)).status() == 200
        rows.Hours(if is_saved { 508 } else { 8 })
      })

      expect expected.all(it => it == summary(ana, budget).spent)
    })
  })
}

test "a called-off job's hours are corrected, and become final, as a finished job's do"
    with scenarios, test_tabs {
  play(() => {
    Cast { manager, ana, .. } = busy_desk()
    ana.send(Server.timesheet.record(budget, 2))
    manager.send(Server.jobs.call_off(progress(ana, budget), "Project dropped"))
    removing = Server.timesheet.remove(budget, ana.send(Server.requests.one(budget)).entries[0].id)
    expect ana.send(removing) fails e
      and e.message == "A called-off job has to keep some hours. Record the right ones first."
    expect invited("bo").0.send(Server.timesheet.record(budget, 1)) fails e
      and e.message == "That's another analyst's job."

    ana.send(Server.timesheet.record(budget, 1))
    ana.send(removing)
    expect hours_used(ana, finance) == 1

    manager.send(Server.planning.start_period(Seen.of(1)))
    expect hours_used(ana, finance) == 0
    expect manager.send(Server.timesheet.record(budget, 1)) fails e
      and e.message.contains("its hours are final")

    tab = ana.open_tab("/requests/1")
    expect tab.texts(css(".deed"))[4..]
      == ["ana corrected its hours to 3 h", "ana corrected its hours to 1 h"]
    expect tab.is_visible(
      "This job was called off in an earlier period, so its hours are final. More work needs a new request."
    )
  })
}
