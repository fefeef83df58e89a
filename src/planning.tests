import test_tabs { css }
import server/scenarios { kill, start }
import ./cast { Cast }
import ./desks { busy_desk }
import ./jobs
import ./main { play }
import ./steps { finish_in }
import ./timesheet

test "a new period forgets finished jobs, and keeps those in progress" with scenarios, test_tabs {
  play(() => {
    Cast { manager, ana, .. } = busy_desk()
    finish_in(ana, 1, 50)
    ana.send(Server.jobs.take_next(5))
    restarting = Server.planning.start_period(Seen.of(1))
    expect ana.send(restarting) fails e and e.kind is :forbidden

    tab = manager.open_tab("/shares")
    expect tab.is_visible("Counting since the desk opened")
    tab.click("Start a new period")
    tab.click("Start it")
    expect tab.is_visible("Counting since Mar 1, 2027")
    expect tab.texts(css("td.per-share")) == ["0 h", "4 h"]
    expect manager.send(restarting) fails e
      and e.message == "A new period has already been started."

    finish_in(ana, 5, 3)
    expect ana.send(Server.timesheet.record(1, 10)) fails e and e.kind is :forbidden
    kill()
    start([])
    expect manager.open_tab("/shares").texts(css("td.finished")) == ["0 h", "3 h"]
  })
}

test "with the team's pace, a lead's wait is given in working days" with scenarios, test_tabs {
  play(() => {
    Cast { manager, ana, fay, .. } = busy_desk()
    office = manager.open_tab("/shares")
    office.type("Hours a week spent on requests", "25")
    office.click("Save pace")

    // There are 10 and 12 hours ahead of Finance's two, at 5 hours a day.
    tab = fay.open_tab("/departments/1")
    expect tab.texts(css(".wait"))
      == ["Starts in about 2 working days", "Starts in about 3 working days"]

    // Budget was estimated at 6 hours. Running over doesn't shorten the wait any further.
    for (hours, ahead) in [(rows.Effort(2), "4 h"), (rows.Effort(20), "0 h")] {
      ana.send(Server.timesheet.record(1, hours))
      expect fay.open_tab("/").texts(css("td.ahead"))[0] == ahead
    }
  })
}
