// Where holds are shown, started and answered on the page.
import test_tabs { css }
import server/scenarios { becomes_true, wait }
import ./cast { Cast, cast, finance }
import ./desks { even_desk, long_job }
import ./holds
import ./jobs
import ./lists
import ./main { play }
import ./steps { as_shown, ask, end_hold, hold, hours_used, progress, start_job }
import ./timesheet

test "a hold is started, shown and answered on its request's page" with scenarios, test_tabs {
  play(() => {
    Cast { ana, fay, .. } = even_desk()
    ask(fay, "Budget")
    analyst = ana.open_tab("/requests/1")
    analyst.click("Put on hold")
    analyst.type("Your question or reason", " ")
    analyst.click("Put it on hold")
    expect analyst.is_visible("Write something, in up to 5,000 characters.")
    analyst.paste("Your question or reason", "?".repeat(5_001))
    analyst.click("Put it on hold")
    expect analyst.is_visible("Write something, in up to 5,000 characters.")
    analyst.type("Your question or reason", "Which year?")
    analyst.click("Put it on hold")
    expect analyst.texts(css(".facts .badge")) == ["On hold"]
    expect analyst.texts(css(".question")) == ["Which year?"] and analyst.is_visible("Asked by ana")
    expect analyst.texts(css("main button")) == ["Comment"]

    lead = fay.open_tab("/requests/1")
    lead.paste("Your answer on request #1", "!".repeat(5_001))
    lead.click("End the hold on request #1")
    expect lead.is_visible("Keep this to 5,000 characters.")
    lead.type("Your answer on request #1", "2026")
    lead.click("End the hold on request #1")
    expect lead.count(css(".holds")) == 0
    expect lead.texts(css(".facts .badge")) == ["Needs an estimate"]
    expect lead.texts(css(".deed"))[1..] == ["ana put it on hold", "fay ended the hold"]
    expect lead.texts(css(".note")) == ["Which year?", "2026"]

    analyst.visit("/work")
    expect becomes_true(
      5s,
      () => analyst.texts(css(".latest .excerpt")) == ["“2026”", "“Which year?”"],
    )
  })
}

test "a lead answers from their list, and another's sees only that the job is on hold"
    with scenarios, test_tabs {
  play(() => {
    Cast { ana, fay, sam, .. } = long_job()
    tab = fay.open_tab("/departments/1")
    expect tab.count(css(".holds, nav .badge")) == 0
    hold(ana, 1, "Which ledger?")
    expect becomes_true(5s, () => tab.texts(css("nav .badge")) == ["1"])
    expect tab.texts(css(".hold .title")) == ["Ledger"]
    expect tab.texts(css(".question")) == ["Which ledger?"]
    expect tab.texts(css(".hold .meta > *"))
      == ["Asked by ana", "now", "Finance", "In progress with ana"]

    outsider = sam.open_tab("/")
    expect outsider.texts(css(".jobs .title")) == ["Request #1"]
    expect outsider.texts(css(".jobs .badge")) == ["On hold"]
    expect outsider.texts(css("td.ahead")) == ["0 h", "8 h", "16 h"]
    expect outsider.count(css(".holds, nav .badge")) == 0
    expect sam.send(Server.holds.in_department(finance)) fails e and e.kind is :forbidden
    expect sam.send(Server.holds.count_in(finance)) fails e and e.kind is :forbidden
    expect sam.send(Server.holds.anywhere()) fails e and e.kind is :forbidden

    tab.type("Your answer on request #1", "The UK one")
    tab.click("End the hold on request #1")
    expect tab.count(css(".holds, nav .badge, .jobs .badge")) == 0
    expect tab.texts(css(".latest .excerpt")) == ["“The UK one”", "“Which ledger?”"]
  })
}

test "holds are listed longest held first, a department's on its list and all for the team"
    with scenarios, test_tabs {
  play(() => {
    Cast { manager, ana, fay, sam } = long_job()
    hold(ana, 1, "Ended")
    hold(sam, 4, "First")
    hold(manager, 3, "Second")
    end_hold(fay, 1)
    wait(2h)
    hold(ana, 1, "Third")

    list = fay.open_tab("/departments/1")
    expect list.texts(css(".question")) == ["Second", "Third"]
    expect list.texts(css(".hold time")) == ["2 hours ago", "now"]
    expect list.texts(css("nav .badge")) == ["2"] and list.is_visible("Nothing is waiting.")

    (analyst, office) = (ana.open_tab("/"), manager.open_tab("/"))
    expect analyst.texts(css(".question")) == ["First", "Second", "Third"]
    expect analyst.texts(css(".asker")) == ["Asked by sam", "Asked by Manager", "Asked by ana"]
    expect analyst.texts(css(".hold .stage"))
      == ["Not started", "Not started", "In progress with ana"]
    expect analyst.count(css(".hold form")) == 1 and office.count(css(".hold form")) == 3
    expect analyst.is_visible("Sales is the only department with an estimated request waiting.")

    office.click("End the hold on request #3")
    expect office.texts(css(".question")) == ["First", "Third"]
    office.visit("/requests")
    expect office.texts(css("td .badge")) == ["On hold", "In the queue", "In the queue", "On hold"]
  })
}

test "holds come 50 to a page, and turning it keeps what was typed" with scenarios, test_tabs {
  set_time_limit(120s)
  play(() => {
    Cast { manager, fay, .. } = even_desk()
    for n in 1..=51 { hold(fay, ask(fay, "Budget"), "Question {n}") }
    tab = if each(true, false) { fay.open_tab("/departments/1") } else { manager.open_tab("/") }
    expect tab.texts(css(".question")) == List.filled_by(50, i => "Question {i + 1}")
    expect fay.send(Server.holds.count_in(finance)) == 51

    tab.type("Your answer on request #2", "Yes")
    tab.click("Next page")
    expect tab.texts(css(".question")) == ["Question 2", "Question 51"]
    expect tab.is_visible("This hold has ended, or is on another page. Here's what you typed.")
    tab.click("End the hold on request #2")
    expect tab.count(css(".hold")) == 50 and tab.count(css(".gone")) == 0
  })
}

test "My work has held jobs apart, and offers the next job when there are no others"
    with scenarios, test_tabs {
  play(() => {
    Cast { ana, fay, .. } = long_job()
    ana.send(Server.jobs.take_next(2))
    hold(ana, 1)
    hold(ana, ask(fay, "Tax"))
    tab = ana.open_tab("/work")
    expect tab.texts(css(".my-job .title")) == ["A report", "Ledger"]
    expect tab.texts(css(".held-jobs .title")) == ["Ledger"]
    expect tab.is_visible("Finish A report") and not tab.is_visible("Finish Ledger")
    expect tab.count(css(".next-job, nav .badge")) == 0
    expect tab.is_visible("Every request has an estimate, or is on hold.")

    tab.type("Hours spent on Ledger", "1")
    tab.click("Record hours on Ledger")
    expect tab.texts(css(".held-jobs .progress")) == ["3 h of 40 h"]
    hold(ana, 2)
    expect becomes_true(5s, () => tab.is_visible("Take this job"))
    expect tab.texts(css(".held-jobs .title")) == ["Ledger", "A report"]
  })
}

test "closing a request takes its hold off the list, and only the closing is told"
    with scenarios, test_tabs {
  play(() => {
    Cast { manager, ana, fay, .. } = cast(finance_share: 1)
    ana.send(Server.timesheet.record(start_job(fay, ana, "Budget", 8), 3))
    hold(ana, 1)
    hold(ana, ask(fay, "Audit"))
    tab = fay.open_tab("/departments/1")
    expect tab.texts(css("nav .badge")) == ["2"]

    manager.send(Server.jobs.call_off(progress(ana, 1), "Project dropped"))
    fay.send(Server.lists.withdraw(as_shown(fay, 2)))
    expect becomes_true(5s, () => tab.count(css(".holds, nav .badge")) == 0)
    expect hours_used(fay, finance) == 3
    tab.visit("/requests/1")
    expect tab.texts(css(".deed"))[3..] == ["ana put it on hold", "Manager called it off after 3 h"]
    tab.visit("/requests/2")
    expect tab.texts(css(".deed"))[1..] == ["ana put it on hold", "fay withdrew it"]
  })
}
