import calls { Seen }
import tasks
import test_tabs { css }
import server/scenarios { TestClient, becomes_true, kill, wait }
import ./board
import ./cast { Cast, finance, invited }
import ./departments
import ./desks { even_desk, long_job }
import ./estimates
import ./jobs
import ./lists { Wording }
import ./main { play }
import ./planning
import ./requests
import ./steps {
  as_shown, ask, comment_on, end_hold, estimate, hold, hold_id, hours_used, list_numbers, progress,
  queue_numbers, queue_up, reword, start_job, summary, waits,
}
import ./timesheet

test "a job on hold still counts at its estimate, but isn't in anyone's wait" with scenarios {
  play(() => {
    Cast { ana, fay, sam, .. } = long_job()
    before = sam.send(Server.board.get())
    expect queue_numbers(sam) == [2, 4, 3]
    expect waits(sam) == ["38 h, 5 days", "46 h, 6 days", "54 h, 7 days"]

    hold(ana, 1, "Which ledger?")
    expect hours_used(fay, finance) == 40 and queue_numbers(sam) == [2, 4, 3]
    expect waits(sam) == ["0 h, 0 days", "8 h, 1 days", "16 h, 2 days"]

    comment_on(fay, 1, "I'll find out.")
    expect summary(fay, 1).status is :on_hold
    end_hold(fay, 1, "The UK one")
    expect sam.send(Server.board.get()) == before
  })
}

test "an unstarted request on hold leaves its list, and returns to its old place" with scenarios {
  play(() => {
    Cast { ana, fay, sam, .. } = even_desk()
    for lead in [fay, sam, fay, sam, fay] { queue_up(lead, ana, "A report", 8) }
    expect hold(ana, 1) fails e
      and e.message == "It has an estimate, so only its lead or a manager can put it on hold."
    expect hold(sam, 1) fails e and e.kind is :not_found

    hold(fay, 1)
    expect queue_numbers(ana) == [2, 3, 4, 5] and list_numbers(fay) == [3, 5]
    expect fay.send(Server.lists.of_department(finance)).standing.queued == 2
    expect ana.send(Server.jobs.take_next(1)) fails e
      and e.message == "That request is on hold, so it can't be taken."
    expect fay.send(Server.lists.move(1, none)) fails e and e.message == "That request is on hold."
    expect fay.send(Server.lists.move(5, 1)) fails e and e.message.contains("just changed")
    expect estimate(ana, 1, 2) fails e and e.message == "That request is on hold."
    expect sam.send(Server.holds.end(1, hold_id(fay, 1))) fails e and e.kind is :not_found

    fay.send(Server.lists.move(5, 3))
    expect queue_numbers(ana) == [2, 5, 3, 4]
    end_hold(fay, 1)
    expect list_numbers(fay) == [1, 5, 3] and queue_numbers(ana) == [1, 2, 4, 5, 3]
  })
}

// The list to estimate, its count in the navigation, and the count that an empty queue gives.
fn to_estimate(analyst: TestClient) -> (List<Int>, Int, Int) {
  (
    analyst.send(Server.estimates.needed()).items.map(it => it.summary.number),
    analyst.send(Server.estimates.count_needed()),
    analyst.send(Server.board.get()).standings.sum(it => it.unestimated),
  )
}

test "an analyst holds a request that has no estimate, and can't end that hold" with scenarios {
  play(() => {
    Cast { manager, ana, fay, .. } = even_desk()
    ask(fay, "Budget")
    hold(ana, 1, "?".repeat(5_000))
    expect to_estimate(ana) == (List<Int>(), 0, 0)
    expect estimate(ana, 1, 2) fails e and e.message == "That request is on hold."
    expect end_hold(ana, 1) fails e
      and e.message == "Only the department's lead or a manager can end that hold."
    expect hold(manager, 1) fails e and e.message == "That request is already on hold."

    reword(fay, 1, Wording { title: "Budget", details: "For 2026" })
    expect summary(fay, 1).status is :on_hold
    end_hold(fay, 1)
    expect to_estimate(ana) == ([1], 1, 1)
  })
}

test "a manager's hold lets the queue past an edited request, which keeps its mark" with scenarios {
  play(() => {
    Cast { manager, ana, fay, sam } = even_desk()
    queue_up(fay, ana, "Budget", 1)
    queue_up(sam, ana, "Pipeline", 8)
    is_edited_first = each(true, false)
    if is_edited_first {
      reword(fay, 1, Wording { title: "Ten budgets" })
      for number in [1, 2] { expect ana.send(Server.jobs.take_next(number)) fails _ }
    }

    expect hold(ana, 1) fails e and e.kind is :forbidden
    hold(manager, 1)
    if not is_edited_first { reword(fay, 1, Wording { title: "Ten budgets" }) }
    expect to_estimate(ana) == (List<Int>(), 0, 0)
    ana.send(Server.jobs.take_next(2))

    end_hold(fay, 1)
    expect queue_numbers(ana) == [1]
    expect ana.send(Server.jobs.take_next(1)) fails e
      and e.message.contains("edited since it was estimated")
    estimate(ana, 1, 10)
    ana.send(Server.jobs.take_next(1))
  })
}

test "a job on hold can't be finished, and stays on hold when it's handed over or put back"
    with scenarios {
  play(() => {
    Cast { manager, ana, fay, .. } = even_desk()
    (bo, bo_id) = invited("bo")
    start_job(fay, ana, "Budget", 8)
    expect hold(bo, 1) fails e and e.message == "That's another analyst's job."
    expect hold(fay, 1) fails e and e.message.contains("only its analyst or a manager")
    hold(ana, 1)
    for teammate in [ana, manager] {
      expect teammate.send(Server.jobs.finish(progress(ana, 1), "Done", 3)) fails e
        and e.message == "That job is on hold, so it can't be finished."
    }

    expect summary(ana, 1).spent == 0 and ana.send(Server.requests.one(1)).entries.is_empty()
    expect end_hold(bo, 1) fails e and e.message == "That's another analyst's job."
    estimate(ana, 1, 9)
    ana.send(Server.jobs.hand_over(progress(ana, 1), bo_id))
    expect summary(fay, 1).status is :on_hold and hours_used(fay, finance) == 9
    expect end_hold(ana, 1) fails e and e.message == "That's another analyst's job."

    manager.send(Server.jobs.put_back(progress(bo, 1)))
    expect hours_used(fay, finance) == 0 and queue_numbers(bo).is_empty()
    expect end_hold(bo, 1) fails e and e.kind is :forbidden
    expect manager.send(Server.departments.set_retired(finance, true)) fails e
      and e.message.contains("still has open requests")

    (seen, ending) = (as_shown(fay, 1), Server.holds.end(1, hold_id(fay, 1)))
    if each(true, false) {
      fay.send(Server.lists.withdraw(seen))
    } else {
      manager.send(Server.requests.decline(seen, "No answer"))
    }

    expect fay.send(Server.requests.one(1)).hold is none
    expect fay.send(ending) fails e and e.message.starts_with("That request has been")
  })
}

test "a hold lasts through a new period, and ends when its job is called off" with scenarios {
  play(() => {
    Cast { manager, ana, fay, .. } = even_desk()
    start_job(fay, ana, "Budget", 40)
    expect manager.send(Server.jobs.call_off(progress(ana, 1), "Project dropped")) fails e
      and e.message.contains("put it back and decline it")
    hold(ana, 1)
    ana.send(Server.timesheet.record(1, 6))
    manager.send(Server.planning.start_period(Seen.of(1)))
    expect summary(fay, 1).status is :on_hold and hours_used(fay, finance) == 40

    calling_off = Server.jobs.call_off(progress(ana, 1), "Project dropped")
    for other in [fay, ana] {
      expect other.send(calling_off) fails e and e.kind is :forbidden
    }

    manager.send(calling_off)
    closed = fay.send(Server.requests.one(1))
    expect closed.summary.status is :called_off and closed.hold is none
    expect hours_used(fay, finance) == 6
    expect ana.send(Server.timesheet.remove(1, closed.entries[0].id)) fails e and e.kind is :invalid
    for anyone in [manager, ana, fay] {
      expect hold(anyone, 1) fails e and e.message == "That job has been called off."
    }

    ana.send(Server.timesheet.record(1, 1))
    expect hours_used(fay, finance) == 7
    manager.send(Server.planning.start_period(Seen.of(2)))
    expect hours_used(fay, finance) == 0 and summary(fay, 1).spent == 7
    expect ana.send(Server.timesheet.record(1, 1)) fails e
      and e.message.contains("its hours are final")
  })
}

test "a hold is started, shown and answered on its request's page" with scenarios, test_tabs {
  play(() => {
    Cast { ana, fay, .. } = even_desk()
    ask(fay, "Budget")
    analyst = ana.open_tab("/requests/1")
    analyst.click("Put on hold")
    analyst.type("Your question or reason", " ")
    analyst.click("Put it on hold")
    expect analyst.is_visible("Write something, in up to 5,000 characters.")
    analyst.paste("Your question or reason", "?".repeat(5_001))
    analyst.click("Put it on hold")
    expect analyst.is_visible("Write something, in up to 5,000 characters.")
    analyst.type("Your question or reason", "Which year?")
    analyst.click("Put it on hold")
    expect analyst.texts(css(".facts .badge")) == ["On hold"]
    expect analyst.texts(css(".question")) == ["Which year?"] and analyst.is_visible("Asked by ana")
    expect analyst.texts(css("main button")) == ["Comment"]

    lead = fay.open_tab("/requests/1")
    lead.paste("Your answer on request #1", "!".repeat(5_001))
    lead.click("End the hold on request #1")
    expect lead.is_visible("Keep this to 5,000 characters.")
    lead.type("Your answer on request #1", "2026")
    lead.click("End the hold on request #1")
    expect lead.count(css(".holds")) == 0
    expect lead.texts(css(".facts .badge")) == ["Needs an estimate"]
    expect lead.texts(css(".deed"))[1..] == ["ana put it on hold", "fay ended the hold"]
    expect lead.texts(css(".note")) == ["Which year?", "2026"]

    analyst.visit("/work")
    expect becomes_true(
      5s,
      () => analyst.texts(css(".latest .excerpt")) == ["“2026”", "“Which year?”"],
    )
  })
}

test "an answer stays under its own question when that hold ends while it's being typed"
    with scenarios, test_tabs {
  play(() => {
    Cast { ana, fay, .. } = long_job()
    hold(ana, 1, "Which ledger?")
    tab = fay.open_tab("/requests/1")
    tab.type("Your answer on request #1", "The UK one")
    end_hold(ana, 1)
    expect becomes_true(5s, () => tab.is_visible("This hold has ended. Here's what you typed."))
    expect tab.texts(css(".holds h2")) == ["Your unsent answer"]
    tab.click("End the hold on request #1")
    expect tab.is_visible("That request isn't on hold any more.")

    hold(ana, 1, "Which year?")
    expect becomes_true(5s, () => tab.texts(css(".question")) == ["Which ledger?", "Which year?"])
    expect tab.value(css(".gone textarea")) == "The UK one"
    expect tab.value(css(".hold:not(.gone) textarea")) == ""
    tab.click("Discard my answer")
    expect tab.texts(css(".question")) == ["Which year?"]
  })
}

test "a lead answers from their list, and another's sees only that the job is on hold"
    with scenarios, test_tabs {
  play(() => {
    Cast { ana, fay, sam, .. } = long_job()
    tab = fay.open_tab("/departments/1")
    expect tab.count(css(".holds, nav .badge")) == 0
    hold(ana, 1, "Which ledger?")
    expect becomes_true(5s, () => tab.texts(css("nav .badge")) == ["1"])
    expect tab.texts(css(".hold .title")) == ["Ledger"]
    expect tab.texts(css(".question")) == ["Which ledger?"]
    expect tab.texts(css(".hold .meta > *"))
      == ["Asked by ana", "now", "Finance", "In progress with ana"]

    outsider = sam.open_tab("/")
    expect outsider.texts(css(".jobs .title")) == ["Request #1"]
    expect outsider.texts(css(".jobs .badge")) == ["On hold"]
    expect outsider.texts(css("td.ahead")) == ["0 h", "8 h", "16 h"]
    expect outsider.count(css(".holds, nav .badge")) == 0
    expect sam.send(Server.holds.in_department(finance)) fails e and e.kind is :forbidden
    expect sam.send(Server.holds.count_in(finance)) fails e and e.kind is :forbidden
    expect sam.send(Server.holds.anywhere()) fails e and e.kind is :forbidden

    tab.type("Your answer on request #1", "The UK one")
    tab.click("End the hold on request #1")
    expect tab.count(css(".holds, nav .badge, .jobs .badge")) == 0
    expect tab.texts(css(".latest .excerpt")) == ["“The UK one”", "“Which ledger?”"]
  })
}

test "holds are listed longest held first, a department's on its list and all for the team"
    with scenarios, test_tabs {
  play(() => {
    Cast { manager, ana, fay, sam } = long_job()
    hold(ana, 1, "Ended")
    hold(sam, 4, "First")
    hold(manager, 3, "Second")
    end_hold(fay, 1)
    wait(2h)
    hold(ana, 1, "Third")

    list = fay.open_tab("/departments/1")
    expect list.texts(css(".question")) == ["Second", "Third"]
    expect list.texts(css(".hold time")) == ["2 hours ago", "now"]
    expect list.texts(css("nav .badge")) == ["2"] and list.is_visible("Nothing is waiting.")

    (analyst, office) = (ana.open_tab("/"), manager.open_tab("/"))
    expect analyst.texts(css(".question")) == ["First", "Second", "Third"]
    expect analyst.texts(css(".asker")) == ["Asked by sam", "Asked by Manager", "Asked by ana"]
    expect analyst.texts(css(".hold .stage"))
      == ["Not started", "Not started", "In progress with ana"]
    expect analyst.count(css(".hold form")) == 1 and office.count(css(".hold form")) == 3
    expect analyst.is_visible("Sales is the only department with an estimated request waiting.")

    office.click("End the hold on request #3")
    expect office.texts(css(".question")) == ["First", "Third"]
    office.visit("/requests")
    expect office.texts(css("td .badge")) == ["On hold", "In the queue", "In the queue", "On hold"]
  })
}

test "an answer that arrives after its hold was replaced is refused, and isn't lost"
    with scenarios, test_tabs {
  play(() => {
    Cast { ana, fay, .. } = long_job()
    hold(ana, 1, "Which ledger?")
    tab = fay.open_tab(each("/departments/1", "/requests/1"))
    tab.type("Your answer on request #1", "The UK one")
    tab.set_network(:late_request(5s))
    tab.click("End the hold on request #1")
    tab.set_network(:ok)
    end_hold(ana, 1)
    wait(each(0s, 2s))
    hold(ana, 1, "Which year?")
    wait(15s)
    expect tab.is_visible(
      "That hold has already ended, and there's now a new one. Read that first."
    )
    expect tab.texts(css(".question")) == ["Which ledger?", "Which year?"]
    expect tab.value(css(".gone textarea")) == "The UK one"

    kill()
    scenarios.start([])
    expect fay.send(Server.holds.in_department(finance)).items.map(it => it.question)
      == ["Which year?"]
    expect fay.send(Server.history.of_request(1)).items.all(it => it.note != "The UK one")
  })
}

test "holds come 50 to a page, and turning it keeps what was typed" with scenarios, test_tabs {
  set_time_limit(120s)
  play(() => {
    Cast { manager, fay, .. } = even_desk()
    for n in 1..=51 { hold(fay, ask(fay, "Budget"), "Question {n}") }
    tab = if each(true, false) { fay.open_tab("/departments/1") } else { manager.open_tab("/") }
    expect tab.texts(css(".question")) == List.filled_by(50, i => "Question {i + 1}")
    expect fay.send(Server.holds.count_in(finance)) == 51

    tab.type("Your answer on request #2", "Yes")
    tab.click("Next page")
    expect tab.texts(css(".question")) == ["Question 2", "Question 51"]
    expect tab.is_visible("This hold has ended, or is on another page. Here's what you typed.")
    tab.click("End the hold on request #2")
    expect tab.count(css(".hold")) == 50 and tab.count(css(".gone")) == 0
  })
}

test "of two calls about a hold that arrive at once and can't both stand, just one goes through"
    with scenarios {
  set_time_limit(120s)
  play(() => {
    Cast { manager, ana, fay, sam } = long_job()
    race = each(0..4)
    if race == 3 { hold(ana, 1) }
    racing = match race {
      0 => [sam.new_call(Server.holds.start(2, "Why?")), ana.new_call(Server.jobs.take_next(2))]
      1 => [
        manager.new_call(Server.holds.start(1, "Why?")),
        ana.new_call(Server.jobs.finish(progress(ana, 1))),
      ]
      2 => [
        fay.new_call(Server.holds.start(3, "Why?")),
        manager.new_call(Server.holds.start(3, "How?")),
      ]
      else => [
        fay.new_call(Server.holds.end(1, hold_id(fay, 1))),
        ana.new_call(Server.holds.end(1, hold_id(ana, 1))),
      ]
    }

    simulate(only: [], () => {
      statuses = tasks.map_index(racing.size, i => racing[i].send().status()).sorted()
      expect statuses[0] == 200 and statuses[1] is 400 | 403
    })
  })
}

test "My work has held jobs apart, and offers the next job when there are no others"
    with scenarios, test_tabs {
  play(() => {
    Cast { ana, fay, .. } = long_job()
    ana.send(Server.jobs.take_next(2))
    hold(ana, 1)
    hold(ana, ask(fay, "Tax"))
    tab = ana.open_tab("/work")
    expect tab.texts(css(".my-job .title")) == ["A report", "Ledger"]
    expect tab.texts(css(".held-jobs .title")) == ["Ledger"]
    expect tab.is_visible("Finish A report") and not tab.is_visible("Finish Ledger")
    expect tab.count(css(".next-job, nav .badge")) == 0
    expect tab.is_visible("Every request has an estimate, or is on hold.")

    tab.type("Hours spent on Ledger", "1")
    tab.click("Record hours on Ledger")
    expect tab.texts(css(".held-jobs .progress")) == ["3 h of 40 h"]
    hold(ana, 2)
    expect becomes_true(5s, () => tab.is_visible("Take this job"))
    expect tab.texts(css(".held-jobs .title")) == ["Ledger", "A report"]
  })
}

test "a lead who ends a hold too late, with no answer, is told why it's refused"
    with scenarios, test_tabs {
  play(() => {
    Cast { ana, fay, .. } = long_job()
    hold(ana, 1, "Which ledger?")
    tab = fay.open_tab("/departments/1")
    tab.set_network(:late_request(5s))
    tab.click("End the hold on request #1")
    tab.set_network(:ok)
    end_hold(ana, 1)
    hold(ana, 1, "Which year?")
    expect becomes_true(15s, () => tab.has_text(css("body"), "That hold has already ended"))
    wait(1m)
    expect tab.texts(css(".question")) == ["Which year?"]
  })
}
