// What a hold does, and who may start or end one. See also hold_screens.tests and hold_races.tests.
import calls { Seen }
import server/scenarios { TestClient }
import ./board
import ./cast { Cast, finance, invited }
import ./departments
import ./desks { even_desk, long_job }
import ./estimates
import ./jobs
import ./lists
import ./main { play }
import ./planning
import ./requests
import ./steps {
  as_shown, ask, comment_on, end_hold, estimate, hold, hold_id, hours_used, list_numbers, progress,
  queue_numbers, queue_up, reword, start_job, summary, waits,
}
import ./timesheet
import ./wordings { Wording }

test "a job on hold still counts at its estimate, but isn't in anyone's wait" with scenarios {
  play(() => {
    Cast { ana, fay, sam, .. } = long_job()
    before = sam.send(Server.board.get())
    expect queue_numbers(sam) == [2, 4, 3]
    expect waits(sam) == ["38 h, 5 days", "46 h, 6 days", "54 h, 7 days"]

    hold(ana, 1, "Which ledger?")
    expect hours_used(fay, finance) == 40 and queue_numbers(sam) == [2, 4, 3]
    expect waits(sam) == ["0 h, 0 days", "8 h, 1 days", "16 h, 2 days"]

    comment_on(fay, 1, "I'll find out.")
    expect summary(fay, 1).status is :on_hold
    end_hold(fay, 1, "The UK one")
    expect sam.send(Server.board.get()) == before
  })
}

test "an unstarted request on hold leaves its list, and returns to its old place" with scenarios {
  play(() => {
    Cast { ana, fay, sam, .. } = even_desk()
    for lead in [fay, sam, fay, sam, fay] { queue_up(lead, ana, "A report", 8) }
    expect hold(ana, 1) fails e
      and e.message == "It has an estimate, so only its lead or a manager can put it on hold."
    expect hold(sam, 1) fails e and e.kind is :not_found

    hold(fay, 1)
    expect queue_numbers(ana) == [2, 3, 4, 5] and list_numbers(fay) == [3, 5]
    expect fay.send(Server.lists.of_department(finance)).standing.queued == 2
    expect ana.send(Server.jobs.take_next(1)) fails e
      and e.message == "That request is on hold, so it can't be taken."
    expect fay.send(Server.lists.move(1, none)) fails e and e.message == "That request is on hold."
    expect fay.send(Server.lists.move(5, 1)) fails e and e.message.contains("just changed")
    expect estimate(ana, 1, 2) fails e and e.message == "That request is on hold."
    expect sam.send(Server.holds.end(1, hold_id(fay, 1))) fails e and e.kind is :not_found

    fay.send(Server.lists.move(5, 3))
    expect queue_numbers(ana) == [2, 5, 3, 4]
    end_hold(fay, 1)
    expect list_numbers(fay) == [1, 5, 3] and queue_numbers(ana) == [1, 2, 4, 5, 3]
  })
}

// The list to estimate, its count in the navigation, and the count that an empty queue gives.
fn to_estimate(analyst: TestClient) -> (List<Int>, Int, Int) {
  (
    analyst.send(Server.estimates.needed()).items.map(it => it.summary.number),
    analyst.send(Server.estimates.count_needed()),
    analyst.send(Server.board.get()).standings.sum(it => it.unestimated),
  )
}

test "an analyst holds a request that has no estimate, and can't end that hold" with scenarios {
  play(() => {
    Cast { manager, ana, fay, .. } = even_desk()
    ask(fay, "Budget")
    hold(ana, 1, "?".repeat(5_000))
    expect to_estimate(ana) == (List<Int>(), 0, 0)
    expect estimate(ana, 1, 2) fails e and e.message == "That request is on hold."
    expect end_hold(ana, 1) fails e
      and e.message == "Only the department's lead or a manager can end that hold."
    expect hold(manager, 1) fails e and e.message == "That request is already on hold."

    reword(fay, 1, Wording { title: "Budget", details: "For 2026" })
    expect summary(fay, 1).status is :on_hold
    end_hold(fay, 1)
    expect to_estimate(ana) == ([1], 1, 1)
  })
}

test "a manager's hold lets the queue past an edited request, which keeps its mark" with scenarios {
  play(() => {
    Cast { manager, ana, fay, sam } = even_desk()
    queue_up(fay, ana, "Budget", 1)
    queue_up(sam, ana, "Pipeline", 8)
    is_edited_first = each(true, false)
    if is_edited_first {
      reword(fay, 1, Wording { title: "Ten budgets" })
      for number in [1, 2] { expect ana.send(Server.jobs.take_next(number)) fails _ }
    }

    expect hold(ana, 1) fails e and e.kind is :forbidden
    hold(manager, 1)
    if not is_edited_first { reword(fay, 1, Wording { title: "Ten budgets" }) }
    expect to_estimate(ana) == (List<Int>(), 0, 0)
    ana.send(Server.jobs.take_next(2))

    end_hold(fay, 1)
    expect queue_numbers(ana) == [1]
    expect ana.send(Server.jobs.take_next(1)) fails e
      and e.message.contains("edited since it was estimated")
    estimate(ana, 1, 10)
    ana.send(Server.jobs.take_next(1))
  })
}

test "a job on hold can't be finished, and stays on hold when it's handed over or put back"
    with scenarios {
  play(() => {
    Cast { manager, ana, fay, .. } = even_desk()
    (bo, bo_id) = invited("bo")
    start_job(fay, ana, "Budget", 8)
    expect hold(bo, 1) fails e and e.message == "That's another analyst's job."
    expect hold(fay, 1) fails e and e.message.contains("only its analyst or a manager")
    hold(ana, 1)
    for teammate in [ana, manager] {
      expect teammate.send(Server.jobs.finish(progress(ana, 1), "Done", 3)) fails e
        and e.message == "That job is on hold, so it can't be finished."
    }

    expect summary(ana, 1).spent == 0 and ana.send(Server.requests.one(1)).entries.is_empty()
    expect end_hold(bo, 1) fails e and e.message == "That's another analyst's job."
    estimate(ana, 1, 9)
    ana.send(Server.jobs.hand_over(progress(ana, 1), bo_id))
    expect summary(fay, 1).status is :on_hold and hours_used(fay, finance) == 9
    expect end_hold(ana, 1) fails e and e.message == "That's another analyst's job."

    manager.send(Server.jobs.put_back(progress(bo, 1)))
    expect hours_used(fay, finance) == 0 and queue_numbers(bo).is_empty()
    expect end_hold(bo, 1) fails e and e.kind is :forbidden
    expect manager.send(Server.departments.set_retired(finance, true)) fails e
      and e.message.contains("still has open requests")

    (seen, ending) = (as_shown(fay, 1), Server.holds.end(1, hold_id(fay, 1)))
    if each(true, false) {
      fay.send(Server.lists.withdraw(seen))
    } else {
      manager.send(Server.requests.decline(seen, "No answer"))
    }

    expect fay.send(Server.requests.one(1)).hold is none
    expect fay.send(ending) fails e and e.message.starts_with("That request has been")
  })
}

test "a hold lasts through a new period, and ends when its job is called off" with scenarios {
  play(() => {
    Cast { manager, ana, fay, .. } = even_desk()
    start_job(fay, ana, "Budget", 40)
    expect manager.send(Server.jobs.call_off(progress(ana, 1), "Project dropped")) fails e
      and e.message.contains("put it back and decline it")
    hold(ana, 1)
    ana.send(Server.timesheet.record(1, 6))
    manager.send(Server.planning.start_period(Seen.of(1)))
    expect summary(fay, 1).status is :on_hold and hours_used(fay, finance) == 40

    calling_off = Server.jobs.call_off(progress(ana, 1), "Project dropped")
    for other in [fay, ana] {
      expect other.send(calling_off) fails e and e.kind is :forbidden
    }

    manager.send(calling_off)
    closed = fay.send(Server.requests.one(1))
    expect closed.summary.status is :called_off and closed.hold is none
    expect hours_used(fay, finance) == 6
    expect ana.send(Server.timesheet.remove(1, closed.entries[0].id)) fails e and e.kind is :invalid
    for anyone in [manager, ana, fay] {
      expect hold(anyone, 1) fails e and e.message == "That job has been called off."
    }

    ana.send(Server.timesheet.record(1, 1))
    expect hours_used(fay, finance) == 7
    manager.send(Server.planning.start_period(Seen.of(2)))
    expect hours_used(fay, finance) == 0 and summary(fay, 1).spent == 7
    expect ana.send(Server.timesheet.record(1, 1)) fails e
      and e.message.contains("its hours are final")
  })
}
