import calls { Edit }
import tasks
import test_tabs { css }
import server/scenarios
import ./board
import ./cast { Cast, cast, finance, invited }
import ./departments
import ./lists
import ./main { play }
import ./people
import ./requests
import ./steps {
  ask, end_hold, estimate, hold, hours_used, list_numbers, progress, queue_numbers, queue_up,
  reword, start_job, summary,
}
import ./timesheet
import ./wordings { Wording }

test "only the next job can be taken, and only by the team" with scenarios {
  play(() => {
    Cast { manager, ana, fay, sam } = cast()
    unestimated = ask(fay, "Audit")
    expect ana.send(Server.jobs.take_next(unestimated)) fails e
      and e.message == "There's no job left to take."

    (budget, pipeline) = (queue_up(fay, ana, "Budget", 4), queue_up(sam, ana, "Pipeline", 4))
    expect fay.send(Server.jobs.take_next(budget)) fails e and e.kind is :forbidden
    expect manager.send(Server.jobs.take_next(pipeline)) fails e
      and e.message.contains("no longer next")
    ana.send(Server.jobs.take_next(budget))
    manager.send(Server.jobs.take_next(pipeline))
    expect summary(fay, budget).analyst == "ana" and summary(sam, pipeline).analyst == "Manager"
  })
}

test "a rewritten request keeps its place, and holds up the queue until it's estimated again"
    with scenarios {
  play(() => {
    Cast { manager, ana, fay, sam } = cast(finance_share: 1)
    queue_up(fay, ana, "Budget", 1)
    for lead in [sam, fay, sam] { queue_up(lead, ana, "A report", 8) }
    reword(fay, 1, Wording { title: "A whole warehouse" })
    for teammate in [ana, manager] {
      expect teammate.send(Server.jobs.take_next(1)) fails e
        and e.message.contains("edited since it was estimated")
      expect teammate.send(Server.jobs.take_next(2)) fails e
        and e.message.contains("no longer next")
    }

    expect queue_numbers(ana) == [1, 2, 3, 4] and summary(ana, 1).estimate == 1
    estimate(ana, 1, 60)
    ana.send(Server.jobs.take_next(1))
    expect hours_used(ana, finance) == 60 and queue_numbers(ana) == [2, 4, 3]
  })
}

test "of four analysts who reach for a job at once, just one gets it" with scenarios {
  play(() => {
    Cast { ana, fay, .. } = cast()
    (budget, audit) = (queue_up(fay, ana, "Budget", 4), queue_up(fay, ana, "Audit", 4))
    team = ["bo", "cy", "di", "ed"].map(name => invited(name).0)
    simulate(only: [], () => {
      replies = tasks.map_index(team.size, i => team[i].post_call(Server.jobs.take_next(budget)))
      expect replies.count(reply => reply.status() == 200) == 1
    })

    expect summary(fay, audit).status is :queued
  })
}

test "of an edit and a take that arrive at once, just one goes through" with scenarios {
  play(() => {
    Cast { ana, fay, .. } = cast()
    budget = queue_up(fay, ana, "Budget", 1)
    change = Edit.of(Wording { title: "Budget" }, Wording { title: "A warehouse" })
    racing = [
      ana.new_call(Server.jobs.take_next(budget)),
      fay.new_call(Server.lists.rewrite(budget, change)),
    ]
    simulate(only: [], () => {
      replies = tasks.map_index(racing.size, i => racing[i].send())
      expect replies.count(reply => reply.status() == 200) == 1
    })

    job = summary(ana, budget)
    expect (job.status is :in_progress) == (job.title == "Budget")
  })
}

test "a job is taken once, even if the server crashes or its disk fails" with scenarios {
  set_time_limit(120s)
  play(() => {
    Cast { ana, fay, .. } = cast()
    (budget, audit) = (queue_up(fay, ana, "Budget", 4), queue_up(fay, ana, "Audit", 4))
    same_call = ana.with_header("idempotency-key", "first-job")
    _ = simulate(() => same_call.post_call(Server.jobs.take_next(budget)))
    same_call.send(Server.jobs.take_next(budget))
    expect summary(fay, budget).status is :in_progress and summary(fay, audit).status is :queued
  })
}

test "a lead can't reorder, edit or withdraw a request once it has started" with scenarios {
  play(() => {
    Cast { ana, fay, .. } = cast()
    (budget, audit) = (queue_up(fay, ana, "Budget", 4), ask(fay, "Audit"))
    seen = fay.send(Server.requests.one(budget)).as_read
    ana.send(Server.jobs.take_next(budget))

    too_late = "Work on that request has already started."
    change = Edit.of(seen.wording, Wording { title: "Ten budgets" })
    expect fay.send(Server.lists.move(budget, none)) fails e and e.message == too_late
    expect fay.send(Server.lists.rewrite(budget, change)) fails e and e.message == too_late
    expect fay.send(Server.lists.withdraw(Seen.of(seen))) fails e and e.message == too_late
    expect fay.send(Server.lists.move(audit, budget)) fails e and e.message.contains("just changed")
  })
}

test "an analyst who has taken three jobs can't put one back, and a manager can"
    with scenarios, test_tabs {
  play(() => {
    Cast { manager, ana, fay, sam } = cast(finance_share: 1)
    for lead in [fay, sam, fay] { queue_up(lead, ana, "A report", 8) }
    for number in 1..=3 { ana.send(Server.jobs.take_next(number)) }
    expect ana.send(Server.jobs.put_back(progress(ana, 1))) fails e
      and e.message == "Only a manager can do that."
    expect ana.open_tab("/requests/1").texts(css(".actions button"))
      == ["Put on hold", "Hand over", "Finish"]
    expect hours_used(ana, finance) == 16

    manager.open_tab("/requests/1").click("Put back")
    expect hours_used(ana, finance) == 8 and queue_numbers(ana) == [1]
  })
}

test "a job that's put back has its old place, but not once it has hours"
    with scenarios, test_tabs {
  play(() => {
    Cast { manager, ana, fay, .. } = cast()
    (budget, _) = (queue_up(fay, ana, "Budget", 4), queue_up(fay, ana, "Audit", 4))
    ana.send(Server.jobs.take_next(budget))
    manager.open_tab("/requests/1").click("Put back")
    shown = ana.send(Server.board.get())
    expect shown.queue.map(it => it.number) == [1, 2] and shown.standings.all(it => it.used == 0)

    ana.send(Server.jobs.take_next(budget))
    ana.send(Server.timesheet.record(budget, 1))
    expect manager.send(Server.jobs.put_back(progress(ana, budget))) fails e
      and e.message.contains("finish it or hand it over")
  })
}

test "a manager hands the job of an analyst who has left to one who hasn't"
    with scenarios, test_tabs {
  play(() => {
    Cast { manager, ana, fay, .. } = cast()
    ((bo, bo_id), budget) = (invited("bo"), queue_up(fay, ana, "Budget", 4))
    bo.send(Server.jobs.take_next(budget))
    manager.send(Server.people.set_disabled(bo_id, true))

    seen = progress(ana, budget)
    (ana_id, fay_id) = (ana.send(Server.account.me()).id, fay.send(Server.account.me()).id)
    expect ana.send(Server.jobs.put_back(seen)) fails e and e.kind is :forbidden
    expect ana.send(Server.jobs.hand_over(seen, ana_id)) fails e
      and e.message == "That's another analyst's job."
    for id in [bo_id, fay_id, "nobody"] {
      expect manager.send(Server.jobs.hand_over(seen, id)) fails e
        and e.message == "Choose someone who is on the team."
    }

    tab = manager.open_tab("/requests/1")
    tab.click("Hand over")
    tab.type("Who takes it on?", "ana")
    tab.click("Hand it over")
    expect tab.texts(css("dd.analyst")) == ["ana"] and tab.is_visible("Manager handed it to ana")
    expect ana.send(Server.jobs.mine()).size == 1
  })
}

test "a job that's put back keeps its place through a move that was made meanwhile" with scenarios {
  play(() => {
    Cast { manager, ana, fay, .. } = cast()
    (tax, budget, audit) = (ask(fay, "Tax"), queue_up(fay, ana, "Budget", 4), ask(fay, "Audit"))
    ana.send(Server.jobs.take_next(budget))
    fay.send(Server.lists.move(audit, tax))
    manager.send(Server.jobs.put_back(progress(ana, budget)))
    expect list_numbers(fay) == [audit, budget, tax]
  })
}

test "no lead can finish, hand over or put back a job" with scenarios {
  play(() => {
    Cast { ana, fay, sam, .. } = cast()
    budget = start_job(fay, ana, "Budget", 4)
    (seen, ana_id) = (progress(ana, budget), ana.send(Server.account.me()).id)
    for lead in [fay, sam] {
      expect lead.send(Server.jobs.finish(seen, "", 1)) fails e and e.kind is :forbidden
      expect lead.send(Server.jobs.hand_over(seen, ana_id)) fails e and e.kind is :forbidden
      expect lead.send(Server.jobs.put_back(seen)) fails e and e.kind is :forbidden
    }
  })
}

test "a refusal to take, put back or call off a job gives the reason that comes first"
    with scenarios {
  play(() => {
    Cast { ana, fay, sam, .. } = cast(finance_share: 1)
    hold(fay, queue_up(fay, ana, "Budget", 8))
    (taking, only_team) = (Server.jobs.take_next(1), "Only the reporting team can do that.")
    expect ana.send(taking) fails e
      and e.message == "That request is on hold, so it can't be taken."
    for lead in [fay, sam] { expect lead.send(taking) fails e and e.message == only_team }

    end_hold(fay, 1)
    ana.send(taking)
    seen = progress(fay, 1)
    expect fay.send(Server.jobs.put_back(seen)) fails e and e.message == only_team
    expect fay.send(Server.jobs.call_off(seen, "No")) fails e
      and e.message == "Only a manager can do that."
  })
}

test "a late decision about one analyst's job doesn't take it from a namesake" with scenarios {
  play(() => {
    Cast { manager, ana, fay, .. } = cast()
    ((bo, bo_id), budget) = (invited("bo"), queue_up(fay, ana, "Budget", 4))
    _ = manager.send(Server.people.rename(bo_id, Edit.of("bo", "ana")))
    ana.send(Server.jobs.take_next(budget))
    seen = progress(manager, budget)
    ana.send(Server.jobs.hand_over(seen, bo_id))
    expect manager.send(Server.jobs.put_back(seen)) fails e and e.code == "changed_elsewhere"
  })
}

type Detour = to_colleague | to_colleague_and_back | retaken | taken_by_colleague

test "no decision about a job stands once it has changed hands, even if it came back"
    with scenarios {
  set_time_limit(120s)
  play(() => {
    Cast { manager, ana, fay, .. } = cast()
    ((bo, bo_id), ana_id) = (invited("bo"), ana.send(Server.account.me()).id)
    budget = start_job(fay, ana, "Budget", 4)
    seen = progress(manager, budget)

    detour = each(Detour.all)
    if detour is :retaken | :taken_by_colleague {
      manager.send(Server.jobs.put_back(seen))
    } else {
      ana.send(Server.jobs.hand_over(seen, bo_id))
    }

    match detour {
      :to_colleague => {}
      :to_colleague_and_back => bo.send(Server.jobs.hand_over(progress(bo, budget), ana_id))
      :retaken => ana.send(Server.jobs.take_next(budget))
      :taken_by_colleague => bo.send(Server.jobs.take_next(budget))
    }

    for late in [
      Server.jobs.put_back(seen),
      Server.jobs.hand_over(seen, bo_id),
      Server.jobs.finish(seen, "", 1),
      Server.jobs.call_off(seen, "Project dropped"),
    ] {
      expect manager.send(late) fails e and e.code == "changed_elsewhere"
    }
  })
}

test "a manager calls off a job, with a reason, once it has hours" with scenarios, test_tabs {
  play(() => {
    Cast { manager, ana, fay, .. } = cast()
    start_job(fay, ana, "Budget", 40)
    office = manager.open_tab("/requests/1")
    office.click("Call off")
    office.type("Tell the lead why", "Project dropped")
    office.click("Call it off")
    expect office.is_visible(
      "No hours have been recorded on this job, so put it back and decline it."
    )

    ana.send(Server.timesheet.record(1, 6))
    office.click("Cancel")
    office.reload()
    office.click("Call off")
    office.type("Tell the lead why", " ")
    office.click("Call it off")
    expect office.is_visible("Write something, in up to 5,000 characters.")
    office.type("Tell the lead why", "Project dropped")
    office.click("Call it off")
    expect office.texts(css(".facts .badge")) == ["Called off"]
    expect office.count(css(".actions button")) == 0

    tab = fay.open_tab("/requests/1")
    expect tab.is_visible("Manager called it off after 6 h")
    expect tab.texts(css(".note")) == ["Project dropped"]
      and tab.texts(css("dd.analyst")) == ["ana"]
    tab.visit("/departments/1")
    expect tab.texts(css(".latest .excerpt")) == ["“Project dropped”"]
    expect tab.is_visible("Nothing is being worked on.") and hours_used(fay, finance) == 6
    tab.visit("/requests")
    expect tab.texts(css("td .badge")) == ["Called off"]
    manager.send(Server.departments.set_retired(finance, true))
  })
}

test "only a manager calls off a job, only in progress, and only with the hours that they saw"
    with scenarios {
  play(() => {
    Cast { manager, ana, fay, sam } = cast()
    budget = queue_up(fay, ana, "Budget", 40)
    expect manager.send(Server.jobs.call_off(progress(ana, budget), "No")) fails e
      and e.message == "Nobody has taken that job yet."

    ana.send(Server.jobs.take_next(budget))
    ana.send(Server.timesheet.record(budget, 6))
    calling_off = Server.jobs.call_off(progress(ana, budget), "No")
    for other in [ana, fay, sam] {
      expect other.send(calling_off) fails e and e.message == "Only a manager can do that."
    }

    ana.send(Server.timesheet.record(budget, 1))
    expect manager.send(calling_off) fails e and e.code == "changed_elsewhere"
    expect hours_used(fay, finance) == 40

    manager.send(Server.jobs.call_off(progress(ana, budget), "No"))
    seen = progress(ana, budget)
    for late in [
      Server.jobs.call_off(seen, "No"),
      Server.jobs.finish(seen),
      Server.jobs.put_back(seen),
      Server.jobs.hand_over(seen, ana.send(Server.account.me()).id),
    ] {
      expect manager.send(late) fails e and e.message == "That job has been called off."
    }
  })
}
