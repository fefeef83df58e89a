import calls { Edit }
import tasks
import server/scenarios { TestClient }
import ./cast { Cast, ask, cast, queue_up, summary }
import ./lists { Wording }
import ./main { play }
import ./people { invited }
import ./requests

pub fn progress(viewer: TestClient, number: Int) -> Seen<Progress> {
  Summary { analyst, spent, .. } = summary(viewer, number)
  Seen.of(Progress { number, analyst, spent })
}

test "only the next job can be taken, and only by the team" with scenarios {
  play(() => {
    Cast { manager, ana, fay, sam } = cast()
    unestimated = ask(fay, "Audit")
    expect ana.send(Server.jobs.take_next(unestimated)) fails e
      and e.message == "There's no job left to take."

    (budget, pipeline) = (queue_up(fay, ana, "Budget", 4), queue_up(sam, ana, "Pipeline", 4))
    expect fay.send(Server.jobs.take_next(budget)) fails e and e.kind is :forbidden
    expect manager.send(Server.jobs.take_next(pipeline)) fails e
      and e.message.contains("no longer next")
    ana.send(Server.jobs.take_next(budget))
    manager.send(Server.jobs.take_next(pipeline))
    expect summary(fay, budget).analyst == "ana" and summary(sam, pipeline).analyst == "Manager"
  })
}

test "of four analysts who reach for a job at once, just one gets it" with scenarios {
  play(() => {
    Cast { ana, fay, .. } = cast()
    (budget, audit) = (queue_up(fay, ana, "Budget", 4), queue_up(fay, ana, "Audit", 4))
    team = ["bo", "cy", "di", "ed"].map(name => invited(name).0)
    simulate(only: [], () => {
      replies = tasks.map_index(team.size, i => team[i].post_call(Server.jobs.take_next(budget)))
      expect replies.count(reply => reply.status() == 200) == 1
    })

    expect summary(fay, audit).status is :queued
  })
}

test "a job is taken once, even if the server crashes or its disk fails" with scenarios {
  set_time_limit(120s)
  play(() => {
    Cast { ana, fay, .. } = cast()
    (budget, audit) = (queue_up(fay, ana, "Budget", 4), queue_up(fay, ana, "Audit", 4))
    same_call = ana.with_header("idempotency-key", "first-job")
    _ = simulate(() => same_call.post_call(Server.jobs.take_next(budget)))
    same_call.send(Server.jobs.take_next(budget))
    expect summary(fay, budget).status is :in_progress and summary(fay, audit).status is :queued
  })
}

test "a lead can't reorder, edit or withdraw a request once it has started" with scenarios {
  play(() => {
    Cast { ana, fay, .. } = cast()
    (budget, audit) = (queue_up(fay, ana, "Budget", 4), ask(fay, "Audit"))
    seen = fay.send(Server.requests.one(budget)).as_read
    ana.send(Server.jobs.take_next(budget))

    too_late = "Work on that request has already started."
    change = Edit.of(seen.wording, Wording { title: "Ten budgets" })
    expect fay.send(Server.lists.move(budget, none)) fails e and e.message == too_late
    expect fay.send(Server.lists.rewrite(budget, change)) fails e and e.message == too_late
    expect fay.send(Server.lists.withdraw(Seen.of(seen))) fails e and e.message == too_late
    expect fay.send(Server.lists.move(audit, budget)) fails e and e.message.contains("just changed")
  })
}
