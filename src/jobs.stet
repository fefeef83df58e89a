// A job is a request that an analyst has taken. This is how one begins and ends.
import calls { Seen }
import server/backend { Tx, User }
import ./access { Action }
import ./history
import ./rows { Details, Hours, Request }
import ./state { State }
import ./summaries { Summary, summarize }

// A job as someone saw it when they made a decision about it.
pub data Progress { number: Int, analyst: Text?, spent: Hours }

export query mine(user: User, db: State) -> List<Summary> {
  viewer = access.teammate(db, user)
  access.requests(db, viewer)
    .filter(it => it.stage == :started(user.id))
    .map(it => summarize(db, viewer, it))
}

// `number` doesn't choose the job. It's the one that the analyst was shown, so that they're never
// given another by surprise.
export mutation take_next(user: User, edit db: State, edit tx: Tx, number: Int) {
  viewer = access.teammate(db, user)
  next = db.desk().next_job() else fail calls.invalid("There's no job left to take.")
  if next.number != number {
    fail calls.invalid("The queue has just changed, and that job is no longer next.")
  }

  job = access.request(db, viewer, number, :start)
  db.requests.put(number, Request { ..job, stage: :started(user.id), stage_since: tx.now })
  history.log(edit db, edit tx, job, :started)
}

export mutation finish(
  user: User,
  edit db: State,
  edit tx: Tx,
  seen: Seen<Progress>,
  note: Details = "",
) {
  job = unchanged_job(db, user, seen, :finish)

  // Otherwise the department would get the job for nothing.
  if job.spent == 0 {
    fail calls.invalid("Record the hours that it took before you finish it.")
  }

  analyst_id = job.analyst_id() else panic("a job that can be finished has an analyst")
  db.requests.put(job.number, Request {
    ..job,
    stage: :finished(analyst_id, db.period.number),
    stage_since: tx.now,
  })

  history.log(edit db, edit tx, job, :finished(job.spent), note: note)
}

fn unchanged_job(db: State, user: User, seen: Seen<Progress>, action: Action) -> Request {
  viewer = access.teammate(db, user)
  job = access.request(db, viewer, seen.value.number, action)
  Summary { number, analyst, spent, .. } = summarize(db, viewer, job)
  seen.check_unchanged(Progress { number, analyst, spent })
  job
}
