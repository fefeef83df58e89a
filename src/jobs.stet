// Taking the next job.
import calls
import server/backend { Tx, User }
import ./access
import ./rows { Request }
import ./state { State }

// `number` doesn't choose the job. It's the one that the analyst was shown, so that they're never
// given another by surprise.
export mutation take_next(user: User, edit db: State, edit tx: Tx, number: Int) {
  viewer = access.teammate(db, user)
  next = db.desk().next_job() else fail calls.invalid("There's no job left to take.")
  if next.number != number {
    fail calls.invalid("The queue has just changed, and that job is no longer next.")
  }

  job = access.request(db, viewer, number, :start)
  db.requests.put(number, Request { ..job, stage: :started(user.id), stage_since: tx.now })
}
