// A job is a request that an analyst has taken. This is how one begins and ends.
import calls { Seen }
import server/backend { Tx, User }
import server/members { Member }
import ./access { Action, Viewer }
import ./account
import ./closing
import ./entitled
import ./harms
import ./history
import ./roles
import ./rows { Comment, Details, Effort, Hours, Request }
import ./state { State, database }
import ./summaries { Summary, summarize }
import ./timesheet
import ./turns

// A job as someone saw it when they made a decision about it. Two analysts can have one name, and a
// job can come back to the same one, so it's `stage_since` that shows a change of hands.
pub data Progress { number: Int, analyst: Text?, stage_since: Moment, spent: Hours }

pub fn progress_of(job: Summary) -> Progress {
  Summary { number, analyst, stage_since, spent, .. } = job
  Progress { number, analyst, stage_since, spent }
}

export query mine(user: User, db: State) -> List<Summary> {
  viewer = access.teammate(db, user)
  access.requests(db, viewer)
    .filter(it => it.stage == :started(user.id))
    .map(it => summarize(db, viewer, it))
}

// `number` doesn't choose the job. It's the one that the analyst was shown, so that they're never
// given another by surprise.
export mutation take_next(user: User, edit db: State, edit tx: Tx, number: Int) {
  claim if (old db).is_valid() { succeeds == entitled.to_take(old db, user, number) }

  claim if succeeds { db.requests.row(number)?.stage == some(:started(user.id)) }

  viewer = access.teammate(db, user)
  next = db.desk().next_job()
  if next?.number != number { fail calls.invalid(why_not_next(db, number, next)) }

  job = access.request(db, viewer, number, :start)
  if job.is_estimate_stale {
    fail calls.invalid(
      "That request has been edited since it was estimated. Estimate it again first."
    )
  }

  db.requests.put(number, Request { ..job, stage: :started(user.id), stage_since: tx.now })
  history.log(edit db, edit tx, job, :started)
  prove harms.nothing_goes_untold(old db, db)
}

// A hold takes a request out of the queue, so it comes first, or the other reasons would hide it.
fn why_not_next(db: State, number: Int, next: Request?) -> Str {
  if db.requests.get(number)?.is_on_hold() == true {
    "That request is on hold, so it can't be taken."
  } else if next is none {
    "There's no job left to take."
  } else {
    "The queue has just changed, and that job is no longer next."
  }
}

export mutation finish(
  user: User,
  edit db: State,
  edit tx: Tx,
  seen: Seen<Progress>,
  note: Details = "",
  last_hours: Effort? = none,
) {
  claim if (old db).requests.row(seen.value.number) is some(was) and succeeds {
    db.requests.row(seen.value.number) is some(now)
      and now.stage is :finished(_, _)
      and now.spent.units == was.spent.units + (last_hours?.units else 0)
  }

  var job = unchanged_job(db, access.teammate(db, user), seen, :finish)
  if last_hours is some(hours) { job = timesheet.add_entry(edit db, edit tx, job, hours) }

  // Otherwise the department would get the job for nothing.
  if job.spent <= 0 {
    fail calls.invalid("Record the hours that it took before you finish it.")
  }

  closing.close(edit db, edit tx, job, :finished, note: note)
}

// Closes a job that's no longer wanted. Its department pays for the hours that were spent on it.
export mutation call_off(
  user: User,
  edit db: State,
  edit tx: Tx,
  seen: Seen<Progress>,
  reason: Comment,
) {
  // The job's recorded hours take its estimate's place in its department's count.
  claim if succeeds and (old db).requests.row(seen.value.number) is some(was) {
    db.requests.row(seen.value.number) is some(now)
      and now.stage is :called_off(_, _)
      and now.spent == was.spent
      and turns.used(db, was.department_id)
        == turns.used(old db, was.department_id) - (was.estimate?.units else 0) + was.spent.units
  }

  // access.request refuses anyone but a manager, here and in put_back. Asking for one first only
  // decides the message. A lead is told that this is for a manager, and put_back for the team.
  job = unchanged_job(db, access.manager(db, user), seen, :call_off)
  if job.spent <= 0 {
    fail calls.invalid("No hours have been recorded on this job, so put it back and decline it.")
  }

  closing.close(edit db, edit tx, job, :called_off, note: reason)
  proof turns.desk_has_it_replaced(old db, db, seen.value.number)
}

// Undoes taking a job. It goes back to the place in its department's list that it had.
export mutation put_back(user: User, edit db: State, edit tx: Tx, seen: Seen<Progress>) {
  job = unchanged_job(db, access.teammate(db, user), seen, :put_back)

  // A waiting request counts for nothing, so these hours would be lost.
  if job.spent != 0 {
    fail calls.invalid(
      "Hours have been recorded on this job, so finish it or hand it over, or else call it off."
    )
  }

  db.requests.put(job.number, Request { ..job, stage: :waiting, stage_since: tx.now })
  history.log(edit db, edit tx, job, :put_back)
}

pub data Teammate { key id: Text, name: Text }

export query teammates(user: User) -> List<Teammate> {
  db = database.state()
  _ = access.teammate(db, user)
  database.members()
    .list().items
    .filter(can_work)
    .map(it => Teammate { id: it.id, name: account.name_of(db, it.id) })
}

export mutation hand_over(
  user: User,
  edit db: State,
  edit tx: Tx,
  seen: Seen<Progress>,
  analyst_id: Text,
) {
  claim if succeeds {
    db.requests.row(seen.value.number)?.stage == some(:started(analyst_id))
  }

  claim if succeeds {
    (old tx).members.get(analyst_id) is some(member)
      and member.role >= roles.Role.analyst.rank()
      and not (member.disabled or member.invited)
  }

  job = unchanged_job(db, access.teammate(db, user), seen, :hand_over)
  if not (tx.members.get(analyst_id) is some(member) and can_work(member)) {
    fail calls.invalid("Choose someone who is on the team.", field: "analyst_id")
  }

  db.requests.put(job.number, Request { ..job, stage: :started(analyst_id), stage_since: tx.now })
  history.log(edit db, edit tx, job, :handed_over(account.name_of(db, analyst_id)))
}

fn can_work(member: Member) -> Bool {
  roles.with_rank(member.role) is not :lead and not member.disabled and not member.invited
}

// Returns the job if the viewer may do this to it, and it's still as they saw it.
fn unchanged_job(db: State, viewer: Viewer, seen: Seen<Progress>, action: Action) -> Request {
  job = access.request(db, viewer, seen.value.number, action)
  seen.check_unchanged(progress_of(summarize(db, viewer, job)))
  job
}
