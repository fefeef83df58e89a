// The hours that are recorded on a job. Once it's finished or called off they can be corrected
// until the period ends, since a slip would otherwise hold its department back until then.
import calls
import server/backend { Tx, User }
import ./access
import ./account
import ./entitled
import ./history
import ./rows { Effort, Request, TimeEntry }
import ./state { State }

pub data Entry { key id: Text, recorded_by: Text, hours: Effort, at: Moment }

pub fn entries_of(db: State, request: Request) -> List<Entry> {
  db.time_entries.all().under(request.number).map(row => {
    TimeEntry { recorded_by, hours, at, .. } = row.value()
    Entry { id: row.key().1, recorded_by: account.name_of(db, recorded_by), hours, at }
  })
}

export mutation record(user: User, edit db: State, edit tx: Tx, number: Int, hours: Effort) {
  claim succeeds == entitled.to_record(old db, user, number)
  claim if succeeds and (old db).requests.row(number) is some(was) {
    db.requests.row(number) is some(now) and now.spent.units == was.spent.units + hours.units
  }

  job = access.request(db, access.teammate(db, user), number, :record_hours)
  spent = add_entry(edit db, edit tx, job, hours).spent
  if job.closing_period() is not none { history.log(edit db, edit tx, job, :corrected(spent)) }
}

// Returns the job with its new total.
pub fn add_entry(edit db: State, edit tx: Tx, job: Request, hours: Effort) -> Request {
  entry = TimeEntry { number: job.number, recorded_by: tx.user_id, hours, at: tx.now }
  db.time_entries.insert((job.number, tx.new_id()), entry)
  updated = Request { ..job, spent: job.spent + hours }
  db.requests.put(job.number, updated)
  updated
}

// An entry is never edited, so its id is enough to say what the analyst saw.
export mutation remove(user: User, edit db: State, edit tx: Tx, number: Int, entry_id: Text) {
  job = access.request(db, access.teammate(db, user), number, :record_hours)
  entry = db.time_entries.get((number, entry_id))
    else fail calls.not_found("Those hours have already been removed.")
  if entry.number != number { panic("an entry is saved under its own job") }

  // Otherwise the department would get the job for nothing.
  if job.closing_period() is not none and job.spent <= entry.hours {
    subject = if job.stage is :called_off(_, _) { "A called-off job" } else { "A finished job" }
    fail calls.invalid("{subject} has to keep some hours. Record the right ones first.")
  }

  db.time_entries.remove((number, entry_id))
  db.requests.put(number, Request { ..job, spent: job.spent - entry.hours })
  history.log(edit db, edit tx, job, :corrected(job.spent - entry.hours))
}
