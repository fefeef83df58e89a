// The four ways in which a request is closed for good.
import server/backend { Tx }
import ./history
import ./rows { Deed, Request, Stage }
import ./state { State }

pub type Ending = withdrawn | declined | finished | called_off

// Saves the stage and its time, ends any hold, and adds the line of history. `request` has to be
// one that access.stet gave the caller for that ending.
pub fn close(edit db: State, edit tx: Tx, request: Request, ending: Ending, note: Str = "") {
  (period, hours) = (db.period.number, request.spent)
  (stage, deed) = match ending {
    :withdrawn => (Stage.withdrawn, Deed.withdrew)
    :declined => (Stage.declined, Deed.declined)
    :finished => (Stage.finished(analyst_of(request), period), Deed.finished(hours))
    :called_off => (Stage.called_off(analyst_of(request), period), Deed.called_off(hours))
  }

  db.requests.put(request.number, Request { ..request, stage, stage_since: tx.now, hold_id: none })
  history.log(edit db, edit tx, request, deed, note: note)
}

fn analyst_of(job: Request) -> Text {
  job.analyst_id() else panic("only a job in progress is finished or called off")
}
