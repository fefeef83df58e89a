// The job at the front of the queue, with the reason that it's there.
import icons { Icon }
import router
import ../../src/board { Board }
import ../../src/jobs
import ../../src/requests
import ../../src/standings { Standing }
import ../../src/summaries { Summary }
import ./estimate_form { EstimateForm }
import ./labels { DepartmentTag, EditedBadge, tint }
import ./titles { RequestTitle, name_of }
import ./words

pub view NextJob(board: Board, may_take: Bool) {
  live unestimated = board.standings.sum(it => it.unestimated)

  if board.queue.first() is some(job) {
    <div class="card next-job tint-{tint(job.department.id)}">
      <div class="grow">
        <p class="eyebrow">"Up next"</p>
        <h2><RequestTitle name={name_of(job)}/></h2>
        <p class="meta">
          <DepartmentTag department={job.department}/>
          <span>"Estimated at {words.hours(job.estimate)}"</span>
          <EditedBadge request={job}/>
        </p>
      </div>
      if may_take and job.needs_another_look {
        <EstimateAgain number={job.number} key={job.number}/>
      } else if may_take {
        <button class="primary" disabled={take_job.running} on.click={take_job(job.number)}>
          <Icon name={icons.play}/>"Take this job"
        </button>
      }
      <p class="reason">{reason(job, board.standings)}</p>
    </div>
  } else {
    <div class="empty">
      <strong>"The queue is empty."</strong>
      if @unestimated > 0 {
        <p>"{@unestimated.with_noun("request is", "requests are")} waiting for an estimate."</p>
      }
    </div>
  }
}

// The queue has no details in it, so this fetches the one request's.
view EstimateAgain(number: Int) {
  live detail = Server.requests.one(number)

  <div class="stack estimate-again">
    if @detail?.as_read is some(request) {
      if not request.wording.details.is_blank() { <p class="prose">{request.wording.details}</p> }
      <p class="muted">
        "No job can be taken until this one is estimated again. The same figure will do."
      </p>
      <EstimateForm request={request} subject="the next job"/>
    }
  </div>
}

action take_job(number: Int) {
  skip if running

  await Server.jobs.take_next(number)
  router.push("/requests/{number}")
}

fn reason(job: Summary, standings: [Standing]) -> Text {
  name = job.department.name
  own = standings.first_where(it => it.department.id == job.department.id) else return ""
  rival = standings.first_where(it => it.queued > 0 and it.department.id != job.department.id)
    else return "{name} is the only department with an estimated request waiting."

  if own.used * rival.share == rival.used * own.share {
    "{name} and {rival.department.name} are level at {words.hours(own.per_share)} per share, so the older request goes first."
  } else if own.per_share == rival.per_share {
    // Rounding hides the difference, so this gives the exact figures.
    "Of the departments waiting, {name} has used the least: {usage(own)}, against {usage(rival)} for {rival.department.name}."
  } else {
    "Of the departments waiting, {name} has used the least: {words.hours(own.per_share)} per share, against {words.hours(rival.per_share)} for {rival.department.name}."
  }
}

fn usage(standing: Standing) -> Text {
  "{words.hours(standing.used)} on a share of {standing.share}"
}
