// An analyst's jobs, or the next one if they have none to get on with, and the requests that need
// an estimate.
import ../../src/board
import ../../src/estimates { Unsized }
import ../../src/history
import ../../src/jobs
import ../../src/paging { Page }
import ../../src/rows { Hours }
import ../../src/summaries { Summary }
import ./estimate_form { EstimateForm }
import ./job_controls { FinishButton, HoursForm }
import ./labels { DepartmentTag, EditedBadge, tint }
import ./layout { Pager, Shell }
import ./next_job { NextJob }
import ./timeline { Latest }
import ./titles { RequestTitle, name_of }
import ./words

view WorkScreen(edit page: Int = 1) at "/work" in Shell {
  live my_jobs = await Server.jobs.mine()
  live board = await Server.board.get()
  live unsized = await Server.estimates.needed(@page)
  live latest = await Server.history.latest_anywhere()
  live active = @my_jobs.filter(it => it.status is not :on_hold)
  live held = @my_jobs.filter(it => it.status is :on_hold)

  <title>"My work"</title>
  <h1>"My work"</h1>
  <div class="with-aside">
    <div class="stack">
      if @active.is_empty() { <NextJob board={@board} may_take={true}/> }
      for job in @active { <JobCard job={job}/> }
      if not @held.is_empty() {
        <div class="stack held-jobs">
          <h2>"On hold"</h2>
          for job in @held { <JobCard job={job}/> }
        </div>
      }
      <ToEstimate unsized={@unsized} on.turn={@page = value}/>
    </div>
    <aside><Latest happenings={@latest}/></aside>
  </div>
}

view JobCard(job: Summary) {
  live estimate: Hours = job.estimate else Hours(0)

  <div class="card stack my-job tint-{tint(job.department.id)}">
    <div>
      <h2><RequestTitle name={name_of(job)}/></h2>
      <p class="meta">
        <DepartmentTag department={job.department}/>
        <span class="progress">"{words.hours(job.spent)} of {words.hours(job.estimate)}"</span>
        if job.spent > @estimate { <span class="badge warning">"Over its estimate"</span> }
        <EditedBadge request={job}/>
      </p>
    </div>
    <div class="bar">
      <span class="solid" style.width="{min(100, words.percent(job.spent, @estimate))}%"></span>
    </div>
    <div class="row spread">
      <HoursForm job={job}/>
      if job.status is :on_hold {
        <a class="button" href="/requests/{job.number}">"See the hold"</a>
      } else {
        <FinishButton job={job}/>
      }
    </div>
  </div>
}

view ToEstimate(unsized: Page<Unsized>, on.turn: Int) {
  <div class="card stack">
    <hgroup>
      <h2>"To estimate"</h2>
      <p>
        "The queue passes over a request until it has an estimate, but waits for an edited one."
      </p>
    </hgroup>
    if unsized.items.is_empty() {
      <p class="empty">"Every request has an estimate, or is on hold."</p>
    } else {
      <ul class="list unsized">
        for request in unsized.items key request.summary.number { <UnsizedRow request={request}/> }
      </ul>
      <Pager
        label="Requests to estimate"
        page={unsized.number}
        page_count={unsized.page_count}
        on.change={on.turn(value)}
      />
    }
  </div>
}

view UnsizedRow(request: Unsized) {
  <li>
    <div class="grow">
      <RequestTitle name={name_of(request.summary)}/>
      <p class="meta">
        <DepartmentTag department={request.summary.department}/>
        <span class="list-place">"{words.ordinal(request.list_place)} on their list"</span>
        <EditedBadge request={request.summary}/>
      </p>
      <p class="prose muted">{request.as_read.wording.details}</p>
    </div>
    <EstimateForm request={request.as_read} subject={name_of(request.summary).text}/>
  </li>
}
