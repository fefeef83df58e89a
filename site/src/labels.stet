// The small pieces that show a department, or where a request stands.
import ../../src/summaries { Status, Summary, Tag }
import ./titles { RequestTitle, name_of }
import ./words

// The classes tint-0 to tint-9, in style.css, each set the variable --tint to a department's color.
pub fn tint(department_id: Int) -> Int { department_id.floor_mod(10) }

pub view DepartmentTag(department: Tag) {
  <span class="department tint-{tint(department.id)}">{department.name}</span>
}

pub table status_label(status: Status) -> Str {
  :unestimated => "Needs an estimate"
  :queued      => "In the queue"
  :in_progress => "In progress"
  :on_hold     => "On hold"
  :finished    => "Finished"
  :called_off  => "Called off"
  :withdrawn   => "Withdrawn"
  :declined    => "Declined"
}

pub view StatusBadge(status: Status) {
  <span
    class="badge"
    class.warning={status is :unestimated | :on_hold}
    class.primary={status is :in_progress}
    class.success={status is :finished}
    class.danger={status is :declined | :called_off}
  >
    {status_label(status)}
  </span>
}

pub view EditedBadge(request: Summary) {
  if request.needs_another_look {
    <span class="badge warning">"Edited since it was put at {words.hours(request.estimate)}"</span>
  }
}

pub view RetiredNotice() {
  <p class="alert">"Your department has been retired, so it can't add requests."</p>
}

pub view JobList(jobs: [Summary]) {
  <div class="card stack jobs">
    <h2>"In progress"</h2>
    if jobs.is_empty() { <p class="muted">"Nothing is being worked on."</p> }
    for job in jobs {
      <div>
        <RequestTitle name={name_of(job)}/>
        <p class="meta">
          <DepartmentTag department={job.department}/>
          <span>{job.analyst else ""}</span>
          <span class="progress">"{words.hours(job.spent)} of {words.hours(job.estimate)}"</span>
          if job.status is :on_hold { <StatusBadge status={job.status}/> }
          <EditedBadge request={job}/>
        </p>
      </div>
    }
  </div>
}
