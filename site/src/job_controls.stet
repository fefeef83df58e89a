// Recording a job's hours and finishing it, which an analyst can do from two screens.
import calls
import icons { Icon }
import locale
import widgets/dialog
import ../../src/jobs { Progress }
import ../../src/requests { Detail }
import ../../src/summaries { Summary }
import ../../src/timesheet { Entry }
import ./layout { Field, FormButtons, FormDialog }
import ./titles { name_of }
import ./words

pub view HoursForm(job: Summary) {
  <form
    class="inline-form"
    on.submit={
      await Server.timesheet.record(job.number, form)
      form.reset()
    }
  >
    <div>
      <input
        name="hours"
        aria-label="Hours spent on {name_of(job).text}"
        placeholder="Hours"
        inputmode="decimal"
        autocomplete="off"
        required
      />
    </div>
    <button aria-label="Record hours on {name_of(job).text}">"Record hours"</button>
  </form>
}

pub view FinishButton(job: Summary) {
  live decision = calls.deciding_on(progress_of(job))
  var is_asking = false

  <button class="primary" aria-label="Finish {name_of(job).text}" on.click={@is_asking = true}>
    <Icon name={icons.check}/>"Finish"
  </button>
  if @is_asking {
    <FormDialog title="Finish this job?" on.close={@is_asking = false}>
      <form on.submit={await Server.jobs.finish(@decision.seen, form)}>
        <p>
          "Its recorded hours, {words.hours(job.spent)} so far, will count for {job.department.name} in place of the {words.hours(job.estimate)} estimate."
        </p>
        <Field
          label="Any hours still to record"
          name="last_hours"
          inputmode="decimal"
          autocomplete="off"
        />
        <label>
          "Note for the lead"
          <textarea
            name="note"
            placeholder="Where to find it, and anything to watch for"
          ></textarea>
        </label>
        <FormButtons submit="Finish job" on.cancel={@is_asking = false}/>
      </form>
    </FormDialog>
  }
}

// The page's side of `jobs.progress_of`. A page can't run the server's functions, and share/ can't
// hold this one, since it may not import the server's types.
pub fn progress_of(job: Summary) -> Progress {
  Summary { number, analyst, stage_since, spent, .. } = job
  Progress { number, analyst, stage_since, spent }
}

pub view Timesheet(detail: Detail) {
  live may_record = detail.allowed.has(:record_hours)

  <div class="card stack timesheet">
    <h2>"{words.hours(detail.summary.spent)} recorded"</h2>
    for entry in detail.entries {
      <div class="row">
        <b class="number">{words.hours(entry.hours)}</b>
        <span class="muted grow">
          "{entry.recorded_by}, {locale.moment_date(entry.at, :month_and_day)}"
        </span>
        if @may_record {
          <RemoveButton number={detail.summary.number} entry={entry}/>
        }
      </div>
    }
    if @may_record { <HoursForm job={detail.summary}/> }
    if detail.has_final_hours {
      ending = if detail.summary.status is :called_off { "called off" } else { "finished" }
      <p class="muted">
        "This job was {ending} in an earlier period, so its hours are final. More work needs a new request."
      </p>
    }
  </div>
}

view RemoveButton(number: Int, entry: Entry) {
  <button
    class="ghost icon small"
    aria-label="Remove {words.hours(entry.hours)}"
    on.click={
      if await dialog.confirm(
        "Remove this entry of {words.hours(entry.hours)}?",
        accept: "Remove it",
      ) {
        await Server.timesheet.remove(number, entry.id)
      }
    }
  >
    <Icon name={icons.x}/>
  </button>
}
