// The period that hours are counted over, and the team's pace.
import calls
import editing { Draft }
import locale
import widgets/dialog
import widgets/toasts
import ../../src/planning { Pace, Plan }
import ./layout { Field }

pub view PeriodCard(plan: Plan, may_restart: Bool) {
  live decision = calls.deciding_on(plan.period)
  live since = plan.period_began_at.map(it => locale.moment_date(it)) else "the desk opened"

  <div class="card stack">
    <h2>"Counting since {@since}"</h2>
    <p>
      "A job counts at its estimate while it's in progress, and at its recorded hours once it's finished or called off. A department's total is divided by its share, and the lowest goes next."
    </p>
    if may_restart {
      <div>
        <button
          on.click={
            warning = "Finished and called-off jobs will stop counting, so the queue may change, and their hours will be final. This can't be undone."
            if await dialog.confirm(
              "Start a new period?",
              detail: warning,
              accept: "Start it",
              is_destructive: true,
            ) {
              await Server.planning.start_period(@decision.seen)
            }
          }
        >
          "Start a new period"
        </button>
      </div>
    }
  </div>
}

pub view PaceCard(pace: Pace) {
  var draft = Draft.of(pace)

  <form
    class="card"
    edits={edit @draft}
    key={1}
    on.submit={
      await Server.planning.set_pace(form)
      toasts.show("The team's pace has been saved.", kind: :success)
    }
  >
    <h2>"The team's pace"</h2>
    <Field
      label="Hours a week spent on requests"
      hint="With this, leads are told roughly how many days they'll wait. It doesn't change the order."
      value={edit @draft.weekly_hours}
      inputmode="numeric"
    />
    <div><button>"Save pace"</button></div>
  </form>
}
