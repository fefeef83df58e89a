// The buttons at the top of a request. The server says which of them this person may use.
import calls
import icons { Icon }
import widgets/dialog
import ../../src/access { Action }
import ../../src/holds
import ../../src/jobs
import ../../src/lists
import ../../src/requests { Detail }
import ../../src/rows { Comment }
import ./brief_forms { WordingEditor }
import ./job_controls { FinishButton, progress_of }
import ./layout { FormButtons, FormDialog }
import ./words

const unstarted_hold_effect = "It leaves its department's list until a lead or a manager ends the hold, and then has its old place."
const job_hold_effect = "It still counts at its estimate, but isn't in anyone's wait, and can't be finished until the hold ends."

pub view RequestActions(detail: Detail) {
  live decision = calls.deciding_on(detail.as_read)
  live job = calls.deciding_on(progress_of(detail.summary))
  var chosen: Action? = none

  <div class="row actions">
    if detail.allowed.has(:rewrite) {
      <button on.click={@chosen = :rewrite}><Icon name={icons.pencil}/>"Edit"</button>
    }
    if detail.allowed.has(:withdraw) {
      <button
        class="ghost"
        on.click={
          warning = "It leaves your list for good."
          if await dialog.confirm(
            "Withdraw this request?",
            detail: warning,
            accept: "Withdraw it",
            is_destructive: true,
          ) {
            await Server.lists.withdraw(@decision.seen)
          }
        }
      >
        "Withdraw"
      </button>
    }
    if detail.allowed.has(:decline) {
      <button class="ghost" on.click={@chosen = :decline}>"Decline"</button>
    }
    if detail.allowed.has(:put_back) and detail.summary.spent == 0 {
      <button class="ghost" on.click={await Server.jobs.put_back(@job.seen)}>"Put back"</button>
    }
    if detail.allowed.has(:call_off) {
      <button class="ghost" on.click={@chosen = :call_off}>"Call off"</button>
    }
    if detail.allowed.has(:hold) {
      <button on.click={@chosen = :hold}><Icon name={icons.pause}/>"Put on hold"</button>
    }
    if detail.allowed.has(:hand_over) {
      <button on.click={@chosen = :hand_over}>"Hand over"</button>
    }
    if detail.allowed.has(:finish) { <FinishButton job={detail.summary}/> }
  </div>
  match @chosen {
    some(:rewrite) => <WordingEditor request={detail.as_read} on.close={@chosen = none}/>
    some(:decline) => <ReasonDialog
      title="Decline this request?"
      submit="Decline it"
      on.send={await Server.requests.decline(@decision.seen, value)}
      on.close={@chosen = none}
    />
    some(:call_off) => <ReasonDialog
      title="Call off this job?"
      effect="It's closed for good, and its recorded hours, {words.hours(detail.summary.spent)}, count for {detail.summary.department.name} in place of its estimate."
      submit="Call it off"
      on.send={await Server.jobs.call_off(@job.seen, value)}
      on.close={@chosen = none}
    />
    some(:hold) => <ReasonDialog
      title="Put this on hold?"
      effect={if detail.summary.analyst is none { unstarted_hold_effect } else { job_hold_effect }}
      label="Your question or reason"
      submit="Put it on hold"
      on.send={await Server.holds.start(detail.summary.number, value)}
      on.close={@chosen = none}
    />
    some(:hand_over) => <HandOverDialog
      on.choose={await Server.jobs.hand_over(@job.seen, value)}
      on.close={@chosen = none}
    />
    else => {}
  }
}

view ReasonDialog(
  title: Str,
  effect: Str = "",
  label: Str = "Tell the lead why",
  submit: Str,
  on.send: Comment,
  on.close,
) {
  fn send(reason: Comment) { await on.send(reason) }

  <FormDialog title={title} on.close={on.close()}>
    <form
      on.submit={
        await send(form)
        on.close()
      }
    >
      if not effect.is_empty() { <p>{effect}</p> }
      <div><label>{label} <textarea name="reason" required></textarea></label></div>
      <FormButtons submit={submit} on.cancel={on.close()}/>
    </form>
  </FormDialog>
}

view HandOverDialog(on.choose: Text, on.close) {
  live teammates = Server.jobs.teammates()

  fn send(analyst_id: Text) { await on.choose(analyst_id) }

  <FormDialog title="Hand this job over" on.close={on.close()}>
    <form
      on.submit={
        await send(form)
        on.close()
      }
    >
      <label>
        "Who takes it on?"
        <select name="analyst_id" required>
          <option value="">"Choose one"</option>
          for teammate in @teammates else [] {
            <option value={teammate.id}>{teammate.name}</option>
          }
        </select>
      </label>
      <FormButtons submit="Hand it over" on.cancel={on.close()}/>
    </form>
  </FormDialog>
}
