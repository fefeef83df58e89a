// The buttons at the top of a request. The server says which of them this person may use.
import calls
import icons { Icon }
import widgets/dialog
import ../../src/access { Action }
import ../../src/jobs
import ../../src/lists
import ../../src/requests { Detail }
import ../../src/rows { Comment }
import ./brief_forms { WordingEditor }
import ./job_controls { FinishButton, progress_of }
import ./layout { FormButtons, FormDialog }

pub view RequestActions(detail: Detail) {
  live decision = calls.deciding_on(detail.as_read)
  live job = calls.deciding_on(progress_of(detail.summary))
  var chosen: Action? = none

  <div class="row actions">
    if detail.allowed.has(:rewrite) {
      <button on.click={@chosen = :rewrite}><Icon name={icons.pencil}/>"Edit"</button>
    }
    if detail.allowed.has(:withdraw) {
      <button
        class="ghost"
        on.click={
          warning = "It leaves your list for good."
          if await dialog.confirm(
            "Withdraw this request?",
            detail: warning,
            accept: "Withdraw it",
            is_destructive: true,
          ) {
            await Server.lists.withdraw(@decision.seen)
          }
        }
      >
        "Withdraw"
      </button>
    }
    if detail.allowed.has(:decline) {
      <button class="ghost" on.click={@chosen = :decline}>"Decline"</button>
    }
    if detail.allowed.has(:put_back) and detail.summary.spent == 0 {
      <button class="ghost" on.click={await Server.jobs.put_back(@job.seen)}>"Put back"</button>
    }
    if detail.allowed.has(:hand_over) {
      <button on.click={@chosen = :hand_over}>"Hand over"</button>
    }
    if detail.allowed.has(:finish) { <FinishButton job={detail.summary}/> }
  </div>
  match @chosen {
    some(:rewrite) => <WordingEditor request={detail.as_read} on.close={@chosen = none}/>
    some(:decline) => <DeclineDialog
      on.decline={await Server.requests.decline(@decision.seen, value)}
      on.close={@chosen = none}
    />
    some(:hand_over) => <HandOverDialog
      on.choose={await Server.jobs.hand_over(@job.seen, value)}
      on.close={@chosen = none}
    />
    else => {}
  }
}

view DeclineDialog(on.decline: Comment, on.close) {
  fn send(reason: Comment) { await on.decline(reason) }

  <FormDialog title="Decline this request?" on.close={on.close()}>
    <form
      on.submit={
        await send(form)
        on.close()
      }
    >
      <div><label>"Tell the lead why" <textarea name="reason" required></textarea></label></div>
      <FormButtons submit="Decline it" on.cancel={on.close()}/>
    </form>
  </FormDialog>
}

view HandOverDialog(on.choose: Text, on.close) {
  live teammates = Server.jobs.teammates()

  fn send(analyst_id: Text) { await on.choose(analyst_id) }

  <FormDialog title="Hand this job over" on.close={on.close()}>
    <form
      on.submit={
        await send(form)
        on.close()
      }
    >
      <label>
        "Who takes it on?"
        <select name="analyst_id" required>
          <option value="">"Choose one"</option>
          for teammate in @teammates else [] {
            <option value={teammate.id}>{teammate.name}</option>
          }
        </select>
      </label>
      <FormButtons submit="Hand it over" on.cancel={on.close()}/>
    </form>
  </FormDialog>
}
