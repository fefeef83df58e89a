// The buttons at the top of a request. The server says which of them this person may use.
import calls
import icons { Icon }
import widgets/dialog
import ../../src/access { Action }
import ../../src/lists
import ../../src/requests { Detail }
import ./brief_forms { WordingEditor }
import ./job_controls { FinishButton }

pub view RequestActions(detail: Detail) {
  live decision = calls.deciding_on(detail.as_read)
  var chosen: Action? = none

  <div class="row actions">
    if detail.allowed.has(:rewrite) {
      <button on.click={@chosen = :rewrite}><Icon name={icons.pencil}/>"Edit"</button>
    }
    if detail.allowed.has(:withdraw) {
      <button
        class="ghost"
        on.click={
          warning = "It leaves your list for good."
          if await dialog.confirm(
            "Withdraw this request?",
            detail: warning,
            accept: "Withdraw it",
            is_destructive: true,
          ) {
            await Server.lists.withdraw(@decision.seen)
          }
        }
      >
        "Withdraw"
      </button>
    }
    if detail.allowed.has(:finish) { <FinishButton job={detail.summary}/> }
  </div>
  if @chosen is some(:rewrite) {
    <WordingEditor request={detail.as_read} on.close={@chosen = none}/>
  }
}
