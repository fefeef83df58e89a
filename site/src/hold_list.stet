// Holds, each with its question and a place to answer it.
import widgets/relative_time { RelativeTime }
import ../../src/holds { Hold }

// Draw this even when there are no holds. One may end while it's being answered, and it then stays
// here with what was typed, so that the answer is neither lost nor given to a later question.
pub view HoldList(holds: List<Hold>) {
  var begun: List<Hold> = []
  live gone = @begun.filter(kept => not holds.any(it => it.id == kept.id))
  live shown = (holds + @gone).sorted_by(it => it.id)

  if not @shown.is_empty() {
    <div class="card stack holds">
      <h2>
        if holds.is_empty() { "Your unsent answer" } else { "On hold" }
      </h2>
      for hold in @shown {
        is_gone = @gone.has(hold)
        <div class="hold" class.gone={is_gone}>
          <p class="prose note question">{hold.question}</p>
          <p class="meta">
            <span class="asker">"Asked by {hold.asked_by}"</span>
            <RelativeTime at={hold.asked_at} is_past={true}/>
          </p>
          if is_gone {
            <p class="alert warning">"This hold has ended. Here's what you typed."</p>
          }
          if hold.may_end or @begun.any(it => it.id == hold.id) {
            <AnswerForm
              hold={hold}
              may_discard={is_gone}
              on.begin={if not @begun.any(it => it.id == hold.id) { @begun.push(hold) }}
              on.done={@begun.retain(it => it.id != hold.id)}
            />
          }
        </div>
      }
    </div>
  }
}

view AnswerForm(hold: Hold, may_discard: Bool, on.begin, on.done) {
  live number = hold.request.number

  <form
    key={hold.id}
    on.submit={
      await Server.holds.end(@number, hold.id, form)
      await on.done()
    }
  >
    <div>
      <textarea
        name="answer"
        aria-label="Your answer on request #{@number}"
        placeholder="Your answer, if it needs one"
        on.input={if value.is_empty() { on.done() } else { on.begin() }}
      ></textarea>
    </div>
    <div class="row">
      <button aria-label="End the hold on request #{@number}">"End the hold"</button>
      if may_discard {
        <button type="button" class="ghost" on.click={on.done()}>"Discard my answer"</button>
      }
    </div>
  </form>
}
