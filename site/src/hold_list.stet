// Holds, each with its question and a place to answer it.
import calls
import widgets/relative_time { RelativeTime }
import ../../src/holds { Hold }
import ../../src/paging { Page }
import ./labels { DepartmentTag }
import ./layout { Pager }
import ./linked_text { LinkedText, links_in }
import ./titles { RequestTitle, name_of }

// Only the team may see these, so the queue's screen can't await them.
pub view DeskHolds() {
  var page = 1
  live fetched = Server.holds.anywhere(@page)
  live latest = calls.keep_previous(@fetched)

  if @latest.value is some(found) { <PagedHolds holds={found} on.turn={@page = value}/> }
}

pub view PagedHolds(holds: Page<Hold>, on.turn: Int) {
  <HoldList holds={holds.items} names_requests={true} has_other_pages={holds.page_count > 1}/>
  <Pager
    label="Holds"
    page={holds.number}
    page_count={holds.page_count}
    on.change={on.turn(value)}
  />
}

// Draw this even when there are no holds. One may end while it's being answered, and it then stays
// here with what was typed, so that the answer is neither lost nor given to a later question.
pub view HoldList(holds: List<Hold>, names_requests: Bool = false, has_other_pages: Bool = false) {
  var begun: List<Hold> = []
  live gone = @begun.filter(kept => not holds.any(it => it.id == kept.id))
  live shown = (holds + @gone).sorted_by(it => it.id)
  live links = links_in(@shown.map(it => it.question))
  live fate = if has_other_pages { "has ended, or is on another page" } else { "has ended" }

  if not @shown.is_empty() {
    <div class="card stack holds">
      <h2>
        {if holds.is_empty() { "Your unsent answer" } else { "On hold" }}
      </h2>
      for hold in @shown {
        (is_begun, is_gone) = (@begun.any(it => it.id == hold.id), @gone.has(hold))
        <div class="hold" class.gone={is_gone}>
          if names_requests { <RequestTitle name={name_of(hold.request)}/> }
          <Question hold={hold} links={@links} names_request={names_requests}/>
          if is_gone {
            <p class="alert warning">"This hold {@fate}. Here's what you typed."</p>
          }
          if hold.may_end or is_begun {
            <AnswerForm
              hold={hold}
              may_discard={is_gone}
              on.begin={if not @begun.any(it => it.id == hold.id) { @begun.push(hold) }}
              on.done={@begun.retain(it => it.id != hold.id)}
            />
          }
        </div>
      }
    </div>
  }
}

view Question(hold: Hold, links: links_in, names_request: Bool) {
  <p class="prose note question"><LinkedText text={hold.question} links={links}/></p>
  <p class="meta">
    <span class="asker">"Asked by {hold.asked_by}"</span>
    <RelativeTime at={hold.asked_at} is_past={true}/>
    if names_request {
      <DepartmentTag department={hold.request.department}/>
      <span class="stage">
        if hold.request.analyst is some(analyst) {
          "In progress with {analyst}"
        } else {
          "Not started"
        }
      </span>
    }
  </p>
}

view AnswerForm(hold: Hold, may_discard: Bool, on.begin, on.done) {
  live number = hold.request.number

  <form
    key={hold.id}
    on.submit={
      await Server.holds.end(@number, hold.id, form)
      await on.done()
    }
  >
    <div>
      <textarea
        name="answer"
        aria-label="Your answer on request #{@number}"
        placeholder="Your answer, if it needs one"
        on.input={if value.is_empty() { on.done() } else { on.begin() }}
      ></textarea>
    </div>
    <div class="row">
      <button aria-label="End the hold on request #{@number}">"End the hold"</button>
      if may_discard {
        <button type="button" class="ghost" on.click={on.done()}>"Discard my answer"</button>
      }
    </div>
  </form>
}
