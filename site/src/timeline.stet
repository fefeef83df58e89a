// A request's history with its comments, and the short feed of what has happened lately.
import avatar { Avatar }
import widgets/relative_time { RelativeTime }
import ../../src/history { Happening }
import ../../src/paging { Page }
import ../../src/rows { Deed }
import ./layout { Pager }
import ./linked_text { LinkedText, links_in }
import ./titles { Name, RequestTitle }
import ./words

// `page` is none for the latest lines.
pub view Timeline(number: Int, happenings: Page<Happening>, edit page: Int?) {
  live links = links_in(happenings.items.map(it => it.note))

  <Pager
    label="History"
    page={happenings.number}
    page_count={happenings.page_count}
    on.change={@page = value}
  />
  <ol class="timeline">
    for happening in happenings.items {
      <li>
        <Avatar name={happening.actor}/>
        <div class="grow">
          <DeedLine happening={happening}/>
          if not happening.note.is_blank() {
            <p class="prose note"><LinkedText text={happening.note} links={@links}/></p>
          }
        </div>
      </li>
    }
  </ol>
  <form
    on.submit={
      await Server.history.comment(number, form)
      form.reset()
      @page = none
    }
  >
    <div>
      <textarea
        name="text"
        aria-label="Your comment"
        placeholder="Ask a question, or add a detail"
        required
      ></textarea>
    </div>
    <div><button>"Comment"</button></div>
  </form>
}

pub view Latest(happenings: [Happening]) {
  <div class="card stack latest">
    <h2>"Latest"</h2>
    if happenings.is_empty() { <p class="muted">"Nothing has happened yet."</p> }
    for happening in happenings {
      <div>
        <RequestTitle name={Name(happening.number, happening.title)}/>
        <DeedLine happening={happening}/>
        if not happening.note.is_blank() { <p class="excerpt">"“{happening.note}”"</p> }
      </div>
    }
  </div>
}

view DeedLine(happening: Happening) {
  <p class="meta">
    <span class="deed">"{happening.actor} {describe(happening.deed)}"</span>
    <RelativeTime at={happening.at} is_past={true}/>
  </p>
}

fn describe(deed: Deed) -> Text {
  match deed {
    :asked => "asked for it"
    :edited => "edited it"
    :commented => "commented"
    :estimated(hours) => "estimated {words.hours(hours)}"
    :started => "started work"
    :finished(hours) => "finished it in {words.hours(hours)}"
    :corrected(hours) => "corrected its hours to {words.hours(hours)}"
    :handed_over(name) => "handed it to {name}"
    :put_back => "put it back"
    :withdrew => "withdrew it"
    :declined => "declined it"
    :held => "put it on hold"
    :ended_hold => "ended the hold"
    :called_off(hours) => "called it off after {words.hours(hours)}"
  }
}
