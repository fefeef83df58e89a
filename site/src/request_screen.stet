// One request: what was asked, where it stands, and what this person may do to it.
import locale
import ../../src/history
import ../../src/requests { Detail }
import ./estimate_form { EstimateForm }
import ./hold_list { HoldList }
import ./job_controls { Timesheet }
import ./labels { DepartmentTag, EditedBadge, StatusBadge }
import ./layout { Shell }
import ./linked_text { LinkedText, links_in }
import ./request_actions { RequestActions }
import ./timeline { Timeline }
import ./titles { Title, name_of }
import ./words

view RequestScreen(number: Int, edit page: Int? = none) at "/requests/{number}" in Shell {
  live detail = await Server.requests.one(number)
  live happenings = await Server.history.of_request(number, @page)
  live wording = @detail.as_read.wording
  live name = name_of(@detail.summary)
  live links = links_in([@wording.details])

  <title>{@name.text}</title>
  <header>
    <hgroup>
      <h1><Title name={@name}/></h1>
      <p>
        "Request #{number}, from {@detail.asked_by} on {locale.moment_date(@detail.summary.asked_at)}"
      </p>
    </hgroup>
    <RequestActions detail={@detail}/>
  </header>
  <div class="with-aside">
    <div class="stack">
      <HoldList holds={[@detail.hold].filter_map(it => it)}/>
      if not @wording.details.is_blank() {
        <p class="card prose"><LinkedText text={@wording.details} links={@links}/></p>
      }
      <Timeline number={number} happenings={@happenings} page={edit @page}/>
    </div>
    <aside class="stack">
      <div class="card stack">
        <Facts detail={@detail}/>
        <EditedBadge request={@detail.summary}/>
        if @detail.allowed.has(:estimate) {
          <EstimateForm request={@detail.as_read} subject={@name.text}/>
        }
      </div>
      if @detail.summary.analyst is not none { <Timesheet detail={@detail}/> }
    </aside>
  </div>
}

view Facts(detail: Detail) {
  live request = detail.summary

  <dl class="facts">
    <div><dt>"Status"</dt><dd><StatusBadge status={@request.status}/></dd></div>
    if @request.place is some(place) {
      <div><dt>"Place"</dt><dd class="place">{words.ordinal(place.position)}</dd></div>
      <div><dt>"Outlook"</dt><dd class="wait">{words.wait(place)}</dd></div>
    }
    <div>
      <dt>"Department"</dt>
      <dd>
        <a href="/departments/{@request.department.id}">
          <DepartmentTag department={@request.department}/>
        </a>
      </dd>
    </div>
    <div>
      <dt>"Estimate"</dt>
      <dd class="estimate">{words.hours(@request.estimate)}</dd>
    </div>
    if @request.analyst is some(analyst) {
      <div><dt>"Analyst"</dt><dd class="analyst">{analyst}</dd></div>
    }
  </dl>
}
