// An analyst's own screen.
import ../../src/estimates { Unsized }
import ./estimate_form { EstimateForm }
import ./labels { DepartmentTag, RequestTitle }
import ./layout { Shell }
import ./words

view WorkScreen() at "/work" in Shell {
  live unsized = await Server.estimates.needed()

  <title>"My work"</title>
  <h1>"My work"</h1>
  <section>
    <hgroup>
      <h2>"To estimate"</h2>
      <p>"The queue passes over a request until it has an estimate."</p>
    </hgroup>
    if @unsized.is_empty() { <p class="empty">"Every request has an estimate."</p> }
    <ul class="list unsized">
      for request in @unsized key request.summary.number { <UnsizedRow request={request}/> }
    </ul>
  </section>
}

view UnsizedRow(request: Unsized) {
  <li>
    <div class="grow">
      <RequestTitle request={request.summary}/>
      <p class="meta">
        <DepartmentTag department={request.summary.department}/>
        <span class="list-place">"{words.ordinal(request.list_place)} on their list"</span>
        if request.summary.estimate is some(earlier) {
          <span class="badge warning">"Edited since it was put at {words.hours(earlier)}"</span>
        }
      </p>
      <p class="prose muted">{request.as_read.wording.details}</p>
    </div>
    <EstimateForm request={request.as_read}/>
  </li>
}
