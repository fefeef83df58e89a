import calls
import ../../src/estimates
import ../../src/wordings { AsRead }

// `subject` is what a screen reader calls the request.
pub view EstimateForm(request: AsRead, subject: Str) {
  live decision = calls.deciding_on(request)

  <form
    class="inline-form"
    on.submit={
      await Server.estimates.set(@decision.seen, form)
      form.reset()
    }
  >
    <div>
      <input
        name="hours"
        aria-label="Estimate for {subject}"
        placeholder={if request.estimate is none { "Hours" } else { "New estimate" }}
        inputmode="decimal"
        autocomplete="off"
        required
      />
    </div>
    <button aria-label="Set estimate for {subject}">"Set estimate"</button>
  </form>
}
