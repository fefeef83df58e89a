import calls
import ../../src/estimates
import ../../src/lists { AsRead }

pub view EstimateForm(request: AsRead) {
  live decision = calls.deciding_on(request)

  <form
    class="inline-form"
    on.submit={
      await Server.estimates.set(@decision.seen, form)
      form.reset()
    }
  >
    <div>
      <input
        name="hours"
        aria-label="Estimate for {request.wording.title}"
        placeholder={if request.estimate is none { "Hours" } else { "New estimate" }}
        inputmode="decimal"
        autocomplete="off"
        required
      />
    </div>
    <button aria-label="Set estimate for {request.wording.title}">"Set estimate"</button>
  </form>
}
