// What the server saves. Rows are held in memory, and each change is synced to a log on disk before
// the reply is sent.
import server/members
import server/private_rows { Private }
import server/saved_state
import server/store
import ./desk_rules
import ./fair_queue { Desk }
import ./fairness
import ./harms
import ./numbering
import ./roles { Role }
import ./rows { Brief, Department, Event, Period, Request, TimeEntry, UserName, WeeklyHours }

pub type State {
  // By user id. Show these to others, and not email addresses.
  pub names: store.Table<Text, UserName> = store.Table(),
  pub departments: store.Table<Int, Department> = store.Table(),
  // The department that each lead leads, by user id.
  pub leads: store.Table<Text, Int> = store.Table(),
  pub requests: store.Table<Int, Request> = store.Table(),       // by number
  pub briefs: store.Table<Int, Private<Brief>> = store.Table(),  // by the request's number
  // By the request's number, and then an id that sorts by time.
  pub time_entries: store.Table<(Int, Text), TimeEntry> = store.Table(),
  pub history: store.Table<EventKey, Private<Event>, store.InMemory, HistoryIndexes> =
    store.Table(),
  pub period: Period = Period {},
  pub weekly_hours: WeeklyHours? = none,  // what the whole team spends on requests
}

pub State is store.Tables

pub type Requests = store.Table<Int, Request>

// What other proofs may take for granted. A start checks it, and no call can make it false.
pub spec fn State.is_valid(self) -> Bool { numbering.is_sound(@requests) and @is_well_filed() }

// Each department is saved under its own id, and each request belongs to one of them.
spec fn State.is_well_filed(self) -> Bool {
  are_departments_filed = every id: Int {
    if @departments.row(id) is some(saved) { saved.id == id }
  }

  are_requests_filed = every number: Int {
    if @requests.row(number) is some(saved) { @departments.row(saved.department_id) is not none }
  }

  are_departments_filed and are_requests_filed
}

pub proof fn new_state_is_valid() { claim State {}.is_valid() }

// An id that sorts by time, and then the request's number.
pub type EventKey = (Text, Int)

pub data HistoryIndexes { request: store.Index<Int>, owner: store.Index<Text> }

pub HistoryIndexes is store.Indexes<EventKey, Private<Event>> {
  fn add_keys(edit self, event_key: EventKey, event: Private<Event>) {
    @request.add(event_key.1)
    @owner.add(event.owner)
  }
}

// Oldest first.
pub fn State.all_requests(self) -> List<Request> {
  claim if numbering.is_sound(@requests) { numbering.lists_rows(result, @requests) } by {
    prove every i, it in result { it.number == @requests.entries()[i].0 }
  }

  @requests.all().values()
}

pub fn State.desk(self) -> Desk {
  // The rules and the mutations both call this, so only these claims would notice if it left out a
  // row.
  claim every number: Int {
    if @requests.row(number) is some(saved) { result.requests.has(saved) }
  }

  claim every id: Int {
    if @departments.row(id) is some(saved) { result.departments.has(saved) }
  }

  claim result.requests.size == @requests.size() and result.departments.size == @departments.size()
  claim result.period == @period.number
  claim if numbering.is_sound(@requests) { numbering.lists_rows(result.requests, @requests) }
  claim if @is_valid() { fairness.has_no_repeats(result) } by {
    prove every i, it in result.departments { it.id == @departments.entries()[i].0 }
  }

  Desk {
    departments: @departments.all().values(),
    requests: @all_requests(),
    period: @period.number,
  }
}

pub proof fn saved_queue_is_fair(db: State) {
  require db.is_valid()
  claim if db.desk() returns desk {
    if desk.queue() returns queue { fairness.is_queue(desk, queue) }
  }
}

pub const database = saved_state.Database<State>.new()

// Users sign in with an email address that they've shown is theirs. Their session is in a cookie.
pub const store_options: saved_state.Options = saved_state.Options {
  members: members.Options {
    token_transport: :cookie,
    names: :confirmed_emails,
    top_role: Role.manager.rank(),  // A manager who leaves can then be disabled by another.
  },
}

pub State is saved_state.Stored {
  keeps_members = true
  keeps_jobs = true
  staff_role = Role.manager.rank()

  // This runs after every change, and if a rule is broken, nothing is saved. Each `proved require`
  // also has the prover show that no mutation can break that rule.
  fn rules(before: State, after: State, edit tx: saved_state.Tx) {
    // A new table won't compile until it's listed here, as a reminder to give it a rule.
    State {
      names: _,
      departments: _,
      leads: _,
      requests: _,
      briefs: _,
      time_entries: _,
      history: _,
      period: _,
      weekly_hours: _,
    } = after

    // ## Setting up the desk

    kept_setup = tx.keeps_rule(
      "only a manager sets up the desk, or changes a name",
      desk_rules.only_managers_set_up(before, after, tx),
    )
    proved require kept_setup

    kept_periods =
      tx.keeps_rule("periods only go forward", desk_rules.periods_go_forward(before, after))
    proved require kept_periods

    // ## Requests that haven't started

    kept_asking = tx.keeps_rule(
      "only a department's lead adds, edits or withdraws its requests, and only before they start",
      desk_rules.only_leads_ask(before, after, tx),
    )
    proved require kept_asking

    kept_arrivals = tx.keeps_rule(
      "a new request takes the next number and the last rank, and says who asked and when",
      desk_rules.new_requests_go_last(before, after, tx),
    )
    proved require kept_arrivals

    kept_order = tx.keeps_rule(
      "leads reorder only their own unstarted requests, and nobody else reorders any",
      desk_rules.only_leads_reorder(before, after, tx),
    )
    proved require kept_order

    kept_declining = tx.keeps_rule(
      "only a manager declines a request, and only before it starts",
      desk_rules.only_managers_decline(before, after, tx),
    )
    proved require kept_declining

    // ## Estimates

    kept_estimates = tx.keeps_rule(
      "only the team sets estimates",
      desk_rules.only_team_estimates(before, after, tx),
    )
    proved require kept_estimates

    kept_floor = tx.keeps_rule(
      "a new estimate is at least the hours that are already recorded",
      desk_rules.new_estimates_cover_hours(before, after),
    )
    proved require kept_floor

    // ## Jobs

    kept_turns = tx.keeps_rule(
      "only the next job is started, by a team member who takes it for themselves",
      desk_rules.only_next_job_starts(before, after, tx),
    )
    proved require kept_turns

    kept_fresh = tx.keeps_rule(
      "no job starts on an estimate that's older than its words",
      desk_rules.jobs_start_on_fresh_estimates(before, after),
    )
    proved require kept_fresh

    kept_jobs = tx.keeps_rule(
      "only its analyst or a manager changes a job, except that its lead may end its hold",
      desk_rules.only_its_analyst_works(before, after, tx),
    )
    proved require kept_jobs

    kept_taken = tx.keeps_rule(
      "only a manager puts a job back",
      desk_rules.only_managers_put_back(before, after, tx),
    )
    proved require kept_taken

    kept_calling_off = tx.keeps_rule(
      "only a manager calls off a job",
      desk_rules.only_managers_call_off(before, after, tx),
    )
    proved require kept_calling_off

    // ## Hours

    kept_entries = tx.keeps_rule(
      "only its analyst or a manager adds or removes a job's entries, and nobody forges or edits one",
      desk_rules.only_its_analyst_records(before, after, tx),
    )
    proved require kept_entries

    kept_count = tx.keeps_rule(
      "a job never drops out of its department's count",
      desk_rules.jobs_stay_counted(before, after),
    )
    proved require kept_count

    kept_cost = tx.keeps_rule(
      "a job that's finished or called off is never left with no hours",
      desk_rules.no_job_is_free(before, after),
    )
    proved require kept_cost

    kept_past = tx.keeps_rule(
      "the hours of a job that was closed in an earlier period never change",
      desk_rules.past_hours_are_final(before, after),
    )
    proved require kept_past

    // ## Holds

    kept_holders = tx.keeps_rule(
      "only those who may do so start or end a hold, and that changes nothing else on the request",
      desk_rules.only_those_entitled_hold(before, after, tx),
    )
    proved require kept_holders

    kept_questions = tx.keeps_rule(
      "a new hold has its own line of history",
      desk_rules.holds_have_their_lines(before, after),
    )
    proved require kept_questions

    kept_still = tx.keeps_rule(
      "nothing on hold is started or finished, or is moved or estimated before it starts",
      desk_rules.held_work_stands_still(before, after),
    )
    proved require kept_still

    // ## The record

    kept_records = tx.keeps_rule(
      "a request is never erased, moved or reopened, and its history is never rewritten",
      desk_rules.requests_last(before, after),
    )
    proved require kept_records

    // This is the one rule that looks inside private rows. It does so here, and not in a helper
    // that a query could call.
    has_true_lines = after.history.all_changes(before.history, (event_key, _, new_row) => {
      stored = new_row else return true
      event = stored.read(private_rows.read_as(stored.owner)) else return false
      desk_rules.is_true_line(before, after, tx, event_key, event)
    })

    kept_truth = tx.keeps_rule(
      "a line of history is in the caller's name, on a request that they may read, and is true",
      has_true_lines,
    )
    proved require kept_truth

    // ## Harms that no call does

    // These are proved, and never run. Only a test skips a proof, as package.stet says.
    if not tx.skips_proof {
      proved require if before.is_valid() { after.is_valid() }
      proved require if before.is_valid() {
        numbering.newcomers_go_last(before.requests, after.requests)
      }

      proved require if before.is_valid() { harms.no_work_goes_uncounted(before, after) }
      proved require if before.is_valid() and harms.no_work_is_retired(before) {
        harms.no_work_is_retired(after)
      }

      proved require harms.no_hours_miss_the_count(before, after)
      proved require harms.nothing_goes_untold(before, after)
      proved require harms.no_old_estimate_looks_fresh(before, after)
      proved require harms.no_title_turns_invisible(before, after)
      proved require harms.no_stage_goes_undated(before, after, tx.now)
    }
  }

  fn invariants(before: State, after: State, edit checks: saved_state.Checks) {
    kept_totals = checks.keeps_rule(
      "a job's hours are the sum of its entries",
      desk_rules.hours_add_up(before, after),
    )
    proved require kept_totals

    kept_unstarted = checks.keeps_rule(
      "a request that hasn't started has no hours",
      desk_rules.only_jobs_have_hours(before, after),
    )
    proved require kept_unstarted

    kept_open = checks.keeps_rule(
      "only an open request is on hold",
      desk_rules.only_open_requests_are_held(before, after),
    )
    proved require kept_open

    // `rules` has this proved of every call, as part of `is_valid`.
    checks.guard_rule(
      "requests are numbered from 1, and each has a rank of its own",
      desk_rules.numbers_and_ranks_are_sound(before.requests, after.requests),
    )

    // Otherwise the queue would never reach it.
    kept_departments = checks.keeps_rule(
      "every request has a department",
      desk_rules.departments_exist(before, after),
    )
    proved require kept_departments

    // A brief with the wrong owner would be shown to the wrong department.
    kept_owners = checks.keeps_rule(
      "a request's words belong to its department",
      desk_rules.words_have_right_owner(before, after),
    )
    proved require kept_owners

    // A start goes from an empty State to the saved rows, so it only succeeds if they're valid.
    proved require if before.is_well_filed() and checks.have_passed() { after.is_well_filed() }
    proved require if numbering.is_sound(before.requests) and checks.have_passed() {
      numbering.is_sound(after.requests)
    }
  }
}
