// The rows that the server saves. A form shows the message that follows each `where`.

pub type UserName = Text
  where not it.is_blank() and it.char_count() <= 100, "Enter a name of up to 100 characters."

pub type DepartmentName = Text
  where not it.is_blank() and it.char_count() <= 40, "Enter a name of up to 40 characters."

// A weight. A department with twice the share gets twice the hours, while both have work waiting.
pub type Share = Int where 1 <= it <= 100, "Enter a whole number from 1 to 100."

// A retired department keeps its past requests, but has no open ones and can't add any.
pub data Department { id: Int, name: DepartmentName, share: Share, is_retired: Bool = false }

pub type Title = Text
  where not it.is_blank() and it.char_count() <= 120, "Say what you need, in up to 120 characters."

pub type Details = Text where it.char_count() <= 5_000, "Keep this to 5,000 characters."

// A request's words. They're saved apart from the Request, since other departments may not read
// them.
pub data Brief { title: Title, details: Details = "" }

pub type Hours = Decimal(2)

// An estimate, or one spell of work. The upper limit is there to catch a slip of the finger.
pub type Effort = Hours where 0 < it <= 1_000, "Enter more than 0 hours, and at most 1,000."

pub type Stage =
  | waiting
  | started(analyst_id: Text)
  | finished(analyst_id: Text, period: Int)
  | withdrawn
  | declined
  | called_off(analyst_id: Text, period: Int)

pub data Request {
  number: Int,  // These count up from 1, so the older of two requests has the lower number.
  department_id: Int,
  rank: Int,  // In a department's list, the lowest rank is at the top.
  asked_by: Text,
  asked_at: Moment,
  stage: Stage = :waiting,
  stage_since: Moment,  // A new analyst makes a new stage.
  estimate: Effort? = none,
  is_estimate_stale: Bool = false,  // The lead has edited the request since it was estimated.
  spent: Hours = 0,
  // While it's on hold, this is the id of the line of history that has the question.
  hold_id: Text? = none,
}

pub fn Request.is_on_hold(self) -> Bool { @hold_id is not none }

// Whether it's in its department's list. One that's out of it keeps its rank, for when it returns.
pub fn Request.is_listed(self) -> Bool { @stage is :waiting and not @is_on_hold() }

pub fn Request.analyst_id(self) -> Text? {
  match @stage {
    :started(id) | :finished(id, _) | :called_off(id, _) => id
    else => none
  }
}

// The period that a job was finished or called off in. Its hours are treated alike either way.
pub fn Request.closing_period(self) -> Int? {
  match @stage {
    :finished(_, period) | :called_off(_, period) => period
    else => none
  }
}

pub data TimeEntry { number: Int, recorded_by: Text, hours: Effort, at: Moment }

pub type Comment = Text
  where not it.is_blank() and it.char_count() <= 5_000,
    "Write something, in up to 5,000 characters."

pub type Deed =
  | asked
  | edited
  | commented
  | estimated(Hours)
  | started
  | finished(Hours)
  | corrected(Hours)
  | handed_over(to_name: Text)
  | put_back
  | withdrew
  | declined
  | called_off(Hours)
  | held
  | ended_hold

// One line of a request's history.
pub data Event { actor_id: Text, at: Moment, deed: Deed, note: Text }

// A closed job counts only in the period that it was closed in. The first has no `began_at`.
pub data Period { number: Int = 1, began_at: Moment? = none }

pub type WeeklyHours = Int where 1 <= it <= 10_000, "Enter a whole number from 1 to 10,000."

// The owner of a department's private rows.
pub fn owner(department_id: Int) -> Text { "{department_id}" }
