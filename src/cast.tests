// The people and departments that most scenes begin with.
import calls { Edit, Seen }
import server/scenarios { TestClient }
import ./account { signed_in }
import ./board
import ./departments { add_department }
import ./estimates
import ./lists { Wording }
import ./people { invited, lead_of }
import ./requests
import ./rows { Effort, Hours, Share }
import ./summaries { Summary }

// Fay leads Finance. Sam leads Sales, which has a share of 1. Ana is an analyst.
pub data Cast { manager: TestClient, ana: TestClient, fay: TestClient, sam: TestClient }

pub const finance = 1
pub const sales = 2

pub fn cast(finance_share: Share = 2) -> Cast {
  manager = signed_in("manager")
  fay = lead_of(add_department(manager, "Finance", finance_share), "fay")
  sam = lead_of(add_department(manager, "Sales", 1), "sam")
  Cast { manager, ana: invited("ana").0, fay, sam }
}

// Adds a request, and returns its number.
pub fn ask(lead: TestClient, title: Str) -> ignorable Int {
  lead.send(Server.lists.add(Wording { title }))
}

pub fn estimate(analyst: TestClient, number: Int, hours: Effort) {
  seen = Seen.of(analyst.send(Server.requests.one(number)).as_read)
  analyst.send(Server.estimates.set(seen, hours))
}

// Adds a request and has it estimated, which puts it in the queue. Returns its number.
pub fn queue_up(lead: TestClient, analyst: TestClient, title: Str, hours: Effort) -> ignorable Int {
  number = ask(lead, title)
  estimate(analyst, number, hours)
  number
}

pub fn summary(viewer: TestClient, number: Int) -> Summary {
  viewer.send(Server.requests.one(number)).summary
}

pub fn reword(lead: TestClient, number: Int, wording: Wording) {
  saved = lead.send(Server.requests.one(number)).as_read.wording
  _ = lead.send(Server.lists.rewrite(number, Edit.of(saved, wording)))
}

pub fn queue_numbers(viewer: TestClient) -> List<Int> {
  viewer.send(Server.board.get()).queue.map(it => it.number)
}

// The work that's ahead of each request in the queue, as in "16 h, 2 days".
pub fn waits(viewer: TestClient) -> List<Text> {
  viewer.send(Server.board.get()).queue.filter_map(it => it.place).map(place => {
    days = place.working_days else panic("the scene sets the team's pace")
    "{place.hours_ahead.text().without_trailing_zeros()} h, {days} days"
  })
}

pub fn hours_used(viewer: TestClient, department_id: Int) -> Hours {
  viewer.send(Server.lists.of_department(department_id)).standing.used
}
