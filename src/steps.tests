// What people do in a scene, and what a scene reads back.
import calls { Edit, Seen }
import server/scenarios { TestClient }
import ./board
import ./cast { finance }
import ./estimates
import ./history
import ./holds
import ./jobs { Progress }
import ./lists
import ./requests
import ./rows { Effort, Hours }
import ./summaries { Summary }
import ./timesheet
import ./wordings { AsRead, Wording }

// ## Doing things

// Adds a request, and returns its number.
pub fn ask(lead: TestClient, title: Str) -> ignorable Int {
  lead.send(Server.lists.add(Wording { title }))
}

pub fn estimate(analyst: TestClient, number: Int, hours: Effort) {
  analyst.send(Server.estimates.set(as_shown(analyst, number), hours))
}

// Adds a request and has it estimated, which puts it in the queue. Returns its number.
pub fn queue_up(lead: TestClient, analyst: TestClient, title: Str, hours: Effort) -> ignorable Int {
  number = ask(lead, title)
  estimate(analyst, number, hours)
  number
}

// Queues a request that's then next, and has the analyst take it. Returns its number.
pub fn start_job(
  lead: TestClient,
  analyst: TestClient,
  title: Str,
  hours: Effort,
) -> ignorable Int {
  number = queue_up(lead, analyst, title, hours)
  analyst.send(Server.jobs.take_next(number))
  number
}

pub fn reword(lead: TestClient, number: Int, wording: Wording) {
  saved = lead.send(Server.requests.one(number)).as_read.wording
  _ = lead.send(Server.lists.rewrite(number, Edit.of(saved, wording)))
}

pub fn comment_on(writer: TestClient, number: Int, text: Str) {
  writer.send(Server.history.comment(number, text))
}

pub fn finish_in(analyst: TestClient, number: Int, hours: Effort) {
  analyst.send(Server.timesheet.record(number, hours))
  analyst.send(Server.jobs.finish(progress(analyst, number)))
}

pub fn hold(person: TestClient, number: Int, question: Str = "Which year?") {
  person.send(Server.holds.start(number, question))
}

pub fn end_hold(person: TestClient, number: Int, answer: Str = "") {
  person.send(Server.holds.end(number, hold_id(person, number), answer))
}

// ## What someone saw, for a call that decides on it

pub fn as_shown(viewer: TestClient, number: Int) -> Seen<AsRead> {
  Seen.of(viewer.send(Server.requests.one(number)).as_read)
}

// The same without looking, for a request that has no details or estimate.
pub fn as_worded(number: Int, title: Str) -> Seen<AsRead> {
  Seen.of(AsRead { number, wording: Wording { title } })
}

pub fn progress(viewer: TestClient, number: Int) -> Seen<Progress> {
  Seen.of(jobs.progress_of(summary(viewer, number)))
}

pub fn hold_id(viewer: TestClient, number: Int) -> Text {
  viewer.send(Server.requests.one(number)).hold?.id else panic("the scene has put it on hold")
}

// ## Reading back

pub fn summary(viewer: TestClient, number: Int) -> Summary {
  viewer.send(Server.requests.one(number)).summary
}

// These two give Finance's list, from the top.
pub fn list_numbers(viewer: TestClient) -> List<Int> {
  viewer.send(Server.lists.of_department(finance)).waiting.map(it => it.number)
}

pub fn list_titles(viewer: TestClient) -> List<Text> {
  viewer.send(Server.lists.of_department(finance)).waiting.map(it => it.title else "hidden")
}

pub fn queue_numbers(viewer: TestClient) -> List<Int> {
  viewer.send(Server.board.get()).queue.map(it => it.number)
}

// The work that's ahead of each request in the queue, as in "16 h, 2 days".
pub fn waits(viewer: TestClient) -> List<Text> {
  viewer.send(Server.board.get()).queue.filter_map(it => it.place).map(place => {
    days = place.working_days else panic("the scene sets the team's pace")
    "{place.hours_ahead.text().without_trailing_zeros()} h, {days} days"
  })
}

pub fn hours_used(viewer: TestClient, department_id: Int) -> Hours {
  viewer.send(Server.lists.of_department(department_id)).standing.used
}
