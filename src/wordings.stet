// A request's title and details: how they're read, checked and saved.
import calls { Seen }
import json
import server/private_rows { Private }
import ./access { Action, Viewer }
import ./rows { Brief, Details, Effort, Request, Title }
import ./state { State }
import ./visibility { is_visible }

// What calls send and receive. It's kept apart from Brief, which is what's saved, so that a field
// that's added there isn't sent to every reader, or set by any caller.
pub data Wording { title: Title, details: Details = "" }

// What a request said when someone made a decision about it.
pub data AsRead { number: Int, wording: Wording, estimate: Effort? = none }

// `request` has to be one that access.stet gave this viewer.
pub fn as_read(db: State, viewer: Viewer, request: Request) -> AsRead {
  Brief { title, details } =
    access.brief(db, viewer, request.number) else panic("the viewer may read this request")
  AsRead { number: request.number, wording: Wording { title, details }, estimate: request.estimate }
}

// Returns the request if the viewer may do this to it, and it's still as they read it.
pub fn unchanged_request(db: State, viewer: Viewer, seen: Seen<AsRead>, action: Action) -> Request {
  request = access.request(db, viewer, seen.value.number, action)
  seen.check_unchanged(as_read(db, viewer, request))
  request
}

// This isn't part of the type Title, since an earlier release saved titles that would fail it.
pub fn check_title(title: Str) {
  if not is_visible(title) { fail calls.invalid(title_refusal, field: "title") }
}

// A title with nothing visible is refused in the words that Title has for a blank one. A `where`
// can't take its message from a constant, so this gets the message from the type, at build time.
const title_refusal: Text = refusal_of_blank_title()

fn refusal_of_blank_title() -> Text {
  _ = json.decode<Title>(`""`) catch refusal { return "{refusal.reason}" }
  panic("a title can't be blank")
}

pub fn save(edit db: State, request: Request, wording: Wording) {
  brief = Brief { title: wording.title, details: wording.details }
  db.briefs.put(request.number, Private(rows.owner(request.department_id), brief))
}

pub spec fn saved_wording(db: State, number: Int) -> Wording? {
  stored = try db.briefs.row(number)
  brief = try stored.read(private_rows.read_as(stored.owner))
  Wording { title: brief.title, details: brief.details }
}
