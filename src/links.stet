// What a mention of a request's number links to. Links are looked up as a text is read, and never
// saved, so they follow each title and each new request.
import server/backend { User }
import ./access { Viewer }
import ./state { State }
import ./visibility
import ./wordings

// `title` is none if an earlier release saved one that has nothing visible.
pub data Link { number: Int, title: Text? }

// Leaves out a number that no request has, and likewise one whose request the viewer may not read.
export query to_requests(user: User, db: State, numbers: Set<Int>) -> List<Link> {
  // A link has the present title of the request with its number, and never another's.
  claim succeeds and every link in result {
    wordings.saved_wording(db, link.number) is some(saved)
      and link.title == if visibility.is_visible(saved.title) { saved.title } else { none }
  }

  viewer = access.viewer(db, user)
  numbers.map(it => link_to(db, viewer, it)).filter_map(it => it)
}

fn link_to(db: State, viewer: Viewer, number: Int) -> Link? {
  Link { number, title: visibility.shown(try access.brief(db, viewer, number)?.title) }
}
