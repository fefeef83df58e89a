// The queue as everyone sees it. A lead gets the same rows as the team, less other departments'
// words.
import server/backend { User }
import ./access
import ./places
import ./standings { Standing }
import ./state { State }
import ./summaries { Summary, summarize }

pub data Board { queue: List<Summary>, in_progress: List<Summary>, standings: List<Standing> }

export query get(user: User, db: State) -> Board {
  viewer = access.viewer(db, user)
  desk = access.desk(db, viewer)
  queued = places.of_desk(desk, db.weekly_hours)
  Board {
    queue: desk.requests
      .filter(it => queued.has(it.number))
      .map(it => summarize(db, viewer, it, place: queued.get(it.number)))
      .sorted_by(it => it.place?.position else 0),
    in_progress: desk.requests
      .filter(it => it.stage is :started(_))
      .sorted_by(it => it.stage_since)
      .map(it => summarize(db, viewer, it)),
    standings: standings.of_desk(desk),
  }
}
