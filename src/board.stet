// The queue as everyone sees it. A lead gets the same rows as the team, less other departments'
// words.
import server/backend { User }
import ./access
import ./places
import ./standings { Standing }
import ./state { State }
import ./summaries { Summary, summarize }

pub data Board { queue: List<Summary>, in_progress: List<Summary>, standings: List<Standing> }

export query get(user: User, db: State) -> Board {
  claim if succeeds {
    every it in result.queue { it.place is not none and it.has_right_place(db) }
  }

  // It has the whole queue, in order.
  claim if succeeds {
    every job in db.desk().queue() {
      if db.desk().requests.has(job) {
        any it in result.queue { it.number == job.number }
      }
    }
  }

  claim if succeeds { result.queue.is_sorted_by(it => it.place?.position else 0) }

  viewer = access.viewer(db, user)
  desk = access.desk(db, viewer)
  queued = places.of_desk(desk, db.weekly_hours)
  jobs = desk.requests.filter(it => queued.has(it.number))
  listed = jobs.map(it => summarize(db, viewer, it, place: queued.get(it.number)))
  prove every job in desk.queue() { not desk.requests.has(job) or jobs.has(job) }
  prove every i, job in jobs { listed[i].number == job.number }

  Board {
    queue: listed.sorted_by(it => it.place?.position else 0),
    in_progress: desk.requests
      .filter(it => it.stage is :started(_))
      .sorted_by(it => it.stage_since)
      .map(it => summarize(db, viewer, it)),
    standings: standings.of_desk(desk),
  }
}
