// The manager's two settings for the whole desk: when the count of hours began, and the team's
// pace.
import calls { Edit, Seen }
import server/backend { Tx, User }
import ./access
import ./rows { Period, WeeklyHours }
import ./state { State }

pub data Pace { weekly_hours: WeeklyHours? }
pub data Plan { period: Int, period_began_at: Moment?, pace: Pace }

export query get(user: User, db: State) -> Plan {
  _ = access.viewer(db, user)
  Plan {
    period: db.period.number,
    period_began_at: db.period.began_at,
    pace: Pace { weekly_hours: db.weekly_hours },
  }
}

export mutation set_pace(user: User, edit db: State, change: Edit<Pace>) -> Pace {
  _ = access.manager(db, user)
  pace = change.over(Pace { weekly_hours: db.weekly_hours })
  db.weekly_hours = pace.weekly_hours
  pace
}

// Jobs that were finished or called off stop counting, and their hours become final. Those in
// progress go on counting, and belong to the period that they're closed in.
export mutation start_period(user: User, edit db: State, edit tx: Tx, ending: Seen<Int>) {
  _ = access.manager(db, user)
  ending.check_unchanged(db.period.number, message: "A new period has already been started.")
  db.period = Period { number: db.period.number + 1, began_at: tx.now }
}
