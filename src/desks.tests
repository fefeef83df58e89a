// Desks with work on them, for scenes to start from.
import calls { Edit }
import server/scenarios { anonymous, checkpoint }
import ./cast { Cast, cast, mailed_code }
import ./jobs
import ./main { play_on }
import ./planning { Pace }
import ./reset
import ./steps { ask, queue_up, start_job }
import ./timesheet

// Finance has a share of 2 and 6 hours in progress, so it's at 3 hours per share, and Sales is
// at 0. Pipeline takes Sales to 4, and Audit takes Finance to 4. Cash is older than Churn, so it
// wins the tie.
pub fn busy_desk() -> Cast {
  people = cast()
  Cast { ana, fay, sam, .. } = people
  start_job(fay, ana, "Budget", 6)
  ask(fay, "Tax")
  queue_up(fay, ana, "Audit", 2)
  queue_up(fay, ana, "Cash", 10)
  queue_up(sam, ana, "Pipeline", 4)
  queue_up(sam, ana, "Churn", 1.5)
  people
}

// Both shares are 1, and the team's pace is 40 hours a week.
pub fn even_desk() -> Cast {
  people = cast(finance_share: 1)
  pace = Edit.of(Pace { weekly_hours: none }, Pace { weekly_hours: 40 })
  _ = people.manager.send(Server.planning.set_pace(pace))
  people
}

// Ana is 2 hours into Finance's 1, of 40. Sales's 2 and 4 and Finance's 3 are waiting, 8 hours
// each.
pub fn long_job() -> Cast {
  people = even_desk()
  Cast { ana, fay, sam, .. } = people
  queue_up(fay, ana, "Ledger", 40)
  for lead in [sam, fay, sam] { queue_up(lead, ana, "A report", 8) }
  ana.send(Server.jobs.take_next(1))
  ana.send(Server.timesheet.record(1, 2))
  people
}

// ## Desks that earlier releases saved
// Both are from before holds.

// The release at commit 7af6503 saved this, with rows that no call can make now.
// - Ana's job 1, "Ten budgets", has the edited mark, 40 hours and an estimate of 0.01.
// - Request 2 is waiting, and its title is just U+200E.
// - Fay leads Finance, and has named herself "Manager".
const desk_with_odd_rows = embed "../test/desk_with_odd_rows/"

// The release at commit 193aad6 saved this. Both shares are 1, and the pace is 40 hours a week.
// - Ana finished Finance's 1 in 5 hours, and has started Sales's 2 (16 hours) but recorded none.
// - Finance's list is 5 (12 hours), 3 (8 hours) and 6 (no estimate). Sales's is 4 (4 hours).
const desk_with_queue = embed "../test/desk_with_queue/"

pub fn play_on_desk_with_odd_rows(scene: fn()) { play_on_saved(desk_with_odd_rows, scene) }

pub fn play_on_desk_with_queue(scene: fn()) { play_on_saved(desk_with_queue, scene) }

fn play_on_saved(saved_files: [(Str, [u8])], scene: fn()) {
  paths = saved_files.map(((name, _)) => "data/{name}")
  play_on(List.filled_by(paths.size, i => (paths[i][..], saved_files[i].1)), () => {
    // A scene can't check a real password hash, so each of them chooses their password again.
    for name in ["manager", "ana", "fay"] {
      since = checkpoint()
      anonymous().send(Server.reset.send_link("{name}@example.com"))
      anonymous().send(Server.reset.set_password(mailed_code(name, since), "a-password"))
    }

    scene()
  })
}
