// How much of its share each department has used. Everyone at the desk may see this.
import fields
import ./fair_queue { Desk }
import ./rows { Department, Hours }
import ./summaries { Tag }

// `used` is `finished`, which includes jobs that were called off, plus `in_progress`. `per_share`
// is rounded, so it's only for showing.
pub data Standing {
  department: Tag,
  share: Int,
  finished: Hours,
  in_progress: Hours,
  used: Hours,
  per_share: Hours,
  queued: Int,
  unestimated: Int,
}

pub Standing is fields.Fields

// The department that has used the least of its share comes first.
pub fn of_desk(desk: Desk) -> List<Standing> {
  var found = desk.departments.filter(it => not it.is_retired).map(it => of_department(desk, it))
  found.sort_with((a, b) => a.used * b.share < b.used * a.share)
  found
}

pub fn of_department(desk: Desk, department: Department) -> Standing {
  own = desk.requests.filter(it => it.department_id == department.id)
  used = desk.hours_used(department.id)
  in_progress =
    own.filter(it => it.stage is :started(_)).sum(it => fair_queue.counted_hours(it, desk.period))
  Standing {
    department: Tag { id: department.id, name: department.name },
    share: department.share,
    finished: used - in_progress,
    in_progress,
    used,
    per_share: used.div(department.share, :half_up),
    queued: own.count(it => it.is_listed() and it.estimate is not none),
    unestimated: own.count(it => it.is_listed() and it.estimate is none),
  }
}
