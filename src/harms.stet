// Wrongs to the desk's users, worded from their side and not from the rules'. None of this runs:
// state.stet has it proved that no call does any of them.
import server/private_rows
import ./rows { Deed, Request }
import ./state { State }
import ./visibility

// A department never gets work for nothing. If a call leaves an open request started, finished,
// called off or with hours on it, then it counts for something in this period.
pub spec fn no_work_goes_uncounted(before: State, after: State) -> Bool {
  every number: Int {
    if before.requests.row(number) is some(was)
        and after.requests.row(number) is some(now)
        and was.stage is :waiting | :started(_)
        and is_paid_for(was, before.period.number) {
      is_paid_for(now, after.period.number)
    }
  }
}

spec fn is_paid_for(request: Request, period: Int) -> Bool {
  match request.stage {
    :started(_) => request.estimate is not none
    :finished(_, closed_in) | :called_off(_, closed_in) => closed_in == period and request.spent > 0
    else => request.spent == 0
  }
}

// Nor does it get more work on a closed request. Hours only change where this period's count has
// them, or where a period's count will once the job is finished.
pub spec fn no_hours_miss_the_count(before: State, after: State) -> Bool {
  every number: Int {
    if before.requests.row(number) is some(was) and after.requests.row(number) is some(now) {
      now.spent == was.spent
        or now.stage is :started(_)
        or (now.stage is :finished(_, period) and period == after.period.number)
        or (now.stage is :called_off(_, period) and period == after.period.number)
    }
  }
}

// A retired department is left off the Shares screen, so it mustn't have work that's still open.
pub spec fn no_work_is_retired(db: State) -> Bool {
  every number: Int {
    if db.requests.row(number) is some(saved) and saved.stage is :waiting | :started(_) {
      db.departments.row(saved.department_id)?.is_retired == false
    }
  }
}

// A lead can't get new work at an old price unnoticed. An estimate that's older than the request's
// words is marked, and only estimating it again takes the mark off.
pub spec fn no_old_estimate_looks_fresh(before: State, after: State) -> Bool {
  every number: Int {
    if before.requests.row(number) is some(was) and after.requests.row(number) is some(now) {
      is_reworded = not identical(after.briefs.row(number), before.briefs.row(number))
      is_old = was.is_estimate_stale or is_reworded
      if is_old and was.estimate is not none {
        now.is_estimate_stale or tells(before, after, number, :estimate)
      }
    }
  }
}

// Nobody is given a request that they can't see in a list. An earlier release could save such a
// title, so this is about those that change.
pub spec fn no_title_turns_invisible(before: State, after: State) -> Bool {
  every number: Int {
    if title_of(after, number) is some(title) {
      title_of(before, number) == title or visibility.is_visible(title)
    }
  }
}

spec fn title_of(db: State, number: Int) -> Text? {
  stored = try db.briefs.row(number)
  stored.read(private_rows.read_as(stored.owner))?.title
}

// A decision that arrives late can tell that the request has moved on, even if it has come back to
// the same stage and analyst, since each such change leaves its time.
pub spec fn no_stage_goes_undated(before: State, after: State, at: Moment) -> Bool {
  every number: Int {
    if before.requests.row(number) is some(was) and after.requests.row(number) is some(now) {
      now.stage_since == at or (now.stage == was.stage and now.stage_since == was.stage_since)
    }
  }
}

// Nothing is done to a request behind its lead's back. Each of these changes adds its own line to
// the request's history.
pub spec fn nothing_goes_untold(before: State, after: State) -> Bool {
  every number: Int {
    if before.requests.row(number) is some(was) and after.requests.row(number) is some(now) {
      is_closed = was.stage is :waiting | :started(_) and now.stage is not :waiting | :started(_)
      was_closed = was.stage is :finished(_, _) | :called_off(_, _)
      are_hours_corrected = now.spent < was.spent or (was_closed and now.spent != was.spent)
      is_reworded = not identical(after.briefs.row(number), before.briefs.row(number))
      (now.stage == was.stage or tells(before, after, number, :stage))
        and (now.estimate == was.estimate or tells(before, after, number, :estimate))
        and (not are_hours_corrected or tells(before, after, number, :hours))
        and (not is_reworded or tells(before, after, number, :words))
        and (now.hold_id == was.hold_id or is_closed or tells(before, after, number, :hold))
    }
  }
}

type Topic = stage | estimate | hours | words | hold | other

spec fn tells(before: State, after: State, number: Int, topic: Topic) -> Bool {
  any id: Text {
    before.history.row((id, number)) is none
      and after.history.row((id, number)) is some(stored)
      and stored.read(private_rows.read_as(stored.owner)) is some(event)
      and topic_of(event.deed) == topic
  }
}

spec fn topic_of(deed: Deed) -> Topic {
  match deed {
    :started | :finished(_) | :handed_over(_) | :put_back | :withdrew | :declined => :stage
    :called_off(_) => :stage
    :estimated(_) => :estimate
    :corrected(_) => :hours
    :edited => :words
    :held | :ended_hold => :hold
    :asked | :commented => :other
  }
}
