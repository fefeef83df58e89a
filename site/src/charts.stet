// The two drawings that show how the queue comes about.
import ../../src/rows { Hours }
import ../../src/standings { Standing }
import ../../src/summaries { Summary }
import ./labels { DepartmentTag, tint }
import ./titles
import ./words

// Any more would be too thin to see.
const most_strands = 30

// The queue as one strip, in which each job is as wide as its estimate. If `own_id` is given, that
// department's jobs stand out.
pub view Ribbon(queue: [Summary], own_id: Int?) {
  live total: Hours = queue.sum(it => it.estimate else Hours(0))

  <figure class="ribbon">
    <div aria-hidden="true">
      for index, job in queue if index < most_strands {
        <span
          class="strand tint-{tint(job.department.id)}"
          class.faint={own_id is not none and job.department.id != own_id}
          style.flex-grow="{job.estimate?.units else 0}"
          data-tip="{words.ordinal(index + 1)}: {titles.in_tooltip(job)}, {words.hours(job.estimate)}"
        >
          <b>"{index + 1}"</b>
        </span>
      }
    </div>
    <figcaption>
      "{queue.size.with_noun("request", "requests")} in the queue, {words.hours(@total)} in all"
      if queue.size > most_strands { " (the first {most_strands} are drawn)" }
    </figcaption>
  </figure>
}

pub view UsageBars(standings: [Standing]) {
  live longest = standings.map(it => it.per_share).max() else Hours(0)

  <div class="card stack usage">
    <h2>"Hours per share"</h2>
    for standing in standings key standing.department.id {
      <div class="usage-row tint-{tint(standing.department.id)}">
        <DepartmentTag department={standing.department}/>
        if standing.queued == 0 { <small class="muted">"not waiting"</small> }
        <b class="number end">{words.hours(standing.per_share)}</b>
        <div
          class="bar"
          data-tip="{words.hours(standing.used)} used, with a share of {standing.share}"
        >
          <span
            class="solid"
            style.width="{words.percent(standing.finished, @longest * standing.share)}%"
          ></span>
          <span
            class="striped"
            style.width="{words.percent(standing.in_progress, @longest * standing.share)}%"
          ></span>
        </div>
      </div>
    }
    <p class="meta legend">
      <span><i class="solid"></i>"Finished"</span>
      <span><i class="striped"></i>"In progress, at its estimate"</span>
    </p>
  </div>
}
