// The first screen: the one queue that the departments' lists are woven into.
import extra/data_table
import ../../src/account { Me }
import ../../src/board { Board }
import ../../src/summaries { Summary }
import ./charts { Ribbon, UsageBars }
import ./hold_list { DeskHolds }
import ./labels { DepartmentTag, JobList, RetiredNotice, tint }
import ./layout { Shell }
import ./next_job { NextJob }
import ./titles { RequestTitle, name_of }
import ./words
import ./welcome { FirstSteps }

view QueueScreen() at "/" in Shell {
  live me = await Server.account.me()
  live board = await Server.board.get()

  <title>"The queue"</title>
  <header>
    <hgroup>
      <h1>"The queue"</h1>
      <p>
        "Each department ranks its own requests. Whichever has used the least of its share goes next."
      </p>
    </hgroup>
    if @me.department_id is some(id) {
      if @me.may_add {
        <a class="button primary" href="/departments/{id}">"Add or rank requests"</a>
      } else {
        <RetiredNotice/>
      }
    }
  </header>
  if @board.standings.is_empty() and @me.role is :manager {
    <FirstSteps/>
  } else {
    <Overview board={@board} me={@me}/>
  }
}

view Overview(board: Board, me: Me) {
  <div class="with-aside">
    <div class="stack">
      <NextJob board={board} may_take={me.role is not :lead}/>
      if not board.queue.is_empty() {
        <Ribbon queue={board.queue} own_id={me.department_id}/>
        <QueueTable queue={board.queue} own_id={me.department_id}/>
      }
      if me.role is not :lead { <DeskHolds/> }
    </div>
    <aside class="stack">
      <UsageBars standings={board.standings}/>
      <JobList jobs={board.in_progress}/>
    </aside>
  </div>
}

// The columns don't sort, since the order is the point.
view QueueTable(queue: List<Summary>, own_id: Int?) {
  live columns = [
    data_table.column("title", "Request", sortable: false, cell_class: "wrap"),
    data_table.column("department.name", "Department", sortable: false),
    data_table.column("estimate", "Estimate", sortable: false, cell_class: "estimate"),
    data_table.column("place.hours_ahead", "Work ahead", sortable: false, cell_class: "ahead"),
  ]
  live table = data_table.table(queue, request => "{request.number}", @columns)

  <div class="stack queue">
    <data_table.Table table={@table} label="The queue">
      view cell(request, field) {
        match field {
          "title" => <span
            class="named tint-{tint(request.department.id)}"
            class.own={request.department.id == own_id}
          >
            <span class="position">"{request.place?.position else 0}"</span>
            <RequestTitle name={name_of(request)}/>
          </span>
          "department.name" => <DepartmentTag department={request.department}/>
          "estimate" => "{words.hours(request.estimate)}"
          else => "{words.hours(request.place?.hours_ahead)}"
        }
      }
    </data_table.Table>
    if queue.size > 10 { <data_table.Footer table={@table}/> }
    <small class="muted">
      "This is the order if nothing changes. New requests, new estimates, holds and finished jobs can move it."
    </small>
  </div>
}
