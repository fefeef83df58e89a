// A department's list. Its lead puts it in order here, and the team can read it.
import icons { Icon }
import extra/sortable { Sortable }
import ../../share/ranking
import ../../src/history
import ../../src/lists
import ../../src/summaries { Summary }
import ./brief_forms { NewRequestDialog }
import ./labels { RequestTitle }
import ./layout { Shell }
import ./timeline { Latest }

view ListScreen(id: Int) at "/departments/{id}" in Shell {
  live list = await Server.lists.of_department(id)
  live latest = await Server.history.latest_in(id)
  var is_adding = false

  <title>"{@list.department.name}'s list"</title>
  <header>
    <h1>{@list.department.name}</h1>
    if @list.is_mine {
      <button class="primary" on.click={@is_adding = true}>
        <Icon name={icons.plus}/>"New request"
      </button>
    }
  </header>
  if @list.waiting.is_empty() { <p class="empty">"Nothing is waiting."</p> }
  if @list.is_mine {
    <OwnList waiting={@list.waiting}/>
  } else {
    <ol class="ranked">
      for request in @list.waiting { <li><WaitingRow request={request}/></li> }
    </ol>
  }
  <Latest happenings={@latest}/>
  if @is_adding { <NewRequestDialog on.close={@is_adding = false}/> }
}

view OwnList(waiting: List<Summary>) {
  // Moves that are still being saved are drawn too, so a row stays where it was dropped.
  live shown =
    with_moves(waiting, Server.lists.move.pending.map(it => (it.args.number, it.args.above)))

  <Sortable
    class="ranked"
    items={@shown}
    id={it => it.number}
    name={it => it.title else ""}
    label="Your requests, most important first"
    on.move={Server.lists.move(value.id, value.before)}
  >
    view row(request) {
      <WaitingRow request={request}/>
      <button
        class="ghost icon"
        aria-label="Move {request.title else ""} to the top"
        data-tip="Move to the top"
        disabled={@shown.first()?.number == request.number}
        on.click={Server.lists.move(request.number, @shown.first()?.number)}
      >
        <Icon name={icons.arrow_up_to_line}/>
      </button>
    }
  </Sortable>
}

fn with_moves(waiting: [Summary], moves: [(Int, Int?)]) -> List<Summary> {
  var order = waiting.map(it => it.number)
  for (number, above) in moves { order = ranking.moved(order, number, above) else continue }
  waiting.sorted_by(it => order.find(it.number) else 0)
}

view WaitingRow(request: Summary) {
  <RequestTitle request={request}/>
}
