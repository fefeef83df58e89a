// A department's unstarted requests, in its lead's order.
import icons { Icon }
import extra/sortable
import ../../share/ranking
import ../../src/lists
import ../../src/summaries { Summary }
import ./labels { StatusBadge }
import ./list_watch { watch_list }
import ./titles { RequestTitle, name_of }
import ./words

pub view OwnList(waiting: List<Summary>) {
  // Moves that are still being saved are drawn too, so a row stays where it was dropped.
  live moves = Server.lists.move.pending.map(it => (it.args.number, it.args.above))
  live shown = with_moves(waiting, @moves)
  live order = @shown.map(it => it.number)
  live board = sortable.board(
    [@shown],
    it => it.number,
    it => name_of(it).text,
    on.move: if @watch.accept_drop() { move(value.id, value.before, value.to.index) },
  )
  live watch = watch_list(@order, is_pressed: @board.is_pressed, lifted: @board.planned?.id)
  live ranks = ranks_after(@order, @board.planned)

  fn move(number: Int, above: Int?, index: Size) {
    others = @order.filter(it => it != number)
    Server.lists.move(number, above, Set.of(others[..index]))
  }

  <sortable.Column
    class="ranked"
    board={@board}
    index={0}
    label="Your requests, most important first"
  >
    view row(request) {
      <WaitingRow request={request} rank={@ranks[request.number]}/>
      <button
        class="ghost icon"
        aria-label="Move {name_of(request).text} to the top"
        data-tip="Move to the top"
        disabled={@shown.first()?.number == request.number}
        on.click={move(request.number, @order.first(), 0)}
      >
        <Icon name={icons.arrow_up_to_line}/>
      </button>
    }
  </sortable.Column>
}

fn with_moves(waiting: [Summary], moves: [(Int, Int?)]) -> List<Summary> {
  var order = waiting.map(it => it.number)
  for (number, above) in moves { order = ranking.moved(order, number, above) else continue }
  waiting.sorted_by(it => order.find(it.number) else 0)
}

// Each request's rank, as it would be if the row that's lifted were dropped now.
fn ranks_after(take order: List<Int>, planned: sortable.Move<Int>?) -> Map<Int, Int> {
  if planned is some(move) { move.apply(edit order, it => it) }
  var ranks = Map<Int, Int>()
  for index, number in order { ranks[number] = index + 1 }
  ranks
}

pub view ReadOnlyList(waiting: [Summary]) {
  <ol class="ranked">
    for index, request in waiting {
      <li><WaitingRow request={request} rank={index + 1}/></li>
    }
  </ol>
}

view WaitingRow(request: Summary, rank: Int) {
  <div class="waiting-row" id="waiting-{request.number}">
    <span class="rank">"{rank}"</span>
    <div class="grow">
      <RequestTitle name={name_of(request)}/>
      <p class="meta">
        <span>"#{request.number}"</span>
        if request.place is some(place) {
          <span>"Estimated at {words.hours(request.estimate)}"</span>
          <span class="wait">{words.wait(place)}</span>
        }
      </p>
    </div>
    match request.place?.position {
      none => <StatusBadge status={request.status}/>
      some(1) => <span class="badge success">"Up next"</span>
      some(position) => <span class="badge place">"{words.ordinal(position)} in the queue"</span>
    }
  </div>
}
