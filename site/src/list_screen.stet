// A department's list, with where each request falls in the queue. Its lead puts it in order here,
// and the team can read it.
import icons { Icon }
import ../../src/account
import ../../src/board
import ../../src/history
import ../../src/holds
import ../../src/lists { DepartmentList }
import ./brief_forms { NewRequestDialog }
import ./charts { Ribbon }
import ./hold_list { PagedHolds }
import ./labels { JobList, RetiredNotice, tint }
import ./layout { Shell }
import ./ranked_list { OwnList, ReadOnlyList }
import ./timeline { Latest }
import ./words

view ListScreen(id: Int, edit page: Int = 1) at "/departments/{id}" in Shell {
  live me = await Server.account.me()
  live list = await Server.lists.of_department(id)
  live held = await Server.holds.in_department(id, @page)
  live board = await Server.board.get()
  live latest = await Server.history.latest_in(id)
  live name = @list.standing.department.name
  var is_adding = false

  <title>{@name}</title>
  <header>
    <hgroup>
      <h1>{@name}</h1>
      <p>
        if @list.is_mine {
          "Drag your requests into order. When it's your turn, the top one with an estimate goes next."
        } else {
          "Only this department's lead can change this order."
        }
      </p>
    </hgroup>
    if @list.is_mine and @me.may_add {
      <button class="primary" on.click={@is_adding = true}>
        <Icon name={icons.plus}/>"New request"
      </button>
    } else if @list.is_mine {
      <RetiredNotice/>
    }
  </header>
  <Outlook list={@list}/>
  <div class="with-aside">
    <div class="stack tint-{tint(id)}">
      <PagedHolds holds={@held} on.turn={@page = value}/>
      if not @board.queue.is_empty() { <Ribbon queue={@board.queue} own_id={id}/> }
      if @list.waiting.is_empty() {
        <p class="empty">"Nothing is waiting."</p>
      } else if @list.is_mine {
        <OwnList waiting={@list.waiting}/>
      } else {
        <ReadOnlyList waiting={@list.waiting}/>
      }
    </div>
    <aside class="stack">
      <JobList jobs={@list.in_progress}/>
      <Latest happenings={@latest}/>
    </aside>
  </div>
  if @is_adding { <NewRequestDialog on.close={@is_adding = false}/> }
}

view Outlook(list: DepartmentList) {
  live standing = list.standing

  <dl class="stats">
    <div>
      <dt>"Next turn"</dt>
      if list.waiting.filter_map(it => it.place).first() is some(place) {
        <dd>{words.ordinal(place.position)}</dd>
        <dd>"of {list.queue_size} in the queue"</dd>
      } else {
        <dd>"None"</dd>
        <dd>"Nothing is in the queue"</dd>
      }
    </div>
    <div class="wide-only">
      <dt>"Hours used"</dt>
      <dd>{words.hours(@standing.used)}</dd>
      <dd>"{words.hours(@standing.in_progress)} of it in progress"</dd>
    </div>
    <div>
      <dt>"Hours per share"</dt>
      <dd>{words.hours(@standing.per_share)}</dd>
      <dd>"with a share of {@standing.share}"</dd>
    </div>
  </dl>
}
