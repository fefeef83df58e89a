// A department's list. Its lead puts it in order here, and the team can read it.
import icons { Icon }
import ../../src/lists
import ./brief_forms { NewRequestDialog }
import ./layout { Shell }

view ListScreen(id: Int) at "/departments/{id}" in Shell {
  live list = await Server.lists.of_department(id)
  var is_adding = false

  <title>"{@list.department.name}'s list"</title>
  <header>
    <h1>{@list.department.name}</h1>
    if @list.is_mine {
      <button class="primary" on.click={@is_adding = true}>
        <Icon name={icons.plus}/>"New request"
      </button>
    }
  </header>
  if @list.waiting.is_empty() { <p class="empty">"Nothing is waiting."</p> }
  <ol class="list ranked">
    for request in @list.waiting {
      <li><span class="title">{request.title else ""}</span></li>
    }
  </ol>
  if @is_adding { <NewRequestDialog on.close={@is_adding = false}/> }
}
