// Each department's share, beside what it has used. Everyone can read this screen, and a manager
// changes the shares on it.
import icons { Icon }
import ../../src/account
import ../../src/board
import ../../src/departments { Listed }
import ../../src/planning
import ./department_forms { DepartmentEditor, NewDepartmentDialog }
import ./layout { Shell }
import ./planning_cards { PaceCard, PeriodCard }
import ./shares_table { SharesTable }

view SharesScreen() at "/shares" in Shell {
  live me = await Server.account.me()
  live board = await Server.board.get()
  live listed = await Server.departments.list()
  live plan = await Server.planning.get()
  live is_manager = @me.role is :manager
  var is_adding = false
  var editing: Int? = none

  <title>"Shares"</title>
  <header>
    <hgroup>
      <h1>"Shares"</h1>
      <p>"How the team's hours are meant to be split, and how they have been."</p>
    </hgroup>
    if @is_manager {
      <button class="primary" on.click={@is_adding = true}>
        <Icon name={icons.plus}/>"Add department"
      </button>
    }
  </header>
  <SharesTable standings={@board.standings} me={@me} on.edit={@editing = value}/>
  if @is_manager { <Retired retired={@listed.filter(it => it.is_retired)}/> }
  <div class="columns planning">
    <PeriodCard plan={@plan} may_restart={@is_manager}/>
    if @is_manager { <PaceCard pace={@plan.pace}/> }
  </div>
  if @is_adding { <NewDepartmentDialog on.close={@is_adding = false}/> }
  if @listed.first_where(it => it.id == @editing) is some(chosen) {
    <DepartmentEditor id={chosen.id} terms={chosen.terms} on.close={@editing = none}/>
  }
}

view Retired(retired: [Listed]) {
  if retired.is_empty() { return }
  <div class="row">
    <span class="muted">"Retired departments"</span>
    for department in retired {
      <button class="small" on.click={await Server.departments.set_retired(department.id, false)}>
        "Bring back {department.terms.name}"
      </button>
    }
  </div>
}
