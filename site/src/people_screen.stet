// The manager's list of accounts. For anyone else the query is refused, and they get the error
// page.
import avatar { Avatar }
import fields
import icons { Icon }
import extra/data_table
import widgets/menus
import widgets/toasts
import ../../src/departments
import ../../src/people { Person }
import ./layout { Shell }
import ./people_forms { InviteDialog, NameEditor, PostEditor, role_title }

// The table searches these fields, so any words that a cell adds have to be among them.
data Row { person: Person, post_text: Text }

Row is fields.Fields

fn row_for(person: Person) -> Row {
  role = person.post.role
  Row {
    person,
    post_text: if role is :lead { "Lead of {person.department}" } else { role_title(role) },
  }
}

view PeopleScreen() at "/people" in Shell {
  live everyone = await Server.people.list()
  live choices = await Server.departments.list()
  live columns = [
    data_table.column("person.name", "Name"),
    data_table.column("person.email", "Email"),
    data_table.column("person.post.role", "Role", cell_class: "post", also_shows: ["post_text"]),
    data_table.column("person.presence", "Account", cell_class: "presence"),
    data_table.actions_column("Manage"),
  ]
  live rows = @everyone.map(row_for)
  live table = data_table.table(@rows, row => row.person.id, @columns, default_sort: "person.name")
  var is_inviting = false
  var editing: Text? = none
  var renaming: Text? = none

  <title>"People"</title>
  <header>
    <hgroup>
      <h1>"People"</h1>
      <p>"Leads rank their department's requests, and analysts do the work."</p>
    </hgroup>
    <button class="primary" on.click={@is_inviting = true}>
      <Icon name={icons.user_plus}/>"Invite someone"
    </button>
  </header>
  <data_table.DataTable table={@table} label="People">
    view cell(row, field) {
      <PersonCell
        row={row}
        field={field}
        on.edit={@editing = row.person.id}
        on.rename={@renaming = row.person.id}
      />
    }
  </data_table.DataTable>
  if @is_inviting {
    <InviteDialog choices={@choices} on.close={@is_inviting = false}/>
  }
  if @everyone.first_where(it => it.id == @editing) is some(person) {
    <PostEditor person={person} choices={@choices} on.close={@editing = none}/>
  }
  if @everyone.first_where(it => it.id == @renaming) is some(person) {
    <NameEditor person={person} on.close={@renaming = none}/>
  }
}

view PersonCell(row: Row, field: Str, on.edit, on.rename) {
  person = row.person

  match field {
    "person.name" => <span class="named"><Avatar name={person.name}/>{person.name}</span>
    "person.email" => "{person.email}"
    "person.post.role" => "{row.post_text}"
    "person.presence" => match person.presence {
      :active => <span class="status success">"Active"</span>
      :invited => <span class="status warning">"Invited"</span>
      :disabled => <span class="status">"Disabled"</span>
    }
    else => if person.may_change {
      <PersonMenu person={person} on.edit={on.edit()} on.rename={on.rename()}/>
    }
  }
}

view PersonMenu(person: Person, on.edit, on.rename) {
  live is_disabled = person.presence is :disabled

  <menus.Menu class="ghost icon" aria-label="Manage {person.email}">
    view label() { <Icon name={icons.ellipsis}/> }
    <menus.MenuItem on.click={on.rename()}>"Change name"</menus.MenuItem>
    <menus.MenuItem on.click={on.edit()}>"Change role"</menus.MenuItem>
    <menus.MenuItem on.click={Server.people.set_disabled(person.id, not @is_disabled)}>
      if @is_disabled { "Enable" } else { "Disable" }
    </menus.MenuItem>
    if person.presence is :invited {
      <menus.MenuItem on.click={send_new_link(person.id)}>"Send a new link"</menus.MenuItem>
      <menus.MenuItem on.click={Server.people.withdraw(person.id)}>
        "Withdraw invitation"
      </menus.MenuItem>
    }
  </menus.Menu>
}

action send_new_link(id: Text) {
  queue if running

  await Server.people.send_new_link(id)
  toasts.show("A new link is on its way.", kind: :success)
}
