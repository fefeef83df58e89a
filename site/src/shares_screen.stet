// Each department's share. Everyone can read this screen, and a manager changes the shares on it.
import icons { Icon }
import extra/data_table
import ../../src/account
import ../../src/departments
import ./department_forms { DepartmentEditor, NewDepartmentDialog }
import ./layout { Shell }

view SharesScreen() at "/shares" in Shell {
  live me = await Server.account.me()
  live listed = await Server.departments.list()
  live columns = [
    data_table.column("terms.name", "Department"),
    data_table.column("terms.share", "Share", cell_class: "share"),
    data_table.actions_column("Edit"),
  ]
  live table = data_table.table(@listed, it => "{it.id}", @columns)
  var is_adding = false
  var editing: Int? = none

  <title>"Shares"</title>
  <header>
    <h1>"Shares"</h1>
    if @me.role is :manager {
      <button class="primary" on.click={@is_adding = true}>
        <Icon name={icons.plus}/>"Add department"
      </button>
    }
  </header>
  <data_table.Table table={@table} label="Departments" empty="There are no departments yet.">
    view cell(department, field) {
      if field != "actions" {
        {@table.cell_text(department, field)}
      } else if @me.role is :manager {
        <button
          class="ghost icon"
          aria-label="Edit {department.terms.name}"
          on.click={@editing = department.id}
        >
          <Icon name={icons.pencil}/>
        </button>
      }
    }
  </data_table.Table>
  if @is_adding { <NewDepartmentDialog on.close={@is_adding = false}/> }
  if @listed.first_where(it => it.id == @editing) is some(chosen) {
    <DepartmentEditor id={chosen.id} terms={chosen.terms} on.close={@editing = none}/>
  }
}
