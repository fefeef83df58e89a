import icons { Icon }
import extra/data_table
import widgets/menus
import ../../src/account { Me }
import ../../src/departments
import ../../src/rows { Hours }
import ../../src/standings { Standing }
import ../../src/summaries { Tag }
import ./labels { DepartmentTag, tint }
import ./words

// `on.edit` is given a department's id.
pub view SharesTable(standings: List<Standing>, me: Me, on.edit: Int) {
  live columns = [
    data_table.column("department.name", "Department"),
    data_table.column("share", "Share", cell_class: "share"),
    data_table.column("split", "Part of all hours", cell_class: "split-cell", has_data: false),
    data_table.column("finished", "Finished", cell_class: "finished"),
    data_table.column("in_progress", "In progress", cell_class: "in-progress"),
    data_table.column("per_share", "Per share", cell_class: "per-share"),
    data_table.column("queued", "In the queue", cell_class: "queued"),
    data_table.actions_column("Manage"),
  ]
  live table = data_table.table(
    standings,
    it => "{it.department.id}",
    @columns,
    default_sort: "department.name",
  )
  live all_shares = Hours(standings.sum(it => it.share))
  live all_hours = standings.sum(it => it.used)

  <data_table.Table table={@table} label="Departments" empty="There are no departments yet.">
    view cell(standing, field) {
      department = standing.department
      match field {
        "department.name" => <DepartmentLink department={department} me={me}/>
        "split" => <Split
          department={department}
          due={words.percent(Hours(standing.share), @all_shares)}
          had={words.percent(standing.used, @all_hours)}
        />
        "finished" => "{words.hours(standing.finished)}"
        "in_progress" => "{words.hours(standing.in_progress)}"
        "per_share" => <b>{words.hours(standing.per_share)}</b>
        "actions" => if me.role is :manager {
          <DepartmentMenu department={department} on.edit={on.edit(department.id)}/>
        }
        else => "{@table.cell_text(standing, field)}"
      }
    }
  </data_table.Table>
  if standings.size > 10 { <data_table.Footer table={@table}/> }
}

view DepartmentLink(department: Tag, me: Me) {
  if me.role is not :lead or me.department_id == department.id {
    <a href="/departments/{department.id}"><DepartmentTag department={department}/></a>
  } else {
    <DepartmentTag department={department}/>
  }
}

// The bar is the percentage of all hours that a department has had, and the mark is what it's due.
view Split(department: Tag, due: Int, had: Int) {
  <div class="split-gauge tint-{tint(department.id)}">
    <div class="bar">
      <span class="solid" style.width="{had}%"></span><i style.inset-inline-start="{due}%"></i>
    </div>
    <span>"{had}% used, {due}% due"</span>
  </div>
}

view DepartmentMenu(department: Tag, on.edit) {
  <menus.Menu class="ghost icon" aria-label="Manage {department.name}">
    view label() { <Icon name={icons.ellipsis}/> }
    <menus.MenuItem on.click={on.edit()}>"Change name or share"</menus.MenuItem>
    <menus.MenuItem on.click={Server.departments.set_retired(department.id, true)}>
      "Retire"
    </menus.MenuItem>
  </menus.Menu>
}
