// The Requests screen, to search and filter every request that this person may read, open or
// closed.
import fields
import locale
import extra/data_table { FilterOption, Query }
import ../../src/requests
import ../../src/rows { Effort, Hours }
import ../../src/summaries { Status, Summary, Tag }
import ./labels { DepartmentTag, StatusBadge, status_label }
import ./layout { Shell }
import ./titles { RequestTitle, name_of }
import ./words

// The table searches these fields, so any words that a cell adds have to be among them. The
// columns' fields are named in the address.
data Row {
  request: Summary,
  title: Text,
  number_text: Text,
  department: Tag,
  status: Status,
  analyst: Text?,
  asked_at: Moment,
  estimate: Effort?,
  estimate_text: Text,
  spent: Hours,
  spent_text: Text,
}

Row is fields.Fields

fn row_for(request: Summary) -> Row {
  Row {
    request,
    title: name_of(request).text,
    number_text: "#{request.number}",
    department: request.department,
    status: request.status,
    analyst: request.analyst,
    asked_at: request.asked_at,
    estimate: request.estimate,
    estimate_text: words.hours(request.estimate),
    spent: request.spent,
    spent_text: words.hours(if request.spent > 0 { request.spent } else { none }),
  }
}

// The search is kept in the address, so that Back returns to the same rows.
view AllRequestsScreen(
  edit search: Text = "",
  edit filter: Text = "",
  edit sort: Text = "",
  edit page: Int = 1,
  edit page_size: Int = 25,
) at "/requests" in Shell {
  live everything = await Server.requests.all()
  live table_rows = @everything.map(row_for)
  live statuses = Status.all.map(it => FilterOption { value: it.name, label: status_label(it) })
  live columns = [
    data_table.column("title", "Request", cell_class: "wrap", also_shows: ["number_text"]),
    data_table.column("department.name", "Department", filter: true),
    data_table.column("status", "Status", options: @statuses),
    data_table.column("analyst", "Analyst", filter: true),
    data_table.column("asked_at", "Asked"),
    data_table.column("estimate", "Estimate", cell_class: "estimate", also_shows: [
      "estimate_text",
    ]),
    data_table.column("spent", "Recorded", cell_class: "spent", also_shows: ["spent_text"]),
  ]
  live query = Query {
    search: @search,
    filter: @filter,
    sort: @sort,
    page: @page,
    page_size: @page_size,
  }

  live table = data_table.table(
    @table_rows,
    row => "{row.request.number}",
    @columns,
    @query,
    default_sort: "-asked_at",
    on.query: (@search, @filter, @sort, @page, @page_size) = value.parts(),
  )

  <title>"All requests"</title>
  <h1>"All requests"</h1>
  <data_table.DataTable table={@table} label="Requests" empty="There are no requests yet.">
    view cell(row, field) {
      match field {
        "title" => <span>
          <RequestTitle name={name_of(row.request)}/>
          <small class="muted">" {row.number_text}"</small>
        </span>
        "department.name" => <DepartmentTag department={row.department}/>
        "status" => <StatusBadge status={row.status}/>
        "asked_at" => "{locale.moment_date(row.asked_at)}"
        "estimate" => "{row.estimate_text}"
        "spent" => "{row.spent_text}"
        else => "{@table.cell_text(row, field)}"
      }
    }
  </data_table.DataTable>
}
