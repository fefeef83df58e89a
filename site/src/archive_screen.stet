// Every request that this person may read, open or closed, to search and filter.
import locale
import extra/data_table { FilterOption, Query }
import ../../src/requests
import ../../src/summaries { Status }
import ./labels { DepartmentTag, RequestTitle, StatusBadge, status_label }
import ./layout { Shell }
import ./words

// The search is kept in the address, so that Back returns to the same rows.
view ArchiveScreen(
  edit search: Text = "",
  edit filter: Text = "",
  edit sort: Text = "",
  edit page: Int = 1,
  edit page_size: Int = 25,
) at "/requests" in Shell {
  live everything = await Server.requests.all()
  live statuses = Status.all.map(it => FilterOption { value: it.name, label: status_label(it) })
  live columns = [
    data_table.column("title", "Request", cell_class: "wrap", also_shows: ["number"]),
    data_table.column("department.name", "Department", filter: true),
    data_table.column("status", "Status", options: @statuses),
    data_table.column("analyst", "Analyst", filter: true),
    data_table.column("asked_at", "Asked"),
    data_table.column("estimate", "Estimate", cell_class: "estimate"),
    data_table.column("spent", "Recorded", cell_class: "spent"),
  ]
  live query = Query {
    search: @search,
    filter: @filter,
    sort: @sort,
    page: @page,
    page_size: @page_size,
  }

  live table = data_table.table(
    @everything,
    request => "{request.number}",
    @columns,
    @query,
    default_sort: "-asked_at",
    on.query: (@search, @filter, @sort, @page, @page_size) = value.parts(),
  )

  <title>"All requests"</title>
  <h1>"All requests"</h1>
  <data_table.DataTable table={@table} label="Requests" empty="There are no requests yet.">
    view cell(request, field) {
      match field {
        "title" => <span>
          <RequestTitle request={request}/><small class="muted">" #{request.number}"</small>
        </span>
        "department.name" => <DepartmentTag department={request.department}/>
        "status" => <StatusBadge status={request.status}/>
        "asked_at" => "{locale.moment_date(request.asked_at)}"
        "estimate" => "{words.hours(request.estimate)}"
        "spent" => if request.spent > 0 { {words.hours(request.spent)} } else { "–" }
        else => "{@table.cell_text(request, field)}"
      }
    }
  </data_table.DataTable>
}
