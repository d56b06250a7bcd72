// The state of the table of requests: its rows, what's searched for, and which page is showing.
import extra/data_table { Query }
import ./entries { Status }
import ./filter { Filter }
import ./session

pub helper listing() {
  pub var query = Query { page_size: 10 }

  // The filter under which `turn_to` last chose the page.
  var paged_filter = copy session.filter
  live in_filter = entries.of(session.sheet, session.plan, session.filter, session.is_loaded)

  pub live table = data_table.table(
    @in_filter,
    entry => entry.request,
    columns(session.is_loaded),
    @query,
    // A file's ids needn't sort into the order of arrival, which the rows are in already.
    default_sort: if session.is_loaded { "" } else { "request" },
    on.query: @query = value,
  )

  // Where a request is among all the rows that the table has found, on any of its pages.
  pub fn place_of(request: Size) -> Size? {
    @table.matching_rows().find_where(entry => entry.position == request)
  }

  // Apart from the table's own controls, only this sets the page.
  fn turn_to(page: Int) { (@query.page, @paged_filter) = (page, session.filter) }

  // Another filter has other rows, so it starts from their first page, unless it has one already.
  task follow_filter {
    restart on session.filter

    if session.filter != @paged_filter { turn_to(1) }
  }

  // Call this after a mark has changed. If the last page has gone, the table mustn't jump back to
  // it when there are more rows again.
  pub fn keep_page() { turn_to(@table.page_number) }

  // Clears all that could hide this request's row, apart from the search, and turns to it.
  pub fn turn_to_row(request: Size) {
    session.choose(Filter { garment: session.plan.requests[request].kind.garment })
    @query.filter = ""
    if place_of(request) is some(place) { turn_to(place / @query.page_size + 1) }
  }
}

fn columns(is_loaded: Bool) -> List<data_table.Column> {
  statuses =
    Status.all.map(status => data_table.FilterOption { value: status.name, label: status.label })
  var shown: List<data_table.Column> = [
    data_table.column("request", "Request"),
    data_table.column("size", "Size"),
    data_table.column("warmth", "Warmth"),
    data_table.column("district", "District"),
    data_table.column("priority", "Priority", filter: true),
    data_table.column("status", "Status", filter: true, options: statuses),
    data_table.column("garment", "Garment promised"),
    data_table.column("depot", "From depot"),
  ]
  if is_loaded {
    shown.push(data_table.actions_column("Handover", width: 120))
  }

  shown
}
