// The desk's first screen, where whoever has waited longest is at the top.
import extra/data_table { Query }
import widgets/relative_time { RelativeTime }
import widgets/tabs
import ../../share/explaining
import ../../share/report { Report }
import ../../src/queue
import ../../src/queue { Counts, Lane, Row }
import ./drawings { SheetThumbnail }
import ./layout { Shell }
import ./wording { StatusBadge, title_of }

view QueueScreen(
  edit lane: Lane? = none,
  edit search: Text = "",
  edit sort: Text = "",
  edit page: Int = 1,
  edit page_size: Int = 25,
) at "/desk" in Shell {
  live found = await Server.queue.list(@lane, Query {
    search: @search,
    sort: @sort,
    page: @page,
    page_size: @page_size,
  })

  live query = Query { search: @search, sort: @sort, page: @page, page_size: @page_size }

  // What customers type is cut short, and the longest of the rest can wrap, so every column fits.
  live columns = [
    data_table.column("case", "Case", cell_class: "wrap"),
    data_table.column("customer", "Customer", width: 150),
    data_table.column("printer", "Printer", width: 190),
    data_table.column("sheet", "Top sheet", sortable: false),
    data_table.column("matches", "Simulation", sortable: false),
    data_table.column("status", "Status"),
    data_table.column("since", "Since"),
  ]
  live table = data_table.table(
    @found.page.rows,
    row => "{row.number}",
    @columns,
    @query,
    default_sort: if @found.lane is :everything { "-case" } else { "since" },
    server_total: @found.page.total,
    is_loading: @found.page.query != @query,
    on.query: (@search, _, @sort, @page, @page_size) = value.parts(),
  )

  <title>"Desk"</title>
  <header>
    <h1>"Desk"</h1>
    <div class="desk-search">
      <data_table.Search table={@table} label="Search by number, name or printer"/>
    </div>
  </header>
  <tabs.Tabs
    id="lanes"
    aria-label="Lanes"
    items={Lane.all}
    selected={@found.lane}
    on.select={
      @lane = value
      @page = 1
    }
  >
    view label(item) {
      {lane_label(item)}
      if count_in(@found.counts, item) is some(count) {
        <span class="badge lane-count">"{count}"</span>
      }
    }
  </tabs.Tabs>
  <tabs.Panel id="lanes" class="stack">
    <data_table.Table table={@table} label="Cases" empty="There are no cases here.">
      view cell(row, field) { <Cell row={row} field={field}/> }
    </data_table.Table>
    <data_table.Footer table={@table}/>
  </tabs.Panel>
}

view Cell(row: Row, field: Str) {
  match field {
    "case" => <a class="row-link" href="/cases/{row.number}">
      <b>"#{row.number}"</b> " {title_of(row.report)}"
    </a>
    "customer" => "{row.customer}"
    "printer" => "{row.report.printer}"
    "sheet" => <SheetThumbnail sheet={row.report.sheet}/>
    "matches" => <MatchCount report={row.report}/>
    "status" => <span class="badges">
      <StatusBadge status={row.status} is_own={false}/>
      if row.is_customer_disabled { <span class="badge danger">"Account disabled"</span> }
      if row.has_draft { <span class="badge">"Draft"</span> }
      if row.is_reply_owed { <span class="badge warning">"New message"</span> }
    </span>
    else => <RelativeTime at={row.since} is_past={true}/>
  }
}

view MatchCount(report: Report) {
  match explaining.explanations(report).size {
    0 => <span class="match-count status danger">"No match"</span>
    count => <span class="match-count status success">{count.with_noun("match", "matches")}</span>
  }
}

table lane_label(lane: Lane) -> Str {
  :agents     => "Needs an agent"
  :engineers  => "With engineers"
  :customers  => "With customers"
  :everything => "All cases"
}

fn count_in(counts: Counts, lane: Lane) -> Int? {
  match lane {
    :agents => counts.agents
    :engineers => counts.engineers
    :customers => counts.customers
    :everything => none
  }
}
