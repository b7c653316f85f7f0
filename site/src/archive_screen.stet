// Every ticket, for when a customer calls or comes back.
import extra/data_table { DataTable, Query }
import ../../src/archive
import ./badges { StageBadge }
import ./layout { ShopLayout }
import ./parts { dollars }

view ArchiveScreen(
  edit search: Text = "",
  edit filter: Text = "",
  edit sort: Text = "",
  edit page: Int = 1,
  edit page_size: Int = 25,
) at "/tickets" in ShopLayout {
  live query = Query {
    search: @search,
    filter: @filter,
    sort: @sort,
    page: @page,
    page_size: @page_size,
  }

  live found = await Server.archive.search(Query {
    search: @search,
    filter: @filter,
    sort: @sort,
    page: @page,
    page_size: @page_size,
  })

  live columns = [
    data_table.column("customer", "Customer"),
    data_table.column("bicycle", "Bicycle", sortable: false, cell_class: "wrap"),
    data_table.column("stage", "Status", sortable: false),
    data_table.column("checked_in", "Checked in"),
    data_table.column("number", "Ticket"),
    data_table.column("bill", "Bill"),
  ]
  live table = data_table.table(
    @found.rows,
    listing => "{listing.number}",
    @columns,
    @query,
    default_sort: "-number",
    server_total: @found.total,
    is_loading: @found.query != @query,
    on.query: (@search, @filter, @sort, @page, @page_size) = value.parts(),
  )

  <title>"Tickets"</title>
  <h1>"Tickets"</h1>
  <DataTable table={@table} label="Tickets" empty="No bicycles have been checked in yet.">
    view cell(listing, field) {
      match field {
        "customer" => <a class="row-link" href="/tickets/{listing.number}">{listing.customer}</a>
        "stage" => <StageBadge stage={listing.stage}/>
        "number" => "#{listing.number}"
        "bill" if listing.stage is none => "{dollars(listing.bill)}"
        "bill" => <span class="muted">"{dollars(listing.bill)} expected"</span>
        else => "{@table.cell_text(listing, field)}"
      }
    }
  </DataTable>
}
