// Every ticket, for when a customer calls or comes back.
import calls
import json { Json }
import page { uuid }
import storage
import extra/data_table { DataTable, Query }
import ../../src/archive
import ./badges { StageBadge }
import ./layout { ShopLayout }
import ./parts { dollars }

data Searches { by_key: Map<Text, Text> = Map() }
Searches is Json

// A search may be a phone number, and the browser's history outlasts a sign-out. So the address has
// only a random key to it. These are this account's alone, in this tab, and a sign-out erases them.
live searches = storage.slot("searches", Searches {}, area: :session, shows_notice: false)

view ArchiveScreen(
  edit search_key: Text = "",
  edit filter: Text = "",
  edit sort: Text = "",
  edit page: Int = 1,
  edit page_size: Int = 25,
) at "/tickets" in ShopLayout {
  live query = Query {
    search: @searches.value.by_key.get(@search_key) else "",
    filter: @filter,
    sort: @sort,
    page: @page,
    page_size: @page_size,
  }

  // A query can be awaited only if its arguments are all in the address.
  live latest = Server.archive.search(@query)
  live found = calls.keep_previous(@latest)

  fn show(next: Query) {
    if next.search != @query.search {
      key = if @search_key.is_empty() { uuid() } else { @search_key }
      @searches.change(it => it.by_key[key] = next.search)
      @search_key = key
    }

    (_, @filter, @sort, @page, @page_size) = next.parts()
  }

  live columns = [
    data_table.column("customer", "Customer"),
    data_table.column("bicycle", "Bicycle", sortable: false, cell_class: "wrap"),
    data_table.column("stage", "Status", sortable: false),
    data_table.column("checked_in", "Checked in"),
    data_table.column("number", "Ticket"),
    data_table.column("bill", "Bill"),
  ]
  live table = data_table.table(
    @found.value?.rows,
    listing => "{listing.number}",
    @columns,
    @query,
    default_sort: "-number",
    server_total: @found.value?.total else 0,
    is_loading: @found.value?.query != @query,
    on.query: show(value),
  )

  <title>"Tickets"</title>
  <h1>"Tickets"</h1>
  if @latest.failure is some(error) { <p class="alert danger" role="alert">{error.message}</p> }

  // The form keeps the browser from saving the box's text in its history, as it would by itself.
  <form class="archive" autocomplete="off" data-never-store="" on.submit={}>
    <DataTable table={@table} label="Tickets" empty="No bicycles have been checked in yet.">
      view cell(listing, field) {
        match field {
          "customer" => <a class="row-link" href="/tickets/{listing.number}">{listing.customer}</a>
          "stage" => <StageBadge stage={listing.stage}/>
          "number" => "#{listing.number}"
          "bill" if listing.stage is none => "{dollars(listing.bill)}"
          "bill" => <span class="muted">"{dollars(listing.bill)} expected"</span>
          else => "{@table.cell_text(listing, field)}"
        }
      }
    </DataTable>
  </form>
}
