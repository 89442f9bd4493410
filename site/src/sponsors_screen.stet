// Every sponsor, longest-standing first, with a button to record each renewal.
import browser
import icons { Icon }
import extra/data_table { DataTable, FilterOption, Query }
import ../../share/rink { season_label, Year }
import ../../src/directory { Row }
import ../../src/download
import ./layout { Shell }
import ./renewal_views { RenewButton, StatusBadge }

const statuses: List<FilterOption> = [
  FilterOption { value: "to_renew", label: "To renew" },
  FilterOption { value: "renewed", label: "Renewed" },
  FilterOption { value: "left", label: "Left" },
]

view SponsorsScreen(
  edit search: Text = "",
  edit filter: Text = "",
  edit sort: Text = "",
  edit page: Int = 1,
  edit page_size: Int = 100,
) at "/sponsors" in Shell {
  live book = await Server.directory.list()

  // Those who have left go at the bottom.
  live rows =
    @book.rows.filter(row => row.status is not :waiting).sorted_by(row => row.status is :left)
  live columns = [
    data_table.column("name", "Business"),
    data_table.column("first_year", "First year"),
    data_table.column("panel", "Panel"),
    data_table.column("wishes", "Would rather have", cell_class: "wide-only", has_data: false),
    data_table.column("person", "Contact"),
    data_table.column("phone", "Phone", sortable: false),
    data_table.column("status", "Renewal", options: statuses, cell_class: "card-top"),
    data_table.actions_column("Record a renewal", width: 88),
  ]
  live table = data_table.table(
    @rows,
    row => row.id,
    @columns,
    Query { search: @search, filter: @filter, sort: @sort, page: @page, page_size: @page_size },
    on.query: (@search, @filter, @sort, @page, @page_size) = value.parts(),
  )

  <title>"Sponsors"</title>
  <main class="flow">
    <header>
      <hgroup>
        <h1>"Sponsors"</h1>
        <p>"Renewals for {season_label(@book.season)}, longest-standing first"</p>
      </hgroup>
      <button on.click={await download_book(@book.season)}>
        <Icon name={icons.download}/>"Download"
      </button>
    </header>
    <DataTable table={@table} label="Sponsors" empty="No sponsors have been entered yet.">
      view cell(row, field) { <Cell row={row} field={field} season={@book.season}/> }
    </DataTable>
  </main>
}

fn download_book(season: Year) {
  text = await Server.download.sheet()
  Files.download(File([text], "sponsors-{season}.csv"))
}

view Cell(row: Row, field: Str, season: Year) {
  match field {
    "name" => <a href="/sponsors/{row.id}">{row.name}</a>
    "first_year" => if row.first_year is some(year) { "{year}" }
    "panel" => if row.panel is some(panel) { <PanelChip number={panel}/> }
    "wishes" => <span class="chips">
      for wish in row.wishes key wish { <PanelChip number={wish}/> }
    </span>
    "person" => "{row.person}"
    "phone" => if not row.phone.is_blank() { <a href="tel:{row.phone}">{row.phone}</a> }
    "status" => <StatusBadge status={row.status}/>
    else => <RenewButton
      id={row.id}
      name={row.name}
      status={row.status}
      season={season}
      class="small"
    />
  }
}

view PanelChip(number: Int) {
  <a class="panel-chip" href="/panels/{number}" aria-label="Panel {number}">"{number}"</a>
}
