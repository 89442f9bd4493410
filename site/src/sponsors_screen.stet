// Every sponsor, longest-standing first, with a button to record each renewal.
import extra/data_table { DataTable, FilterOption, Query }
import ../../share/rink { season_label, Year }
import ../../src/directory { Row }
import ./layout { Shell }
import ./renewal_views { RenewButton, StatusBadge }

const statuses: List<FilterOption> = [
  FilterOption { value: "to_renew", label: "To renew" },
  FilterOption { value: "renewed", label: "Renewed" },
  FilterOption { value: "left", label: "Left" },
]

view SponsorsScreen(edit search: Text = "", edit filter: Text = "", edit sort: Text = "") at "/sponsors" in Shell {
  live book = await Server.directory.list()

  // Those who have left go at the bottom.
  live rows = @book.rows.filter(row => row.status is not :waiting).sorted_by(row => row.status is :left)
  live columns = [
    data_table.column("name", "Business"),
    data_table.column("first_year", "First year"),
    data_table.column("panel", "Panel"),
    data_table.column("wishes", "Would rather have", has_data: false),
    data_table.column("person", "Contact", also_shows: ["phone"]),
    data_table.column("status", "Renewal", options: statuses, cell_class: "card-top"),
    data_table.actions_column("Record a renewal", width: 120),
  ]
  live table = data_table.table(
    @rows,
    row => row.id,
    @columns,
    Query { search: @search, filter: @filter, sort: @sort },
    is_paged: false,
    on.query: (@search, @filter, @sort) = (value.search, value.filter, value.sort),
  )

  <title>"Sponsors"</title>
  <main class="flow">
    <header>
      <hgroup>
        <h1>"Sponsors"</h1>
        <p>"Renewals for {season_label(@book.season)}, longest-standing first"</p>
      </hgroup>
    </header>
    <DataTable table={@table} label="Sponsors" empty="No sponsors have been entered yet.">
      view cell(row, field) { <Cell row={row} field={field} season={@book.season}/> }
    </DataTable>
  </main>
}

view Cell(row: Row, field: Str, season: Year) {
  match field {
    "name" => <a href="/sponsors/{row.id}">{row.name}</a>
    "first_year" => if row.first_year is some(year) { "{year}" }
    "panel" => if row.panel is some(panel) { <PanelChip number={panel}/> }
    "wishes" => <span class="chips">for wish in row.wishes key wish { <PanelChip number={wish}/> }</span>
    "person" => <span>{row.person} " " <a class="muted" href="tel:{row.phone}">{row.phone}</a></span>
    "status" => <StatusBadge status={row.status}/>
    else => <RenewButton id={row.id} name={row.name} status={row.status} season={season} class="small"/>
  }
}

view PanelChip(number: Int) {
  <a class="panel-chip" href="/panels/{number}" aria-label="Panel {number}">"{number}"</a>
}
