// Reads the rows of a pasted spreadsheet. Nothing here touches the store.
import calls { CallError }
import csv
import unicode
import ../share/rink { PanelNumber, Year }
import ./sheet_layout { SheetLayout }
import ./sponsor { BusinessName, ContactLine, ContactNotes, name_key, Spot }
import ./typed_details { Details }

// The download's columns. A paste may have any of them, and the last two aren't read.
pub const headings: List<Text> = [
  "Panel", "Business", "First year", "Would rather have", "Contact", "Phone", "Email", "Notes",
  "Price", "Renewed",
]

const known_headings: List<Text> = headings.map(name_key)

// `number` is the one that a spreadsheet shows beside the row. A row with no spot is a newcomer.
pub data Row { number: Int, details: Details, spot: Spot?, wishes: List<Int> }

pub fn read(text: Str) -> List<Row> {
  layout = sheet_layout.of(text)

  // This goes before any other refusal, since joined cells may be the cause of that too.
  if layout.first_joined_row() is some(number) {
    reason = "A cell has a tab in it, so it may have run into the next ones. Check its quote marks."
    fail refusal_at(number, calls.invalid(reason))
  }

  read_rows(layout) catch csv.ParseError(problem) {
    fail calls.invalid("That can't be read as a sheet: {problem}.")
  }
}

pub fn refusal_at(number: Int, refusal: CallError) -> CallError {
  calls.invalid("Row {number}: {refusal.message} Nothing was saved.")
}

fn read_rows(layout: SheetLayout) -> List<Row> {
  var reader = layout.reader()
  typed_headings = copy reader.names
  reader.rename_columns(name_key)

  // Without this test, a misspelled heading would make newcomers of all the sponsors.
  if not sheet_layout.has_main_headings(typed_headings) {
    fail calls.invalid("The first row needs the headings “Panel” and “Business”.")
  }

  var rows = List<Row>()
  while reader.next() {
    if reader.row.all(it => it.is_blank()) { continue }
    row = read_row(reader, typed_headings) catch refusal {
      fail refusal_at(reader.row_number, refusal)
    }

    rows.push(row)
  }

  rows
}

fn read_row(reader: csv.Reader, typed_headings: [Text]) -> Row {
  check_columns(reader, typed_headings)
  row = Row {
    number: reader.row_number,
    details: read_details(reader),
    spot: read_spot(reader),
    wishes: read_wishes(reader),
  }

  if row.spot is some(spot) and row.wishes.has(spot.panel) {
    fail calls.invalid("{row.details.name} already has panel {spot.panel}.")
  }

  if row.spot is none and not cell(reader, "first year").is_empty() {
    fail calls.invalid(
      "{row.details.name} has a first year, but no panel. For a newcomer, leave both blank."
    )
  }

  row
}

// A paste can't be done over, so a cell that wouldn't be read is refused, and not skipped.
fn check_columns(reader: csv.Reader, typed_headings: [Text]) {
  for index, heading in typed_headings {
    if reader.row[index].is_blank() or known_headings.has(reader.names[index]) { continue }
    if heading.is_blank() { fail calls.invalid("Column {index + 1} has no heading.") }
    fail calls.invalid(
      "The book has no column called “{heading.first_bytes(40)}”. Rename it, or leave it out."
    )
  }
}

fn read_details(reader: csv.Reader) -> Details {
  Details {
    name: BusinessName.of(cell(reader, "business"))
      else fail calls.invalid("A business needs a name of up to 60 characters."),
    person: contact_line(reader, "contact"),
    phone: contact_line(reader, "phone"),
    email: contact_line(reader, "email"),
    notes: ContactNotes.of(cell(reader, "notes"))
      else fail calls.invalid("The notes are too long."),
  }
}

fn read_spot(reader: csv.Reader) -> Spot? {
  if cell(reader, "panel").is_empty() { return none }
  Spot {
    panel: panel_number(cell(reader, "panel")),
    first_year: Year.of(cell(reader, "first year").to_int() else 0)
      else fail calls.invalid("A sponsor needs a first year, such as 1998."),
  }
}

fn read_wishes(reader: csv.Reader) -> List<Int> {
  var wishes = List<Int>()
  for word in cell(reader, "would rather have").replace(",", " ").split(' ') {
    if word.is_empty() { continue }
    panel = panel_number(word)
    if not wishes.has(panel) { wishes.push(panel) }
  }

  wishes
}

fn cell(reader: csv.Reader, heading: Str) -> Text {
  csv.unescape_formula(unicode.trim(reader.get(heading) else ""))
}

fn panel_number(text: Str) -> PanelNumber {
  PanelNumber.of(text.to_int() else 0)
    else fail calls.invalid("“{text.first_bytes(20)}” isn't a panel number.")
}

fn contact_line(reader: csv.Reader, heading: Str) -> ContactLine {
  ContactLine.of(cell(reader, heading)) else fail calls.invalid("The {heading} is too long.")
}
