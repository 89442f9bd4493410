// How a paste is laid out: what's between its cells, and whether its quote marks have joined any.
// This only looks, and refuses nothing. sheet_rows.stet then reads the rows.
import csv
import ./sponsor { name_key }

// `strict_text` is the paste, with any stray quotes and old line endings rewritten as strict CSV.
pub type SheetLayout { separator: csv.Separator, quotes: csv.QuoteMode, strict_text: Text }

// Cells that are copied from a spreadsheet have this between them, and may have stray quotes.
const copied_separator: csv.Separator = '\t'

// This leaves room for empty columns beside the book's ten. There's a limit since a row of bare
// separators takes some 45 times its size in memory.
const max_columns = 100

// The headings decide if they can, since the lines inside a quoted cell may mislead a guess.
pub fn of(paste: Str) -> SheetLayout {
  for separator in [copied_separator, ','] {
    layout = with_separator(paste, separator)
    if layout.fits_headings() { return layout }
  }

  with_separator(paste, csv.guess_separator(paste))
}

fn with_separator(paste: Str, separator: csv.Separator) -> SheetLayout {
  quotes: csv.QuoteMode = if separator == copied_separator { :allow_stray } else { :strict }
  strict_text = csv.repair(paste, separator, csv.Leniency { quotes })
  SheetLayout { separator, quotes, strict_text }
}

// A first row that can't be read with this separator is a sign that it's the wrong one.
fn SheetLayout.fits_headings(self) -> Bool {
  reader = @reader() catch csv.ParseError(_) { return false }
  has_main_headings(reader.names)
}

pub fn has_main_headings(headings: [Text]) -> Bool {
  keys = headings.map(name_key)
  keys.has("panel") and keys.has("business")
}

// The reader has read the headings, and has the rows to come.
pub fn SheetLayout.reader(self) -> csv.Reader {
  csv.named_reader(@strict_text, @separator, max_cells: max_columns)
}

// Two stray quotes, such as ditto marks, make one cell of all that's between them, even whole rows.
// This is the number of the first row with such a cell. It takes rows of any length, since that
// cell may leave its row with too few or too many. Past a quote that can't be read, there's no
// telling where a cell begins, so there's none to name.
pub fn SheetLayout.first_joined_row(self) -> Int? {
  if @quotes is :strict { return none }
  var rows = csv.reader(@strict_text, @separator)
  while rows.next() catch csv.ParseError(_) { return none } {
    if rows.row.any(cell => cell.has(@separator)) { return rows.row_number }
  }

  none
}
