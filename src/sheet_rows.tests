import csv

// `is_known` says whether the book has a place for it.
table Column | heading: Str         | cell: Str      | is_known: Bool {
  first_year | "First year"         | "1990"         | true
  wishes     | "Would rather have"  | "2 3"          | true
  wrapped    | "Would rather\nhave" | "4"            | true
  contact    | " CONTACT"           | "Jo"           | true
  phone      | "Phone\u{a0}"        | "555-0100"     | true
  email      | "Email"              | "jo@x.example" | true
  notes      | "Notes"              | "Call early."  | true
  since      | "Since"              | "1985"         | false
  misspelled | "Would rahter have"  | "5"            | false
  hyphened   | "E-mail"             | "al@x.example" | false
  unheaded   | ""                   | "6"            | false
}

// It's none if the sheet is refused.
fn read_one(headings: [Text], cells: [Text]) -> List<Row>? {
  var sheet = csv.Writer.for_programs('\t')
  sheet.write_row(headings)
  sheet.write_row(cells)
  read(sheet.take_text()) catch _ { return none }
}

test "each cell of a sheet that's accepted makes a difference" (
  drawn: List<(Column, Bool)>,
  has_panel: Bool,
) {
  var headings: List<Text> = ["Panel", "Business"]
  var cells: List<Text> = [if has_panel { "1" } else { "" }, "Ace"]
  for (column, is_filled) in drawn[..min(drawn.size, 4)] {
    headings.push(column.heading)
    cells.push(if is_filled { column.cell } else { "" })
  }

  rows = read_one(headings, cells) else return
  for index, cell in cells {
    var without = copy cells
    without[index] = ""
    expect cell.is_empty() or read_one(headings, without) != rows
  }
}

// The test above would pass if every sheet were refused.
test "a column is accepted if the book knows it, or if it's empty" {
  column = each(Column.all[1..])
  headings: List<Text> = ["Panel", "Business", "First year", column.heading]
  expect read_one(headings, ["1", "Ace", "1990", ""]) is not none
  expect (read_one(headings, ["1", "Ace", "1990", column.cell]) is not none) == column.is_known
}
