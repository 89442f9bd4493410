import csv

// `is_known` says whether the book has a place for it.
table Column | heading: Str         | cell: Str      | is_known: Bool {
  first_year | "First year"         | "1990"         | true
  wishes     | "Would rather have"  | "2 3"          | true
  wrapped    | "Would rather\nhave" | "4"            | true
  contact    | " CONTACT"           | "Jo"           | true
  phone      | "Phone\u{a0}"        | "555-0100"     | true
  email      | "Email"              | "jo@x.example" | true
  notes      | "Notes"              | "Call early."  | true
  since      | "Since"              | "1985"         | false
  misspelled | "Would rahter have"  | "5"            | false
  hyphened   | "E-mail"             | "al@x.example" | false
  unheaded   | ""                   | "6"            | false
}

// It's none if the sheet is refused.
fn read_one(headings: [Text], cells: [Text]) -> List<Row>? {
  var sheet = csv.Writer.for_programs('\t')
  sheet.write_row(headings)
  sheet.write_row(cells)
  read(sheet.take_text()) catch _ { return none }
}

test "each cell of a sheet that's accepted makes a difference" (
  drawn: List<(Column, Bool)>,
  has_panel: Bool,
) {
  var headings: List<Text> = ["Panel", "Business"]
  var cells: List<Text> = [if has_panel { "1" } else { "" }, "Ace"]
  for (column, is_filled) in drawn[..min(drawn.size, 4)] {
    headings.push(column.heading)
    cells.push(if is_filled { column.cell } else { "" })
  }

  rows = read_one(headings, cells) else return
  for index, cell in cells {
    var without = copy cells
    without[index] = ""
    expect cell.is_empty() or read_one(headings, without) != rows
  }
}

// The test above would pass if every sheet were refused.
test "a column is accepted if the book knows it, or if it's empty" {
  column = each(Column.all[1..])
  headings: List<Text> = ["Panel", "Business", "First year", column.heading]
  expect read_one(headings, ["1", "Ace", "1990", ""]) is not none
  expect (read_one(headings, ["1", "Ace", "1990", column.cell]) is not none) == column.is_known
}

// `copied` is what a spreadsheet puts on the clipboard. It only adds quotes for a line break or a
// tab.
table Remark | copied: Str {
  empty      | ""
  commas     | "Call early, or late; ask for Jo, or Al"
  ditto      | "\""
  opens      | "\"Call first"
  inches     | "Sign is 96\""
  nickname   | "\"Big\" Al"
  two_lines  | "\"Pays by check.\nCall after 2.\""
  tabbed     | "\"Oil\tpropane\""
}

// The first row is number 2, and the book doesn't read the last column.
fn copied_sheet(remarks: [(Remark, Remark, Remark)]) -> Text {
  var text = "Contact\tPanel\tBusiness\tNotes\tFirst year\tRenewed\n"
  for i, (first, middle, last) in remarks {
    text.add("{first.copied}\t{i + 1}\tShop {i}\t{middle.copied}\t{1990 + i}\t{last.copied}\n")
  }

  text
}

test "copied cells give each row its own business, or are refused" (
  drawn: List<(Remark, Remark, Remark)>,
) {
  remarks = drawn[..min(drawn.size, 4)]
  rows = read(copied_sheet(remarks)) catch _ {
    // These can't pair up with another cell's quote, so they're no reason to refuse.
    is_plain = [Remark.empty, :commas, :inches, :nickname, :two_lines]
    expect not remarks.all(it => is_plain.has(it.0) and is_plain.has(it.1) and is_plain.has(it.2))
    return
  }

  expect rows.map(
    row => "{row.details.name} {row.spot?.panel else 0} {row.spot?.first_year else 0}"
  ) == List.filled_by(remarks.size, i => "Shop {i} {i + 1} {1990 + i}")
}

test "a refusal names the row of the first ditto mark, wherever the second is" {
  (first, second) = (each(0..12), each(0..12))
  if second <= first { return }
  filler = each(Remark.empty, :commas, :two_lines)
  cells = List.filled_by(12, i => {
    if i == first or i == second { Remark.ditto } else if i < first { filler } else { :commas }
  })

  remarks = List.filled_by(4, i => (cells[3 * i], cells[3 * i + 1], cells[3 * i + 2]))
  if first % 3 == 2 and second == first + 1 {
    expect read(copied_sheet(remarks)) fails _  // There's only a line break between these marks.
  } else {
    expect read(copied_sheet(remarks)) fails e
      and e.message.starts_with("Row {first / 3 + 2}: ")
      and e.message.contains("Check its quote marks.")
  }
}

table NotePart | text: Str {
  word         | "oil"
  comma        | ","
  semicolon    | ";"
  quote        | "\""
  tab          | "\t"
  line         | "\n"
  tabbed_line  | "\nfuel\toil"
}

test "a sheet that's written as the download is reads back, whatever is in its notes" (
  drawn: List<NotePart>,
) {
  notes = "Sells {drawn[..min(drawn.size, 12)].map(part => Text(part.text)).join("")}."
  var sheet = csv.Writer.for_people(',')
  sheet.write_row(["Panel", "Business", "Notes"])
  sheet.write_row(["", "Ace", notes])
  expect read(sheet.take_text()).map(row => Text(row.details.notes)) == [notes]
}

test "joined cells are reported before an earlier mistake, and an unclosed quote after one" {
  mistaken = "Panel\tBusiness\tNotes\ntwo\tAce\t\n\tBolt\t\""
  expect read(mistaken) fails e and e.message.starts_with("Row 2: “two” isn't a panel number.")
  expect read("{mistaken}\n\tCove\t\"") fails e and e.message.starts_with("Row 3: A cell has a tab")
}

test "a sheet may have a hundred columns, and no more" {
  separator = each("\t", ",", ";")
  (top, row) = ("Panel{separator}Business", "{separator}Ace")
  spare = separator.repeat(98)
  expect read("{top}{spare}\n{row}{spare}").size == 1
  expect read("{top}{spare}{separator}\n{row}{spare}{separator}") fails e
    and e.message.contains("a row has too many cells")
}
