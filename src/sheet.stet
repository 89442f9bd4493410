// The book as a spreadsheet, which the manager can paste in to start with.
import calls
import server/backend { Staff, Tx }
import ./entries
import ./sheet_rows { Row }
import ./sponsors
import ./state { State }

pub type SheetText = Text where it.size <= 200_000, "That's too much to paste at once."

// Enters each row, or none if any is wrong, and returns how many there were.
export mutation paste(_: Staff, edit db: State, edit tx: Tx, text: SheetText) -> Int {
  rows = sheet_rows.read(text)
  if rows.is_empty() {
    fail calls.invalid("Paste a row for each business under the headings.")
  }

  for row in rows {
    // Each sponsor who has been entered so far is alone on their panel.
    invariant every id: Text {
      if db.sponsors.row(id)?.panel() is some(held) and (old db).sponsors.row(id)?.panel() != held {
        db.sponsors.rows_with(it => it.panel, held).size() <= 1
      }
    }

    spec earlier = db.sponsors
    enter_row(edit db, edit tx, row) catch refusal {
      fail sheet_rows.refusal_at(row.number, refusal)
    }

    prove every panel: Int {
      db.sponsors.rows_with(it => it.panel, panel).size()
        <= max(1, earlier.rows_with(it => it.panel, panel).size())
    }

    prove every id: Text {
      if db.sponsors.row(id)?.panel() is some(held) and earlier.row(id)?.panel() != held {
        db.sponsors.rows_with(it => it.panel, held).size() <= 1
      }
    }
  }

  rows.size
}

fn enter_row(edit db: State, edit tx: Tx, row: Row) {
  if row.wishes.first_where(wish => not db.panels.has(wish)) is some(missing) {
    fail calls.invalid("There's no panel {missing}.")
  }

  _ = match row.spot {
    some(spot) => entries.enter(edit db, edit tx, spot, row.details, wishes: row.wishes)
    none => sponsors.insert_newcomer(edit db, edit tx, row.details, wishes: row.wishes)
  }
}
