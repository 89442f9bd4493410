// The book as a spreadsheet, which the manager can paste in to start with.
import calls
import server/backend { Staff, Tx }
import ./entries
import ./sheet_rows { Row }
import ./sponsors
import ./state { State }

pub type SheetText = Text where it.size <= 200_000, "That's too much to paste at once."

// Enters each row, or none if any is wrong, and returns how many there were.
export mutation paste(_: Staff, edit db: State, edit tx: Tx, text: SheetText) -> Int {
  rows = sheet_rows.read(text)
  if rows.is_empty() {
    fail calls.invalid("Paste a row for each business under the headings.")
  }

  for done, row in rows {
    invariant db.history.size() >= old db.history.size() + done
    invariant if (old db).is_sound() { db.is_sound() }
    invariant only_adds_sponsors(old db, db)

    enter_row(edit db, edit tx, row) catch refusal {
      fail sheet_rows.refusal_at(row.number, refusal)
    }
  }

  rows.size
}

fn enter_row(edit db: State, edit tx: Tx, row: Row) {
  claim if succeeds and (old db).is_sound() { db.is_sound() }
  claim if succeeds { db.history.size() > old db.history.size() }
  claim if succeeds { only_adds_sponsors(old db, db) }

  if row.wishes.first_where(wish => not db.panels.has(wish)) is some(missing) {
    fail calls.invalid("There's no panel {missing}.")
  }

  _ = match row.spot {
    some(spot) => entries.enter(edit db, edit tx, spot, row.details, wishes: row.wishes)
    none => sponsors.insert_newcomer(edit db, edit tx, row.details, wishes: row.wishes)
  }
}

// This is what the rules need to know about a paste.
spec fn only_adds_sponsors(before: State, after: State) -> Bool {
  after.last_ticket >= before.last_ticket and every id: Text {
    match (before.sponsors.row(id), after.sponsors.row(id)) {
      (none, some(added)) => added.left_in is none and match added.place {
        :placed(spot) => before.openings.row(spot.panel) is none
        :waiting(wait) => wait.ticket > before.last_ticket
      }
      (was, now) => identical(was, now)
    }
  }
}
