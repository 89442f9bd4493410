// The book's history, which has a sentence for each thing that was recorded.
import server/backend { Tx, User }
import ./account
import ./state { HistoryKind, HistoryRow, State }

pub fn add(
  edit db: State,
  edit tx: Tx,
  kind: HistoryKind,
  text: Str,
  sponsor_id: Text? = none,
  panels: List<Int> = [],
) {
  db.history.insert(tx.new_id(), HistoryRow {
    at: tx.now,
    by: tx.user_id,
    kind,
    text,
    sponsor_id,
    panels,
  })
}

pub spec fn is_kept(before: State, after: State) -> Bool {
  every id, row in before.history.contents() { identical(after.history.row(id), some(row)) }
}

// Things can change and then change back, as when an offer is withdrawn and made again. So a
// decision carries a revision, which is the id of the latest line that bears on it.
pub fn panel_revision(db: State, panel: Int) -> Text? {
  for row in db.history.all_with_key(it => it.panel, panel).reversed() {
    if row.value().kind is not :wishes { return copy row.key() }
  }

  none
}

pub fn sponsor_revision(db: State, sponsor_id: Text) -> Text? {
  for row in db.history.all_with_key(it => it.sponsor, sponsor_id).reversed() {
    if row.value().kind is :departure | :move { return copy row.key() }
  }

  none
}

pub data Line { key id: Text, at: Moment, by: Text, kind: HistoryKind, text: Text }

// `older` is what to pass as `before` for the following page, if there is one.
pub data Page { lines: List<Line>, older: Text? }

const page_size = 50

// The newest lines come first. They can be narrowed to those about one sponsor, or else one panel.
export query list(_: User, db: State, sponsor_id: Text?, panel: Int?, before: Text?) -> Page {
  cursor = before else ""
  page = if sponsor_id is some(id) {
    db.history
      .all_with_key(it => it.sponsor, id)
      .reversed()
      .page(cursor, page_size, (key, row) => shown(db, key, row))
  } else if panel is some(number) {
    db.history
      .all_with_key(it => it.panel, number)
      .reversed()
      .page(cursor, page_size, (key, row) => shown(db, key, row))
  } else {
    db.history.all().reversed().page(cursor, page_size, (key, row) => shown(db, key, row))
  }

  Page { lines: page.items, older: page.next }
}

fn shown(db: State, id: Str, row: HistoryRow) -> Line {
  Line { id, at: row.at, by: account.name_of(db, row.by), kind: row.kind, text: row.text }
}
