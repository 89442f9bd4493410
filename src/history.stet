// The book's history, which has a sentence for each thing that was recorded.
import server/backend { Tx }
import ./state { Entry, EntryKind, State }

pub fn add(
  edit db: State,
  edit tx: Tx,
  kind: EntryKind,
  text: Str,
  sponsor_id: Text? = none,
  panels: List<Int> = [],
) {
  db.history.insert(tx.new_id(), Entry {
    at: tx.now,
    by: tx.user_id,
    kind,
    text,
    sponsor_id,
    panels,
  })
}
