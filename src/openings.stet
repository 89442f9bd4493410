// The steps that open a panel or end an offer, which several mutations share.
import server/backend { Tx }
import ./history
import ./state { Opening, State }

pub fn open(edit db: State, panel: Int, now: Moment) {
  db.openings.put(panel, Opening { since: now })
}

// Call this after changing what a sponsor wants, so that no panel waits on someone who has moved
// on.
pub fn end_unwanted_offers(edit db: State, edit tx: Tx, sponsor_id: Str) {
  sponsor = db.sponsors.get(sponsor_id)  // It's none if they've been struck out.
  for panel in db.openings.all().keys() {
    opening = db.openings.get(panel) else continue
    if opening.offer?.sponsor_id != sponsor_id or sponsor?.wants(panel) == true { continue }

    db.openings.put(panel, Opening { ..opening, offer: none })
    text = "The offer of panel {panel} to {sponsor?.name else "a mistaken entry"} ended."
    history.add(edit db, edit tx, :offer, text, sponsor_id: sponsor?.id, panels: [panel])
  }
}
