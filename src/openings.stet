// The steps that open a panel or end an offer, which several mutations share.
import server/backend { Tx }
import ./history
import ./state { Opening, State }

pub fn open(edit db: State, panel: Int, now: Moment) {
  db.openings.put(panel, Opening { since: now })
}

// Call this after changing what a sponsor wants, so that no panel waits on someone who has moved
// on.
pub fn end_unwanted_offers(edit db: State, edit tx: Tx, sponsor_id: Str) {
  sponsor = db.sponsor(sponsor_id)
  for panel in db.openings.all().keys() {
    opening = db.openings.get(panel) else continue
    if opening.offer?.sponsor_id != sponsor_id or sponsor.wants(panel) { continue }

    db.openings.put(panel, Opening { ..opening, offer: none })
    text = "The offer of panel {panel} ended, since {sponsor.name} no longer wants it."
    history.add(edit db, edit tx, :offer, text, sponsor_id: sponsor.id, panels: [panel])
  }
}
