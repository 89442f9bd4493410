// The steps that open a panel or end an offer, which several mutations share.
import server/backend { Tx }
import ./history
import ./state { Opening, State }

pub fn open(edit db: State, panel: Int, now: Moment) {
  db.openings.put(panel, Opening { since: now })
}

// Call this after changing what a sponsor wants, so that no panel waits on someone who has moved
// on.
pub fn end_unwanted_offers(edit db: State, edit tx: Tx, sponsor_id: Str) {
  claim db.history.size() >= old db.history.size()
  claim history.is_kept(old db, db)
  claim every panel: Int {
    db.openings.row(panel) == without_unwanted_offer(old db, panel, sponsor_id)
  }

  panels = db.openings.all().keys()
  for done, panel in panels {
    invariant history.is_kept(old db, db)
    invariant every number: Int {
      db.openings.row(number)
        == if panels[..done].has(number) {
          without_unwanted_offer(old db, number, sponsor_id)
        } else {
          (old db).openings.row(number)
        }
    }

    end_offer_if_unwanted(edit db, edit tx, sponsor_id, panel)
  }
}

// This is enough if they've only changed their mind about one panel.
pub fn end_offer_if_unwanted(edit db: State, edit tx: Tx, sponsor_id: Str, panel: Int) {
  opening = db.openings.get(panel) else return
  if opening.offer?.sponsor_id != sponsor_id { return }
  sponsor = db.sponsors.get(sponsor_id)  // It's none if they've been struck out.
  if sponsor?.wants(panel) == true { return }

  db.openings.put(panel, Opening { ..opening, offer: none })
  text = "The offer of panel {panel} to {sponsor?.name else "a mistaken entry"} ended."
  history.add(edit db, edit tx, :offer, text, sponsor_id: sponsor?.id, panels: [panel])
}

spec fn without_unwanted_offer(book: State, panel: Int, sponsor_id: Str) -> Opening? {
  opening = try book.openings.row(panel)
  is_unwanted =
    opening.offer?.sponsor_id == sponsor_id and book.sponsors.row(sponsor_id)?.wants(panel) != true
  if is_unwanted { Opening { ..opening, offer: none } } else { opening }
}
