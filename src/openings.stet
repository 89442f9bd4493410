// The steps that open a panel or end an offer, which several mutations share.
import ./state { Opening, State }

pub fn open(edit db: State, panel: Int, now: Moment) {
  db.openings.put(panel, Opening { since: now })
}
