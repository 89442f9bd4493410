// The panels that a sponsor would rather have. Each mutation changes one wish, so two volunteers
// who work on one list don't undo each other. rules.stet lets any edit through that's in the
// history, so each claims what it does to the list.
import calls
import server/backend { Tx, User }
import ../share/wish_order
import ./history
import ./openings
import ./sponsor { Sponsor }
import ./state { State }

// A new wish goes at the bottom of the list.
export mutation add(_: User, edit db: State, edit tx: Tx, id: Text, panel: Int) {
  spec had = wishes_in(old db, id)
  claim if succeeds {
    wishes_in(db, id) == if had.has(panel) { had } else { had + [panel] }
  }

  var sponsor = wisher(db, id)
  _ = db.panel(panel)
  if sponsor.panel() == panel {
    fail calls.invalid("{sponsor.name} already has panel {panel}.")
  }

  if sponsor.wishes.has(panel) { return }

  sponsor.wishes.push(panel)
  db.sponsors.put(id, sponsor)
  text = "{sponsor.name} asked for panel {panel}."
  history.add(edit db, edit tx, :wishes, text, sponsor_id: id, panels: [panel])
}

export mutation remove(_: User, edit db: State, edit tx: Tx, id: Text, panel: Int) {
  claim if succeeds { wishes_in(db, id) == without(wishes_in(old db, id), panel) }

  sponsor = wisher(db, id)
  if not sponsor.wishes.has(panel) { return }

  db.sponsors.put(id, sponsor.without_wish(panel))
  text = "{sponsor.name} no longer asks for panel {panel}."
  history.add(edit db, edit tx, :wishes, text, sponsor_id: id, panels: [panel])
  openings.end_offer_if_unwanted(edit db, edit tx, id, panel)
}

// Puts `panel` just above `before`, or last if that's none.
export mutation reorder(_: User, edit db: State, edit tx: Tx, id: Text, panel: Int, before: Int?) {
  claim if succeeds {
    wishes_in(db, id).has(panel)
      and without(wishes_in(db, id), panel) == without(wishes_in(old db, id), panel)
  }

  var sponsor = wisher(db, id)
  wishes = wish_order.reordered(sponsor.wishes, panel, before)
    else fail calls.invalid("Someone has just changed these wishes. Have another look.")
  if wishes == sponsor.wishes { return }

  order = wishes.map(wish => "{wish}").join(", ")
  sponsor.wishes = wishes
  db.sponsors.put(id, sponsor)
  history.add(
    edit db,
    edit tx,
    :wishes,
    "{sponsor.name} put their wishes in the order {order}.",
    sponsor_id: id,
  )
}

fn wisher(db: State, id: Str) -> Sponsor {
  sponsor = db.sponsor(id)
  if sponsor.left_in is not none { fail calls.invalid("{sponsor.name} has left.") }
  sponsor
}

spec fn wishes_in(book: State, id: Str) -> [Int] { book.sponsors.row(id)?.wishes else [] }

spec fn without(wishes: [Int], panel: Int) -> [Int] { wishes.filter(wish => wish != panel) }
