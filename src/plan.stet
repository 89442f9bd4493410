// One plan for all the open panels, as the Plan page shows it.
import fields
import server/backend { Now, User }
import ./boards { Tile }
import ./openings
import ./playout { Playout, Step }
import ./sponsor { Sponsor }
import ./state { Opening, State }

// A business's present panel and its final one. `from` is none for a newcomer.
pub data Sign { key sponsor_id: Text, name: Text, from: Int?, to: Int, extra_cost: Int }

pub Sign is fields.Fields

// A sponsor who is on the boards, and whether the plan supposes that they leave.
pub data Holder { key id: Text, name: Text, panel: Int, is_leaving: Bool }

// The totals are of the held panels, at today's prices. `holders` and `total_now` are the real
// ones, whatever is supposed.
pub data Plan {
  holders: List<Holder>,
  tiles: List<Tile>,
  steps: List<Step>,
  left_open: List<Int>,
  signs: List<Sign>,
  total_now: Int,
  total_after: Int,
}

// The plan as if the sponsors in `leaving` had left. Any id that has no panel is ignored.
export query show(_: User, db: State, now: Now, leaving: List<Text> = []) -> Plan {
  holders = db.sponsors.all_by(it => it.panel).values()
  book = supposing(db, holders.filter(sponsor => leaving.has(sponsor.id)), now)
  Playout { steps, left_open } = play_out(book)
  Plan {
    holders: holders.filter_map(sponsor => Holder {
      id: sponsor.id,
      name: sponsor.name,
      panel: try sponsor.panel(),
      is_leaving: leaving.has(sponsor.id),
    }),
    tiles: boards.tiles(book),
    steps,
    left_open,
    signs: signs(db, steps),
    total_now: held_total(db),
    total_after: held_total(book) + steps.sum(step => db.extra_cost(step.from, step.to)),
  }
}

// A copy of the book, in which their panels have opened and their offers have ended.
fn supposing(db: State, leavers: [Sponsor], now: Moment) -> State {
  var book = copy db
  for leaver in leavers {
    book.sponsors.put(leaver.id, Sponsor { ..leaver, left_in: db.season })
    if leaver.panel() is some(panel) { openings.open(edit book, panel, now) }
  }

  for (panel, opening) in db.openings.all().to_list() {
    if leavers.any(leaver => leaver.id == opening.offer?.sponsor_id) {
      book.openings.put(panel, Opening { ..opening, offer: none })
    }
  }

  book
}

pub fn play_out(db: State) -> Playout {
  season = db.season else return Playout { steps: [], left_open: [] }
  prices = Map.of(db.panels.all().keys(), panel => (panel, db.price_of(panel)))
  playout.play(db.sponsors.all().values(), db.openings.all().to_map(), prices, season)
}

// Each business has one, however often it moves. They're in the order of their final panels.
fn signs(db: State, steps: [Step]) -> List<Sign> {
  var by_id = Map<Text, Sign>()
  for step in steps {
    from = if by_id.get(step.sponsor_id) is some(earlier) { earlier.from } else { step.from }
    by_id[step.sponsor_id] = Sign {
      sponsor_id: step.sponsor_id,
      name: step.name,
      from,
      to: step.to,
      extra_cost: db.extra_cost(from, step.to),
    }
  }

  by_id.values().sorted_by(sign => sign.to)
}

fn held_total(db: State) -> Int {
  db.panels.all().keys().filter(panel => db.holder_count(panel) > 0).sum(it => db.price_of(it))
}
