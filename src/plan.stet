// One plan for all the open panels, as the Plan page shows it.
import server/backend { User }
import ./boards { Tile }
import ./playout { Playout, Step }
import ./state { State }

// The totals are of the held panels, at today's prices.
pub data Plan {
  tiles: List<Tile>,
  steps: List<Step>,
  left_open: List<Int>,
  total_now: Int,
  total_after: Int,
}

export query show(_: User, db: State) -> Plan {
  Playout { steps, left_open } = play_out(db)
  total_now = held_total(db)
  Plan {
    tiles: boards.tiles(db),
    steps,
    left_open,
    total_now,
    total_after: total_now + steps.sum(step => db.extra_cost(step.from, step.to)),
  }
}

pub fn play_out(db: State) -> Playout {
  season = db.season else return Playout { steps: [], left_open: [] }
  prices = Map.of(db.panels.all().keys(), panel => (panel, db.price_of(panel)))
  playout.play(db.sponsors.all().values(), db.openings.all().to_map(), prices, season)
}

fn held_total(db: State) -> Int {
  db.panels.all().keys().filter(panel => db.holder_count(panel) > 0).sum(it => db.price_of(it))
}
