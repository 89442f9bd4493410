// One plan for all the open panels, as the Plan page shows it.
import fields
import server/backend { User }
import ./boards { Tile }
import ./playout { Playout, Step }
import ./state { State }

// A business's present panel and its final one. `from` is none for a newcomer.
pub data Sign { key sponsor_id: Text, name: Text, from: Int?, to: Int, extra_cost: Int }

pub Sign is fields.Fields

// The totals are of the held panels, at today's prices.
pub data Plan {
  tiles: List<Tile>,
  steps: List<Step>,
  left_open: List<Int>,
  signs: List<Sign>,
  total_now: Int,
  total_after: Int,
}

export query show(_: User, db: State) -> Plan {
  Playout { steps, left_open } = play_out(db)
  total_now = held_total(db)
  Plan {
    tiles: boards.tiles(db),
    steps,
    left_open,
    signs: signs(db, steps),
    total_now,
    total_after: total_now + steps.sum(step => db.extra_cost(step.from, step.to)),
  }
}

pub fn play_out(db: State) -> Playout {
  season = db.season else return Playout { steps: [], left_open: [] }
  prices = Map.of(db.panels.all().keys(), panel => (panel, db.price_of(panel)))
  playout.play(db.sponsors.all().values(), db.openings.all().to_map(), prices, season)
}

// Each business has one, however often it moves. They're in the order of their final panels.
fn signs(db: State, steps: [Step]) -> List<Sign> {
  var by_id = Map<Text, Sign>()
  for step in steps {
    from = if by_id.get(step.sponsor_id) is some(earlier) { earlier.from } else { step.from }
    by_id[step.sponsor_id] = Sign {
      sponsor_id: step.sponsor_id,
      name: step.name,
      from,
      to: step.to,
      extra_cost: db.extra_cost(from, step.to),
    }
  }

  by_id.values().sorted_by(sign => sign.to)
}

fn held_total(db: State) -> Int {
  db.panels.all().keys().filter(panel => db.holder_count(panel) > 0).sum(it => db.price_of(it))
}
