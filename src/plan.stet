// One plan for all the open panels, as the Plan page shows it.
import fields
import server/backend { Now, User }
import ./boards { Tile }
import ./history
import ./offers { Turn }
import ./openings
import ./playout { PlannedStep, Playout }
import ./sponsor { Sponsor }
import ./state { Opening, State }

// A business's present panel and its final one. `from` is none for a newcomer.
pub data Sign { key sponsor_id: Text, name: Text, from: Int?, to: Int, extra_cost: Int }

pub Sign is fields.Fields

// A sponsor who is on the boards, and whether the plan supposes that they leave.
pub data PossibleLeaver { key id: Text, name: Text, panel: Int, is_leaving: Bool }

// An agreed step, as its panel's card has it. The step's number is left out, since a change to the
// other steps doesn't stop the manager from recording it.
pub data AgreedMove { turn: Turn, name: Text, overtaken_by: Text? }

// An offer that the plan calls for now. `revision` changes with each decision about the panel.
pub data PlannedOffer { key panel: Int, sponsor_id: Text, name: Text, revision: Text? }

// The totals are of the held panels, at today's prices. `holders` and `total_now` are the real
// ones, whatever is supposed, and a supposed plan has nothing `to_offer` or `to_record`.
pub data Plan {
  holders: List<PossibleLeaver>,
  tiles: List<Tile>,
  steps: List<PlannedStep>,
  left_open: List<Int>,
  signs: List<Sign>,
  total_now: Int,
  total_after: Int,
  to_offer: List<PlannedOffer>,
  to_record: List<AgreedMove>,
}

// The plan as if the sponsors in `leaving` had left. Any id that has no panel is ignored.
export query show(_: User, db: State, now: Now, leaving: List<Text> = []) -> Plan {
  holders = db.sponsors.all_by(it => it.panel).values()
  leavers = holders.filter(sponsor => leaving.has(sponsor.id))
  book = supposing(db, leavers, now)
  Playout { steps, left_open } = play_out(book)
  Plan {
    holders: holders.filter_map(sponsor => PossibleLeaver {
      id: sponsor.id,
      name: sponsor.name,
      panel: try sponsor.panel(),
      is_leaving: leaving.has(sponsor.id),
    }),
    tiles: boards.tiles(book),
    steps,
    left_open,
    signs: signs(db, steps),
    total_now: held_total(db),
    total_after: held_total(book) + steps.sum(step => db.extra_cost(step.from, step.to)),
    to_offer: if leavers.is_empty() { planned_offers(db, steps) } else { [] },
    to_record: if leavers.is_empty() { agreed_moves(db, steps) } else { [] },
  }
}

// A copy of the book, in which their panels have opened and their offers have ended.
fn supposing(db: State, leavers: [Sponsor], now: Moment) -> State {
  var book = copy db
  for leaver in leavers {
    book.sponsors.put(leaver.id, Sponsor { ..leaver, left_in: db.season })
    if leaver.panel() is some(panel) { openings.open(edit book, panel, now) }
  }

  for (panel, opening) in db.openings.all().to_list() {
    if leavers.any(leaver => leaver.id == opening.offer?.sponsor_id) {
      book.openings.put(panel, Opening { ..opening, offer: none })
    }
  }

  book
}

pub fn play_out(db: State) -> Playout {
  // The harm: a step puts a business on a panel that another is still on.
  claim if db.is_sound() {
    every done in 0..=result.steps.size {
      every panel: Int {
        playout.count_after(everyone_in(db), result.steps[..done], panel) <= 1
      }
    }
  }

  (everyone, open) = (db.sponsors.all().values(), db.openings.all().to_map())
  prove identical(everyone[..], everyone_in(db))
  prove if db.is_sound() {
    every i in 0..everyone.size {
      every j in 0..i {
        everyone[i].panel() is none or everyone[i].panel() != everyone[j].panel()
      }
    }
  }

  prove every panel: Int {
    if db.is_sound() { playout.count_on(everyone, panel) <= 1 }
  } by {
    at_most_one_on(everyone, panel)
  }

  prove if db.is_sound() { playout.has_room(everyone, open) }

  season = db.season else return Playout { steps: [], left_open: [] }
  prices = Map.of(db.panels.all().keys(), panel => (panel, db.price_of(panel)))
  playout.play(everyone, open, prices, season)
}

spec fn everyone_in(db: State) -> [Sponsor] { db.sponsors.entries().map(entry => entry.1) }

proof fn at_most_one_on(everyone: [Sponsor], panel: Int) {
  claim if every i in 0..everyone.size {
    every j in 0..i {
      everyone[i].panel() is none or everyone[i].panel() != everyone[j].panel()
    }
  } {
    playout.count_on(everyone, panel) <= 1
  }

  if everyone.size > 0 { at_most_one_on(everyone[..everyone.size - 1], panel) }
}

// A panel is left out if its first step waits on another business's move, since that business is
// still first in line for it.
pub fn planned_offers(db: State, steps: [PlannedStep]) -> List<PlannedOffer> {
  claim every offer in result { is_first_to_fill(steps, offer) }

  // The harms: an offer goes round the line, or a panel is offered twice.
  claim every offer in result { is_due(db, offer) }
  claim every i in 0..result.size {
    every j in 0..i { result[i].panel != result[j].panel }
  }

  var filled = Set<Int>(), planned = List<PlannedOffer>()
  for done, step in steps {
    invariant every panel: Int { filled.has(panel) == steps[..done].any(it => it.to == panel) }

    panel = step.to
    if filled.has(panel) { continue }
    filled.add(panel)

    opening = db.openings.get(panel) else continue
    if opening.offer is none and db.first_in_line(panel, opening.passed)?.id == step.sponsor_id {
      revision = history.panel_revision(db, panel)
      planned.push(PlannedOffer { panel, sponsor_id: step.sponsor_id, name: step.name, revision })
    }
  }

  planned
}

// The panel is open and on offer to nobody, and the business is first in line for it.
pub spec fn is_due(db: State, offer: PlannedOffer) -> Bool {
  db.openings.row(offer.panel) is some(opening)
    and opening.offer is none
    and db.first_in_line(offer.panel, opening.passed)?.id == offer.sponsor_id
    and not opening.passed.has(offer.sponsor_id)
    and if db.is_sound() {
      db.sponsors.row(offer.sponsor_id)?.wants(offer.panel) == true
    }
}

spec fn is_first_to_fill(steps: [PlannedStep], offer: PlannedOffer) -> Bool {
  steps.first_where(step => step.to == offer.panel)?.sponsor_id == offer.sponsor_id
}

// An agreed step is always its business's first, so it doesn't depend on the steps before it.
pub fn agreed_moves(db: State, steps: [PlannedStep]) -> List<AgreedMove> {
  steps.filter(step => step.is_agreed).map(step => {
    opening = db.openings.get(step.to) else panic("a yes is to an open panel")
    sponsor = db.sponsors.get(step.sponsor_id) else panic("whoever moves is in the book")
    AgreedMove {
      turn: offers.turn_of(db, step.to, opening, sponsor),
      name: sponsor.name,
      overtaken_by: db.overtaker(step.to, opening).map(first => Text(first.name)),
    }
  })
}

// Each business has one, however often it moves. They're in the order of their final panels.
fn signs(db: State, steps: [PlannedStep]) -> List<Sign> {
  var by_id = Map<Text, Sign>()
  for step in steps {
    from = if by_id.get(step.sponsor_id) is some(earlier) { earlier.from } else { step.from }
    by_id[step.sponsor_id] = Sign {
      sponsor_id: step.sponsor_id,
      name: step.name,
      from,
      to: step.to,
      extra_cost: db.extra_cost(from, step.to),
    }
  }

  by_id.values().sorted_by(sign => sign.to)
}

fn held_total(db: State) -> Int {
  db.panels.all().keys().filter(panel => db.holder_count(panel) > 0).sum(it => db.price_of(it))
}
