// An open panel as the screens show it, with the business to call about it.
import server/backend { User }
import ../share/rink { Grade, Year }
import ./access
import ./account
import ./offers { Turn }
import ./playout { PlannedStep }
import ./sponsor { Sponsor }
import ./state { Offer, Opening, State }

// `next` is none if nobody is left in line. `step` is the number of the plan's first step that
// fills the panel, if any does. `wait` is there unless that step is `next`'s.
pub data Vacancy {
  key panel: Int,
  grade: Grade,
  price: Int,
  since: Moment,
  next: NextUp?,
  step: Int?,
  wait: ReasonToWait?,
}

// Where the plan leaves the business that's next, and who it gives this panel to instead.
pub data ReasonToWait { ends_on: Int, goes_to: Text? }

// `extra_cost` is how much more the panel costs than the one that they have. `overtaken_by` names
// the first in line, if they have the offer and that's someone else.
pub data NextUp {
  turn: Turn,
  name: Text,
  first_year: Year?,
  extra_cost: Int,
  person: Text,
  phone: Text,
  email: Text,
  offer: OfferMade?,
  overtaken_by: Text?,
}

pub data OfferMade { at: Moment, by: Text, is_overdue: Bool }

// An offer never expires, but after a week with no answer the screens suggest another call.
const patience = 168h

// `steps` are the plan's.
pub fn describe(
  user: User,
  db: State,
  now: Moment,
  panel: Int,
  opening: Opening,
  steps: [PlannedStep],
) -> Vacancy {
  taker = db.taker(panel, opening)
  Vacancy {
    panel,
    grade: db.grade_of(panel),
    price: db.price_of(panel),
    since: opening.since,
    next: taker.map(sponsor => next_up(user, db, now, panel, opening, sponsor)),
    step: steps.find_where(step => step.to == panel).map(index => index + 1),
    wait: if taker is some(sponsor) { reason_to_wait(steps, panel, sponsor.id) } else { none },
  }
}

fn reason_to_wait(steps: [PlannedStep], panel: Int, sponsor_id: Str) -> ReasonToWait? {
  filling = steps.first_where(step => step.to == panel)
  if filling?.sponsor_id == sponsor_id { return none }
  last = steps.last_where(step => step.sponsor_id == sponsor_id)
    else panic("a business keeps its turn in the plan until it has moved")
  ReasonToWait { ends_on: last.to, goes_to: filling?.name }
}

fn next_up(
  user: User,
  db: State,
  now: Moment,
  panel: Int,
  opening: Opening,
  sponsor: Sponsor,
) -> NextUp {
  contact = access.contact(user, db, sponsor.id)
  NextUp {
    turn: offers.turn_of(db, panel, opening, sponsor),
    name: sponsor.name,
    first_year: sponsor.first_year(),
    extra_cost: db.extra_cost(sponsor.panel(), panel),
    person: contact.person,
    phone: contact.phone,
    email: contact.email,
    offer: opening.offer.map(offer => offer_made(db, now, offer)),
    overtaken_by: db.overtaker(panel, opening).map(first => Text(first.name)),
  }
}

fn offer_made(db: State, now: Moment, offer: Offer) -> OfferMade {
  OfferMade {
    at: offer.made_at,
    by: account.name_of(db, offer.made_by),
    is_overdue: not offer.is_accepted and now - offer.made_at >= patience,
  }
}
