// An open panel as the screens show it, with the business to call about it.
import server/backend { User }
import ../share/rink { Grade, Year }
import ./access
import ./account
import ./offers { Turn }
import ./preview
import ./sponsor { Sponsor }
import ./state { Offer, Opening, State }

// `next` is none if nobody is left in line. `would_open` has the vacancies that would follow, in
// order.
pub data Vacancy {
  key panel: Int,
  grade: Grade,
  price: Int,
  since: Moment,
  next: NextUp?,
  would_open: List<Int>,
}

// `extra_cost` is how much more the panel costs than the one that they have. `overtaken_by` names
// the first in line, if they have the offer and that's someone else.
pub data NextUp {
  turn: Turn,
  name: Text,
  first_year: Year?,
  extra_cost: Int,
  person: Text,
  phone: Text,
  email: Text,
  offer: OfferMade?,
  overtaken_by: Text?,
}

pub data OfferMade { at: Moment, by: Text, is_overdue: Bool }

// An offer never expires, but after a week with no answer the screens suggest another call.
const patience = 168h

pub fn describe(user: User, db: State, now: Moment, panel: Int, opening: Opening) -> Vacancy {
  Vacancy {
    panel,
    grade: db.grade_of(panel),
    price: db.price_of(panel),
    since: opening.since,
    next: db.taker(panel, opening).map(sponsor => next_up(user, db, now, panel, opening, sponsor)),
    would_open: preview.of_panel(db, panel).steps.filter_map(step => step.from),
  }
}

fn next_up(
  user: User,
  db: State,
  now: Moment,
  panel: Int,
  opening: Opening,
  sponsor: Sponsor,
) -> NextUp {
  contact = access.contact(user, db, sponsor.id)
  NextUp {
    turn: offers.turn_of(db, panel, opening, sponsor),
    name: sponsor.name,
    first_year: sponsor.first_year(),
    extra_cost: db.extra_cost(sponsor.panel(), panel),
    person: contact.person,
    phone: contact.phone,
    email: contact.email,
    offer: opening.offer.map(offer => offer_made(db, now, offer)),
    overtaken_by: db.overtaker(panel, opening).map(first => Text(first.name)),
  }
}

fn offer_made(db: State, now: Moment, offer: Offer) -> OfferMade {
  OfferMade {
    at: offer.made_at,
    by: account.name_of(db, offer.made_by),
    is_overdue: not offer.is_accepted and now - offer.made_at >= patience,
  }
}
