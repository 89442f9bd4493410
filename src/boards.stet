// The boards as a whole, for the first screen and the drawing of the rink.
import server/backend { User }
import ../share/rink { Grade, Wall, Year }
import ./access
import ./account
import ./offers { Turn }
import ./state { Opening, State }

pub data Tile { key number: Int, wall: Wall, grade: Grade }

pub data OfferMade { at: Moment, by: Text }

// The business to call about an open panel.
pub data NextUp {
  turn: Turn,
  name: Text,
  first_year: Year?,
  person: Text,
  phone: Text,
  email: Text,
  offer: OfferMade?,
}

// `next` is none if nobody is left in line.
pub data Vacancy { key panel: Int, since: Moment, next: NextUp? }

// The tiles and the vacancies are in the order of their numbers.
pub data Boards { season: Year?, tiles: List<Tile>, vacancies: List<Vacancy> }

export query all(user: User, db: State) -> Boards {
  tiles = db.panels.all().map(row => {
    panel = row.value()
    Tile { number: row.key(), wall: panel.wall, grade: panel.grade }
  })

  vacancies = db.openings.all().map(row => vacancy(user, db, row.key(), row.value()))
  Boards { season: db.season, tiles, vacancies }
}

pub fn vacancy(user: User, db: State, panel: Int, opening: Opening) -> Vacancy {
  next = db.taker(panel, opening).map(sponsor => {
    contact = access.contact(user, db, sponsor.id)
    NextUp {
      turn: offers.turn_of(panel, opening, sponsor),
      name: sponsor.name,
      first_year: sponsor.first_year(),
      person: contact.person,
      phone: contact.phone,
      email: contact.email,
      offer: opening.offer.map(offer => OfferMade {
        at: offer.made_at,
        by: account.name_of(db, offer.made_by),
      }),
    }
  })

  Vacancy { panel, since: opening.since, next }
}
