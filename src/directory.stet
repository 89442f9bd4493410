// The list of businesses, and each one's own page.
import fields
import server/backend { User }
import ../share/rink { Year }
import ./access
import ./line
import ./moves
import ./sponsor { Sponsor }
import ./sponsors { Standing }
import ./state { State }
import ./typed_details { Details }

pub type Status = to_renew | renewed | waiting | left

pub data Row {
  key id: Text,
  name: Text,
  status: Status,
  first_year: Int?,
  panel: Int?,
  wishes: List<Int>,
  person: Text,
  phone: Text,
  waiting_since: Moment?,
}

pub Row is fields.Fields

// The rows are in order of seniority.
pub data Directory { season: Year, rows: List<Row> }

export query list(user: User, db: State) -> Directory {
  season = db.current_season()
  rows = line.by_seniority(db.sponsors.all().values()).map(sponsor => {
    contact = access.contact(user, db, sponsor.id)
    Row {
      id: sponsor.id,
      name: sponsor.name,
      status: status(sponsor, season),
      first_year: sponsor.first_year(),
      panel: sponsor.panel(),
      wishes: if sponsor.left_in is none { sponsor.wishes } else { [] },
      person: contact.person,
      phone: contact.phone,
      waiting_since: if sponsor.place is :waiting(wait) { wait.since } else { none },
    }
  })

  Directory { season, rows }
}

// `ahead` is how many would be asked before them, or none if they've passed on this opening.
pub data Wish { key panel: Int, ahead: Int? }

pub data SponsorFile {
  standing: Standing,
  details: Details,
  season: Year,
  status: Status,
  first_year: Year?,
  wishes: List<Wish>,
  has_moved: Bool,
  offered: List<Int>,    // The panels that are on offer to them.
  undo_refusal: Text?,   // Why their departure can't be undone.
  may_bring_back: Bool,  // Whether this user may add them to the waiting list, if they've left.
}

export query one(user: User, db: State, id: Text) -> SponsorFile {
  (sponsor, season) = (db.sponsor(id), db.current_season())
  SponsorFile {
    standing: sponsors.standing(db, sponsor),
    details: sponsors.details_of(user, db, sponsor),
    season,
    status: status(sponsor, season),
    first_year: sponsor.first_year(),
    wishes: sponsor.wishes.map(panel => Wish { panel, ahead: count_ahead(db, id, panel) }),
    has_moved: sponsor.has_moved,
    offered: db.openings.all()
      .keys()
      .filter(panel => db.openings.get(panel)?.offer?.sponsor_id == id),
    undo_refusal: moves.undo_refusal(db, sponsor),
    may_bring_back: access.may_bring_back(user, db, sponsor),
  }
}

// Whoever has the offer goes first, whatever their first year.
fn count_ahead(db: State, id: Str, panel: Int) -> Int? {
  opening = db.openings.get(panel)
  passed = opening?.passed else []
  line.line_for(db.sponsors.all().values(), panel)
    .filter(other => not passed.has(other.id))
    .sorted_by(other => opening?.offer?.sponsor_id != other.id)
    .find_where(other => other.id == id)
}

fn status(sponsor: Sponsor, season: Year) -> Status {
  if sponsor.left_in is not none { return :left }
  if sponsor.is_newcomer() { return :waiting }
  if sponsor.has_renewed(season) { :renewed } else { :to_renew }
}
