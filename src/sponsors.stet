// The businesses in the book, and their details.
import calls { Edit }
import server/backend { Tx, User }
import ./access
import ./history
import ./sponsor { name_key, Place, Sponsor, Wait }
import ./state { State }
import ./typed_details { Details }

pub fn details_of(user: User, db: State, sponsor: Sponsor) -> Details {
  Details.of(sponsor.name, access.contact(user, db, sponsor.id))
}

// What someone saw of a sponsor when they chose to take them off the boards, or to put them back.
pub data Standing { key id: Text, panel: Int?, has_left: Bool, revision: Text? }

pub fn standing(db: State, sponsor: Sponsor) -> Standing {
  Standing {
    id: sponsor.id,
    panel: sponsor.panel(),
    has_left: sponsor.left_in is not none,
    revision: history.sponsor_revision(db, sponsor.id),
  }
}

export mutation update(
  user: User,
  edit db: State,
  edit tx: Tx,
  id: Text,
  change: Edit<Details>,
) -> Details {
  sponsor = db.sponsor(id)
  typed = change.over(details_of(user, db, sponsor))
  contact = typed.clean_contact()
  db.contacts.put(id, access.seal(contact))
  if typed.keeps_name(sponsor.name) { return Details.of(sponsor.name, contact) }

  // A name breaks ties in the line, so a new one is the manager's to give, and goes in the history.
  access.check_may_rename_business(user)
  name = typed.clean_name()
  check_new_name(db, id, name)
  db.sponsors.put(id, Sponsor { ..sponsor, name })
  history.add(edit db, edit tx, :entry, "{sponsor.name} was renamed {name}.", sponsor_id: id)
  Details.of(name, contact)
}

export mutation add_newcomer(_: User, edit db: State, edit tx: Tx, details: Details) -> Text {
  insert_newcomer(edit db, edit tx, details)
}

pub fn insert_newcomer(
  edit db: State,
  edit tx: Tx,
  details: Details,
  wishes: List<Int> = [],
) -> Text {
  _ = db.current_season()
  wait = take_ticket(edit db, tx.now)
  added = insert(edit db, edit tx, details, :waiting(wait), wishes)
  history.add(
    edit db,
    edit tx,
    :entry,
    "{added.name} joined the waiting list.",
    sponsor_id: added.id,
  )
  added.id
}

pub fn take_ticket(edit db: State, now: Moment) -> Wait {
  db.last_ticket += 1
  Wait { ticket: db.last_ticket, since: now }
}

pub fn insert(
  edit db: State,
  edit tx: Tx,
  details: Details,
  place: Place,
  wishes: [Int],
) -> Sponsor {
  spec has_room = match place {
    :placed(spot) => (old db).is_blank(spot.panel)
    :waiting(wait) => wait.ticket <= old db.last_ticket
  }

  claim if succeeds and has_room and (old db).is_sound() { db.is_sound() }

  (id, name) = (tx.new_id(), details.clean_name())
  check_new_name(db, id, name)
  added = Sponsor { id, name, place, wishes: copy wishes }
  db.sponsors.insert(id, added)
  db.contacts.insert(id, access.seal(details.clean_contact()))
  added
}

// No two businesses share a name, so a tie on first year always has an answer. A saved name isn't
// checked again, since an earlier release may have let in one that's now refused.
fn check_new_name(db: State, id: Str, name: Str) {
  key = name_key(name)
  if key.is_empty() { fail calls.invalid("Enter a name.", field: "name") }
  namesakes = db.sponsors.all_with_key(it => it.name, key).values()
  other = namesakes.first_where(it => it.id != id) else return
  hint = if other.left_in is none { "" } else { " They left, and can rejoin from their own page." }
  fail calls.invalid("{other.name} is already in the book.{hint}", field: "name")
}
