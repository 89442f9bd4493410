// The businesses in the book, and their details.
import calls { Edit }
import unicode
import server/backend { Tx, User }
import ./access
import ./history
import ./sponsor { BusinessName, name_key, name_on_one_line, Place, Sponsor, Wait }
import ./state { Contact, contact_on_one_line, ContactLine, ContactNotes, State }

pub data Details {
  name: BusinessName,
  person: ContactLine = "",
  phone: ContactLine = "",
  email: ContactLine = "",
  notes: ContactNotes = "",
}

// Only the notes are saved with their line breaks.
fn Details.as_saved(self) -> Details {
  Details {
    name: name_on_one_line(@name),
    person: contact_on_one_line(@person),
    phone: contact_on_one_line(@phone),
    email: contact_on_one_line(@email),
    notes: @notes,
  }
}

fn Details.contact(self) -> Contact {
  Contact { person: @person, phone: @phone, email: @email, notes: @notes }
}

pub fn details_of(user: User, db: State, sponsor: Sponsor) -> Details {
  Contact { person, phone, email, notes } = access.contact(user, db, sponsor.id)
  Details { name: sponsor.name, person, phone, email, notes }
}

// What someone saw of a sponsor when they chose to take them off the boards, or to put them back.
pub data Standing { key id: Text, panel: Int?, has_left: Bool, revision: Text? }

pub fn standing(db: State, sponsor: Sponsor) -> Standing {
  Standing {
    id: sponsor.id,
    panel: sponsor.panel(),
    has_left: sponsor.left_in is not none,
    revision: history.sponsor_revision(db, sponsor.id),
  }
}

export mutation update(
  user: User,
  edit db: State,
  edit tx: Tx,
  id: Text,
  change: Edit<Details>,
) -> Details {
  sponsor = db.sponsor(id)
  typed = change.over(details_of(user, db, sponsor)).as_saved()
  name = name_to_save(user, db, sponsor, typed.name)
  db.contacts.put(id, access.seal(typed.contact()))

  // A name breaks ties in the line, so a new one goes in the history.
  if name != sponsor.name {
    db.sponsors.put(id, Sponsor { ..sponsor, name })
    history.add(edit db, edit tx, :entry, "{sponsor.name} was renamed {name}.", sponsor_id: id)
  }

  Details { ..typed, name }
}

// A saved name isn't checked again. An earlier release may have let in one that's now refused, and
// a volunteer couldn't mend it.
fn name_to_save(user: User, db: State, sponsor: Sponsor, typed: BusinessName) -> BusinessName {
  if typed == sponsor.name or unicode.trim(typed) == sponsor.name { return sponsor.name }
  access.check_may_rename_business(user)
  unused_name(db, sponsor.id, typed)
}

export mutation add_newcomer(_: User, edit db: State, edit tx: Tx, details: Details) -> Text {
  insert_newcomer(edit db, edit tx, details)
}

pub fn insert_newcomer(
  edit db: State,
  edit tx: Tx,
  details: Details,
  wishes: List<Int> = [],
) -> Text {
  _ = db.current_season()
  wait = take_ticket(edit db, tx.now)
  added = insert(edit db, edit tx, details, :waiting(wait), wishes)
  history.add(
    edit db,
    edit tx,
    :entry,
    "{added.name} joined the waiting list.",
    sponsor_id: added.id,
  )
  added.id
}

pub fn take_ticket(edit db: State, now: Moment) -> Wait {
  db.last_ticket += 1
  Wait { ticket: db.last_ticket, since: now }
}

pub fn insert(
  edit db: State,
  edit tx: Tx,
  details: Details,
  place: Place,
  wishes: [Int],
) -> Sponsor {
  spec has_room = match place {
    :placed(spot) => (old db).is_blank(spot.panel)
    :waiting(wait) => wait.ticket <= old db.last_ticket
  }

  claim if succeeds and has_room and (old db).is_sound() { db.is_sound() }

  (id, saved) = (tx.new_id(), details.as_saved())
  added = Sponsor { id, name: unused_name(db, id, saved.name), place, wishes: copy wishes }
  db.sponsors.insert(id, added)
  db.contacts.insert(id, access.seal(saved.contact()))
  added
}

// No two businesses share a name, so a tie on first year always has an answer.
fn unused_name(db: State, id: Str, typed: BusinessName) -> BusinessName {
  key = name_key(typed)
  if key.is_empty() { fail calls.invalid("Enter a name.", field: "name") }
  namesakes = db.sponsors.all_with_key(it => it.name, key).values()
  if namesakes.first_where(it => it.id != id) is some(other) {
    hint = if other.left_in is none {
      ""
    } else {
      " They left, and can rejoin from their own page."
    }

    fail calls.invalid("{other.name} is already in the book.{hint}", field: "name")
  }

  BusinessName.of(unicode.trim(typed)) else panic("a name is still one once it's trimmed")
}
