// Apart from today's version numbers, all of this exists only so that earlier releases' books still
// open. Those let a name, contact, phone or email have line breaks, which become spaces as each row
// is read.
part of sponsor

import server/store
import ./typed_details { contact_on_one_line, on_one_line }

// ## Sponsors

pub Sponsor is store.Row {
  version = 2

  fn upgrade(take old: SponsorV1) -> Sponsor {
    SponsorV1 { id, name, place, wishes, left_in, has_moved } = take old
    Sponsor { id, name: name_on_one_line(name), place, wishes, left_in, has_moved }
  }
}

data SponsorV1 {
  id: Text,
  name: BusinessName,
  place: Place,
  wishes: List<Int> = [],
  left_in: Year? = none,
  has_moved: Bool = false,
}

pub SponsorV1 is store.Row

// The result always fits, as with `contact_on_one_line`. Unlike a typed name, it isn't trimmed.
fn name_on_one_line(name: BusinessName) -> BusinessName {
  BusinessName.of(on_one_line(name)) else name
}

// ## Contacts

pub Contact is store.Row {
  version = 2

  fn upgrade(take old: ContactV1) -> Contact {
    Contact {
      person: contact_on_one_line(old.person),
      phone: contact_on_one_line(old.phone),
      email: contact_on_one_line(old.email),
      notes: old.notes,
    }
  }
}

data ContactV1 {
  person: ContactLine = "",
  phone: ContactLine = "",
  email: ContactLine = "",
  notes: ContactNotes = "",
}

pub ContactV1 is store.Row
