// How the rows of the book agree with one another. Each rule is here twice: as a spec, which
// rules.stet proves that every mutation keeps, and as the check that runs before a change is saved.
part of state

pub spec fn State.is_sound(self) -> Bool {
  @has_ids_as_keys()
    and @has_one_sponsor_to_a_panel()
    and @has_empty_openings()
    and @has_wanted_offers()
    and @has_used_panels()
    and @has_issued_tickets()
}

pub proof fn new_book_is_sound() { claim State {}.is_sound() }

spec fn State.has_ids_as_keys(self) -> Bool {
  every id, sponsor in @sponsors.contents() { sponsor.id == id }
}

spec fn State.has_one_sponsor_to_a_panel(self) -> Bool {
  every a, one in @sponsors.contents() {
    every b, other in @sponsors.contents() {
      if one.panel() is some(panel) and other.panel() == panel { a == b }
    }
  }
}

spec fn State.has_empty_openings(self) -> Bool {
  every _, sponsor in @sponsors.contents() {
    if sponsor.panel() is some(panel) { @openings.row(panel) is none }
  }
}

spec fn State.has_wanted_offers(self) -> Bool {
  every panel, opening in @openings.contents() {
    if opening.offer is some(offer) {
      @sponsors.row(offer.sponsor_id)?.wants(panel) == true
        and not opening.passed.has(offer.sponsor_id)
    }
  }
}

spec fn State.has_used_panels(self) -> Bool {
  held_ones_exist = every _, sponsor in @sponsors.contents() {
    if sponsor.panel() is some(panel) { @panels.row(panel) is not none }
  }

  held_ones_exist and every panel, _ in @openings.contents() { @panels.row(panel) is not none }
}

spec fn State.has_issued_tickets(self) -> Bool {
  every _, sponsor in @sponsors.contents() {
    if sponsor.place is :waiting(wait) { wait.ticket <= @last_ticket }
  }
}

// A sponsor can be entered on such a panel without making the book unsound.
pub spec fn State.is_blank(self, panel: Int) -> Bool {
  @panels.row(panel) is not none
    and @openings.row(panel) is none
    and every _, sponsor in @sponsors.contents() { sponsor.panel() != panel }
}

// ## The checks
// A rink is small, so these look at every panel in use. Only the first walks the waiting list,
// which may be long.

fn are_ids_and_tickets_right(book: State) -> Bool {
  claim result == (book.has_ids_as_keys() and book.has_issued_tickets())

  for row in book.sponsors.all() {
    sponsor = row.value()
    if sponsor.id != row.key() { return false }
    if sponsor.place is :waiting(wait) and wait.ticket > book.last_ticket { return false }
  }

  true
}

fn are_holders_alone(book: State) -> Bool {
  claim result == book.has_one_sponsor_to_a_panel()

  held = held_panels(book)
  held.all(((a, panel)) => held.all(((b, other)) => panel != other or a == b))
}

fn are_open_panels_empty(book: State) -> Bool {
  claim result == book.has_empty_openings()

  held_panels(book).all(((_, panel)) => not book.openings.has(panel))
}

fn are_offers_wanted(book: State) -> Bool {
  claim result == book.has_wanted_offers()

  book.openings.all().to_list().all(((panel, opening)) => {
    offer = opening.offer else return true
    sponsor = book.sponsors.get(offer.sponsor_id) else return false
    sponsor.wants(panel) and not opening.passed.has(offer.sponsor_id)
  })
}

fn do_used_panels_exist(book: State) -> Bool {
  claim result == book.has_used_panels()

  held_panels(book).all(((_, panel)) => book.panels.has(panel))
    and book.openings.all().keys().all(panel => book.panels.has(panel))
}

// Each panel that's held, after its sponsor's key. The index leaves out the waiting list.
fn held_panels(book: State) -> List<(Text, Int)> {
  claim every id, sponsor in book.sponsors.contents() {
    if sponsor.panel() is some(panel) { result.has((id, panel)) }
  }

  claim every pair in result { book.sponsors.row(pair.0)?.panel() == pair.1 }

  rows = book.sponsors.all_by(it => it.panel).to_list()
  rows.filter_map(((id, sponsor)) => sponsor.panel().map(panel => (copy id, panel)))
}
