// Plays out all the open panels together, as if everyone who is asked says yes. Nothing here
// touches the store.
import ../share/rink { Year }
import ./line
import ./sponsor { Sponsor }
import ./state { Opening }

// `from` is none for a newcomer. An agreed step takes up a recorded yes.
pub data Step { sponsor_id: Text, name: Text, from: Int?, to: Int, is_agreed: Bool }

// `left_open` is in the order of the panels' numbers.
pub data Playout { steps: List<Step>, left_open: List<Int> }

// How things stand partway through. `ranked` has the sponsors and the newcomers, by seniority.
data Book { ranked: List<Sponsor>, openings: Map<Int, Opening> }

// `prices` has each panel's price, by its number.
pub fn play(
  everyone: [Sponsor],
  openings: Map<Int, Opening>,
  prices: Map<Int, Int>,
  season: Year,
) -> Playout {
  var book = Book { ranked: everyone.filter(sponsor => sponsor.left_in is none), openings }
  line.sort_by_seniority(edit book.ranked)
  var steps = List<Step>()
  while book.next_move(prices) is some((index, to)) {
    steps.push(book.make_move(index, to, season))
  }

  Playout { steps, left_open: book.openings.keys().sorted() }
}

// ## Who moves next, and where

// Returns the mover's place in `ranked`, and the panel that they take. No line has to be worked
// out, since the highest-ranking business that could be asked about any panel is first for all of
// its own.
fn Book.next_move(self, prices: Map<Int, Int>) -> (Int, Int)? {
  for index, business in @ranked {
    if @choice_of(business, prices) is some(panel) { return (index, panel) }
  }

  none
}

fn Book.choice_of(self, business: Sponsor, prices: Map<Int, Int>) -> Int? {
  if not business.is_newcomer() {
    return business.wishes.first_where(panel => @could_ask(business, panel))
  }

  @openings.keys().filter(panel => @could_ask(business, panel)).min_by(panel => {
    offer = @openings[panel].offer
    wish = business.wishes.find(panel) else business.wishes.size
    (offer?.is_accepted != true, offer is none, wish, -prices[panel], panel)
  })
}

// Whether the panel is on offer to the business, or is on offer to nobody and has it in line.
fn Book.could_ask(self, business: Sponsor, panel: Int) -> Bool {
  opening = @openings.get(panel) else return false
  business.wants(panel) and match opening.offer {
    some(offer) => offer.sponsor_id == business.id
    none => not opening.passed.has(business.id)
  }
}

// ## What a move does

fn Book.make_move(edit self, index: Int, to: Int, season: Year) -> Step {
  mover = copy @ranked[index]
  moved = mover.moved_to(to, season)
  taken = @openings.swap_remove(to) else panic("a move is onto an open panel")
  for panel, edit opening in @openings {
    if opening.offer?.sponsor_id == moved.id and not moved.wants(panel) { opening.offer = none }
  }

  @ranked[index] = moved
  if mover.panel() is some(freed) {
    @openings[freed] = Opening { since: Moment.epoch() }  // A plan has no dates.
  } else {
    // A newcomer's rank has gone up, so the rest of a long waiting list needn't be sorted again.
    line.sort_by_seniority(edit @ranked[..index + 1])
  }

  is_agreed = taken.offer?.is_accepted == true
  Step { sponsor_id: mover.id, name: mover.name, from: mover.panel(), to, is_agreed }
}
