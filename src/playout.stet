// Plays out all the open panels together, as if everyone who is asked says yes. Nothing here
// touches the store.
import ../share/rink { Year }
import ./line
import ./sponsor { Sponsor }
import ./state { Opening }

// `from` is none for a newcomer. An agreed step takes up a recorded yes, and an offered one takes
// up an offer with no yes yet.
pub data PlannedStep {
  sponsor_id: Text,
  name: Text,
  from: Int?,
  to: Int,
  is_agreed: Bool,
  is_offered: Bool,
}

// `left_open` is in the order of the panels' numbers.
pub data Playout { steps: List<PlannedStep>, left_open: List<Int> }

// How things stand partway through. `ranked` has the sponsors and the newcomers, by seniority.
data Book { ranked: List<Sponsor>, openings: Map<Int, Opening> }

// `prices` has each panel's price, by its number.
pub fn play(
  everyone: [Sponsor],
  openings: Map<Int, Opening>,
  prices: Map<Int, Int>,
  season: Year,
) -> Playout {
  claim terminates

  // The harm: a step puts a business on a panel that another is still on.
  claim if has_room(everyone, openings) {
    every done in 0..=result.steps.size {
      every panel: Int { count_after(everyone, result.steps[..done], panel) <= 1 }
    }
  }

  claim every step in result.steps {
    if step.is_agreed { is_yes_from(openings.get(step.to), step.sponsor_id) }
  }

  claim every step in result.steps {
    if step.is_offered { is_unanswered_by(openings.get(step.to), step.sponsor_id) }
  }

  var book = Book { ranked: everyone.filter(sponsor => sponsor.left_in is none), openings }
  line.sort_by_seniority(edit book.ranked)
  var steps = List<PlannedStep>()
  while book.next_move(prices) is some((index, to)) {
    invariant is_by_seniority(book.ranked)
    invariant every panel: Int {
      count_on(book.ranked, panel) == count_after(everyone, steps, panel)
    }

    invariant if has_room(everyone, openings) { has_room(book.ranked, book.openings) }
    invariant if has_room(everyone, openings) {
      every done in 0..=steps.size {
        every panel: Int { count_after(everyone, steps[..done], panel) <= 1 }
      }
    }

    invariant every panel: Int {
      is_same_or_ended(openings.get(panel), book.openings.get(panel))
    }

    invariant every step in steps {
      if step.is_agreed { is_yes_from(openings.get(step.to), step.sponsor_id) }
    }

    invariant every step in steps {
      if step.is_offered { is_unanswered_by(openings.get(step.to), step.sponsor_id) }
    }

    decreases (newcomer_count(book.ranked), wish_count(book.ranked))

    steps.push(book.imagine_move(index, to, season))
  }

  Playout { steps, left_open: book.openings.keys().sorted() }
}

// ## Who moves next, and where

// Returns the mover's place in `ranked`, and the panel that they take. No line has to be worked
// out, since the highest-ranking business that could be asked about any panel is first for all of
// its own.
fn Book.next_move(self, prices: Map<Int, Int>) -> (Int, Int)? {
  proved require is_by_seniority(@ranked)
  claim if result is some((index, to)) {
    0 <= index < @ranked.size and @has_turn(@ranked[index], to)
  }

  claim every other in @ranked {
    every panel: Int {
      if @has_turn(other, panel) {
        result is some((index, _)) and not line.goes_before(other, @ranked[index])
      }
    }
  }

  claim if result is some((index, to)) {
    every panel: Int {
      if @has_turn(@ranked[index], panel) { not @prefers(@ranked[index], panel, to, prices) }
    }
  }

  for index, business in @ranked {
    invariant every i in 0..index {
      every panel: Int { not @could_ask(@ranked[i], panel) }
    }

    if @choice_of(business, prices) is some(panel) { return (index, panel) }
  }

  none
}

fn Book.choice_of(self, business: Sponsor, prices: Map<Int, Int>) -> Int? {
  claim if result is some(choice) { @could_ask(business, choice) }
  claim every panel: Int {
    if @could_ask(business, panel) {
      result is some(choice) and not @prefers(business, panel, choice, prices)
    }
  }

  if not business.is_newcomer() {
    return business.wishes.first_where(panel => @could_ask(business, panel))
  }

  @openings.keys().filter(panel => @could_ask(business, panel)).min_by(panel => {
    offer = @openings[panel].offer
    wish = business.wishes.find(panel) else business.wishes.size
    (offer?.is_accepted != true, offer is none, wish, -prices[panel], panel)
  })
}

// Whether the panel is on offer to the business, or is on offer to nobody and has it in line.
fn Book.could_ask(self, business: Sponsor, panel: Int) -> Bool {
  opening = @openings.get(panel) else return false
  business.wants(panel) and match opening.offer {
    some(offer) => offer.sponsor_id == business.id
    none => not opening.passed.has(business.id)
  }
}

// ## What a move does

// This imitates `make_move` in moves.stet, on the plan's own picture of the book.
fn Book.imagine_move(edit self, index: Int, to: Int, season: Year) -> PlannedStep {
  proved require is_by_seniority(@ranked)
  proved require 0 <= index < @ranked.size and @has_turn(@ranked[index], to)
  spec was = (old @ranked)[index]
  claim is_by_seniority(@ranked)
  claim result.sponsor_id == was.id and result.from == was.panel() and result.to == to
  claim result.is_agreed == is_yes_from((old @openings).get(to), result.sponsor_id)
  claim result.is_offered == is_unanswered_by((old @openings).get(to), result.sponsor_id)
  claim every panel: Int {
    count_on(@ranked, panel)
      == count_on(old @ranked, panel)
        + (if panel == to { 1 } else { 0 })
        - (if was.panel() == panel { 1 } else { 0 })
  }

  claim every panel: Int {
    @openings.has(panel) == (was.panel() == panel or (panel != to and (old @openings).has(panel)))
  }

  claim every panel: Int {
    is_same_or_ended((old @openings).get(panel), @openings.get(panel))
  }

  claim if was.is_newcomer() {
    newcomer_count(@ranked) < newcomer_count(old @ranked)
  } else {
    newcomer_count(@ranked) == newcomer_count(old @ranked)
      and wish_count(@ranked) < wish_count(old @ranked)
  }

  mover = copy @ranked[index]
  moved = mover.moved_to(to, season)
  taken = @openings.swap_remove(to) else panic("a move is onto an open panel")
  for panel, edit opening in @openings {
    if opening.offer?.sponsor_id == moved.id and not moved.wants(panel) { opening.offer = none }
  }

  @ranked[index] = moved
  if mover.panel() is some(freed) {
    @openings[freed] = Opening { since: Moment.epoch() }  // A plan has no dates.
  } else {
    move_up(edit @ranked, index)
  }

  is_agreed = taken.offer?.is_accepted == true
  is_offered = taken.offer?.is_accepted == false
  PlannedStep {
    sponsor_id: mover.id,
    name: mover.name,
    from: mover.panel(),
    to,
    is_agreed,
    is_offered,
  }
}

// A newcomer's rank only goes up, so the rest of a long waiting list needn't be sorted again.
fn move_up(edit ranked: List<Sponsor>, index: Int) {
  proved require 0 <= index < ranked.size
  proved require every i in index + 1..ranked.size {
    every j in 0..i { not line.goes_before(ranked[i], ranked[j]) }
  }

  claim is_by_seniority(ranked)
  claim is_permutation(ranked, old ranked)
  claim newcomer_count(ranked) == newcomer_count(old ranked)
  claim every panel: Int { count_on(ranked, panel) == count_on(old ranked, panel) }

  line.sort_by_seniority(edit ranked[..index + 1])
  prove is_permutation(ranked, old ranked)
}

// ## The rules, in the words of NOTES.md

// Whoever has an offer always wants its panel, in a sound book.
spec fn Book.has_turn(self, business: Sponsor, panel: Int) -> Bool {
  opening = @openings.get(panel) else return false
  if opening.offer is some(offer) {
    return offer.sponsor_id == business.id and business.wants(panel)
  }

  business.wants(panel) and not opening.passed.has(business.id) and every other in @ranked {
    if other.wants(panel) and not opening.passed.has(other.id) {
      not line.goes_before(other, business)
    }
  }
}

spec fn Book.prefers(self, business: Sponsor, a: Int, b: Int, prices: Map<Int, Int>) -> Bool {
  if business.is_newcomer() {
    (one, other) = (@openings.get(a)?.offer, @openings.get(b)?.offer)
    if (one?.is_accepted == true) != (other?.is_accepted == true) {
      return one?.is_accepted == true
    }

    if (one is none) != (other is none) { return one is not none }
  }

  match (business.wishes.find(a), business.wishes.find(b)) {
    (some(one), some(other)) => one < other
    (some(_), none) => true
    (none, some(_)) => false
    (none, none) => if prices.get(a) == prices.get(b) {
      a < b
    } else {
      (prices.get(a) else 0) > (prices.get(b) else 0)
    }
  }
}

spec fn is_yes_from(opening: Opening?, sponsor_id: Str) -> Bool {
  opening?.offer is some(offer) and offer.sponsor_id == sponsor_id and offer.is_accepted
}

spec fn is_unanswered_by(opening: Opening?, sponsor_id: Str) -> Bool {
  opening?.offer is some(offer) and offer.sponsor_id == sponsor_id and not offer.is_accepted
}

// No panel has two sponsors, and an open one has none.
pub spec fn has_room(businesses: [Sponsor], openings: Map<Int, Opening>) -> Bool {
  every panel: Int {
    count_on(businesses, panel) <= if openings.has(panel) { 0 } else { 1 }
  }
}

pub spec fn count_on(businesses: [Sponsor], panel: Int) -> Int {
  businesses.count(business => business.panel() == panel)
}

// How many are on the panel once these steps have been taken.
pub spec fn count_after(businesses: [Sponsor], steps: [PlannedStep], panel: Int) -> Int {
  count_on(businesses, panel)
    + steps.count(step => step.to == panel)
    - steps.count(step => step.from == panel)
}

// ## What each move keeps, and why they end

spec fn is_by_seniority(businesses: [Sponsor]) -> Bool {
  every i in 0..businesses.size {
    every j in 0..i { not line.goes_before(businesses[i], businesses[j]) }
  }
}

spec fn is_same_or_ended(was: Opening?, now: Opening?) -> Bool {
  now?.offer is none or now?.offer == was?.offer
}

spec fn newcomer_count(businesses: [Sponsor]) -> Int { businesses.count(it => it.is_newcomer()) }

spec fn wish_count(businesses: [Sponsor]) -> Int {
  claim result >= 0

  businesses.sum(business => business.wishes.size)
}
