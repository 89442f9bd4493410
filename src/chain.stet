// What would follow from filling an open panel, if everyone who is asked says yes.
import ../share/rink { Year }
import ./line
import ./sponsor { Sponsor }

// `sponsor` is as they are just before this move, so their panel is the next to open.
pub data Move { sponsor: Sponsor, to: Int }

// `left_open` is the panel that nobody wants at the end. It's none if a newcomer takes the last
// one.
pub data Chain { moves: List<Move>, left_open: Int? }

// `taker` is who would take `panel`, which depends on its offer and its passes. The panels that
// open after it have neither. A sponsor can move twice, but always to a panel that they like
// better, so the chain ends.
pub fn follow(everyone: [Sponsor], panel: Int, taker: Sponsor?, season: Year) -> Chain {
  claim terminates
  claim starts_with_taker(result.moves, panel, taker)
  claim every i in 1..result.moves.size {
    follows_in_turn(everyone, result.moves[..i], result.moves[i], season)
  }

  claim result.left_open == last_freed(result.moves, panel)

  // The harm: the preview stops short, at a panel that someone is waiting for.
  claim if taker is not none and result.left_open is some(last) {
    every other in book_after(everyone, result.moves, season) { not other.wants(last) }
  }

  // A chain ends at its first newcomer, so the waiting list is only ranked once.
  newcomer = line.next_in_line(everyone.filter(sponsor => sponsor.is_newcomer()), panel, [])
  var sponsors = everyone.filter(sponsor => sponsor.panel() is not none)
  var moves = List<Move>(), open = panel, next = taker
  while next is some(mover) {
    invariant identical(sponsors, boards_after(everyone, moves, season))
    invariant every sponsor in sponsors { sponsor.panel() is not none }
    invariant last_freed(moves, panel) == open
    invariant if moves.is_empty() {
      identical(next, taker)
    } else {
      starts_with_taker(moves, panel, taker)
    }

    invariant every i in 1..moves.size { follows_in_turn(everyone, moves[..i], moves[i], season) }
    invariant moves.is_empty() or is_first_in_line(next, book_after(everyone, moves, season), open)
    decreases (if moves.is_empty() { 1 } else { 0 }, wish_count(sponsors))

    moves.push(Move { sponsor: mover, to: open })
    freed = mover.panel() else return Chain { moves, left_open: none }
    proof move_uses_a_wish(sponsors, mover, open, season)
    sponsors.retain(other => other.id != mover.id)
    sponsors.push(mover.moved_to(open, season))
    open = freed
    next = line.next_in_line(sponsors, open, []) else newcomer
  }

  Chain { moves, left_open: open }
}

// ## What a chain is

spec fn starts_with_taker(moves: [Move], panel: Int, taker: Sponsor?) -> Bool {
  first = moves.first() else return taker is none
  first.sponsor == taker and first.to == panel
}

spec fn last_freed(moves: [Move], panel: Int) -> Int? {
  if moves.last() is some(last) { last.sponsor.panel() } else { panel }
}

// The move fills the panel that the last one opened, with whoever would then be first in line.
spec fn follows_in_turn(everyone: [Sponsor], earlier: [Move], move: Move, season: Year) -> Bool {
  earlier.last()?.sponsor.panel() == move.to
    and is_first_in_line(move.sponsor, book_after(everyone, earlier, season), move.to)
}

spec fn is_first_in_line(chosen: Sponsor?, book: [Sponsor], panel: Int) -> Bool {
  first = chosen else return every other in book { not other.wants(panel) }
  book.has(first) and first.wants(panel) and every other in book {
    if other.wants(panel) { not line.goes_before(other, first) }
  }
}

spec fn book_after(everyone: [Sponsor], moves: [Move], season: Year) -> [Sponsor] {
  boards_after(everyone, moves, season) + everyone.filter(sponsor => sponsor.is_newcomer())
}

spec fn boards_after(everyone: [Sponsor], moves: [Move], season: Year) -> [Sponsor] {
  last = moves.last() else return everyone.filter(sponsor => sponsor.panel() is not none)
  boards_after(everyone, moves[..moves.size - 1], season)
      .filter(other => other.id != last.sponsor.id)
    + [last.sponsor.moved_to(last.to, season)]
}

// ## Why it ends

spec fn wish_count(sponsors: [Sponsor]) -> Int {
  claim result >= 0

  sponsors.sum(sponsor => sponsor.wishes.size)
}

proof fn move_uses_a_wish(sponsors: [Sponsor], mover: Sponsor, panel: Int, season: Year) {
  claim if sponsors.has(mover) and mover.wishes.has(panel) {
    wish_count(sponsors.filter(other => other.id != mover.id) + [mover.moved_to(panel, season)])
      < wish_count(sponsors)
  }

  filter_sum(sponsors, other => other.id != mover.id, sponsor => sponsor.wishes.size)
}
