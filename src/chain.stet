// What would follow from filling an open panel, if everyone who is asked says yes.
import ../share/rink { Year }
import ./line
import ./sponsor { Sponsor }

// `sponsor` is as they are just before this move, so their panel is the next to open.
pub data Move { sponsor: Sponsor, to: Int }

// `left_open` is the panel that nobody wants at the end. It's none if a newcomer takes the last
// one.
pub data Chain { moves: List<Move>, left_open: Int? }

// `taker` is who would take `panel`, which depends on its offer and its passes. The panels that
// open after it have neither. A sponsor can move twice, but always to a panel that they like
// better, so the chain ends.
pub fn follow(everyone: [Sponsor], panel: Int, taker: Sponsor?, season: Year) -> Chain {
  var sponsors = within_reach(everyone)
  var moves = List<Move>(), open = panel, next = taker
  while next is some(mover) {
    moves.push(Move { sponsor: mover, to: open })
    freed = mover.panel() else return Chain { moves, left_open: none }
    sponsors.retain(other => other.id != mover.id)
    sponsors.push(mover.moved_to(open, season))
    open = freed
    next = line.next_in_line(sponsors, open, [])
  }

  Chain { moves, left_open: open }
}

// A chain ends at its first newcomer, so the rest of the waiting list needn't be ranked at each
// move.
fn within_reach(everyone: [Sponsor]) -> List<Sponsor> {
  var reached = everyone.filter(sponsor => sponsor.panel() is not none)
  newcomers = line.by_seniority(everyone.filter(sponsor => sponsor.is_newcomer()))
  if newcomers.first() is some(first) { reached.push(first) }
  reached
}
