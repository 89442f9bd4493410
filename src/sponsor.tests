// In tests, a sponsor's id is their name.
pub fn placed(name: BusinessName, first_year: Year, panel: Int, wishes: List<Int> = []) -> Sponsor {
  Sponsor { id: name, name, place: :placed(Spot { panel, first_year }), wishes }
}

pub fn newcomer(name: BusinessName, ticket: Int) -> Sponsor {
  Sponsor { id: name, name, place: :waiting(Wait { ticket, since: Moment.epoch() }) }
}

test "a move keeps the first year and the better wishes, and counts as renewing" {
  moved = placed("Ace", 1990, 9, wishes: [1, 2, 3]).moved_to(2, 2027)
  expect moved.spot() == Spot { panel: 2, first_year: 1990, renewed_for: 2027 }
  expect moved.wishes == [1]
}

test "a newcomer's first year is the season in which they get a panel" {
  moved = Sponsor { ..newcomer("Zed", 1), wishes: [1, 2] }.moved_to(9, 2027)
  expect moved.first_year() == 2027 and moved.wishes == [1, 2]
  expect moved.wants(1) and not moved.wants(3)
}

test "someone who has left has no panel, and wants none" {
  gone = Sponsor { ..each(placed("Ace", 1990, 9, wishes: [1]), newcomer("Zed", 1)), left_in: 2027 }
  expect gone.panel() is none and not gone.wants(1)
}
