import ./sponsor { newcomer, placed }

fn from_panel_one(sponsors: List<Sponsor>) -> Chain {
  follow(sponsors, 1, line.next_in_line(sponsors, 1, []), 2027)
}

fn steps(chain: Chain) -> List<Text> { chain.moves.map(move => "{move.sponsor.name} to {move.to}") }

test "each move opens a panel for the next, and a newcomer ends the chain" {
  chain = from_panel_one([
    placed("Ace", 1990, 5, wishes: [1]),
    placed("Bolt", 2000, 9, wishes: [1, 5]),
    placed("Cove", 2010, 7, wishes: [5]),
    newcomer("Acme", 2),
    newcomer("Zed", 1),
  ])

  expect steps(chain) == ["Ace to 1", "Bolt to 5", "Zed to 9"] and chain.left_open is none
}

test "a panel that nobody wants stays open" {
  expect from_panel_one([]) == Chain { moves: [], left_open: 1 }
  expect from_panel_one([placed("Ace", 1990, 5, wishes: [1])]).left_open == 5
}

test "a sponsor moves again for a better wish, but not for a worse one" {
  bolt = placed("Bolt", 2000, 9, wishes: [5])
  twice = from_panel_one([placed("Ace", 1990, 5, wishes: [9, 1]), bolt])
  expect steps(twice) == ["Ace to 1", "Bolt to 5", "Ace to 9"] and twice.left_open == 1
  once = from_panel_one([placed("Ace", 1990, 5, wishes: [1, 9]), bolt])
  expect steps(once) == ["Ace to 1", "Bolt to 5"] and once.left_open == 9
}

test "a chain can come back to the panel that it began with" {
  chain = from_panel_one([
    placed("Ace", 1990, 5, wishes: [9, 1]),
    placed("Bolt", 2000, 9, wishes: [1, 5]),
    newcomer("Zed", 1),
  ])

  expect steps(chain) == ["Ace to 1", "Bolt to 5", "Ace to 9", "Bolt to 1", "Zed to 5"]
}

type Small = Int where 1 <= it <= 6

test "every chain ends, and each move is onto the one panel that's empty" (
  lists: List<List<Small>>,
) {
  sponsors = List.filled_by(min(lists.size, 5), i => {
    placed(
      "Shop {i}",
      if i % 2 == 0 { 1990 } else { 1980 },
      i + 2,
      wishes: lists[i].map(it => Int(it)),
    )
  })

  chain = from_panel_one(sponsors)
  var holders = Map.of(sponsors, sponsor => (sponsor.panel() else never, sponsor.id))
  for move in chain.moves {
    expect not holders.has(move.to)
    expect holders.swap_remove(move.sponsor.panel() else never) == move.sponsor.id
    holders[move.to] = move.sponsor.id
  }

  expect chain.left_open is some(last) and not holders.has(last)
}
