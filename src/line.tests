import ./sponsor { newcomer, placed }

fn names(sponsors: [Sponsor]) -> List<Text> { sponsors.map(sponsor => Text(sponsor.name)) }

fn town() -> List<Sponsor> {
  [
    newcomer("Acme", 2),
    placed("Bolt", 2005, 5, wishes: [2, 1]),
    newcomer("Zed", 1),
    placed("Yew", 1990, 6, wishes: [1]),
    placed("Oldest", 1970, 7, wishes: [2]),
    Sponsor { ..placed("Gone", 1960, 8, wishes: [1]), left_in: 2026 },
  ]
}

test "the line has those who want the panel by first year, and then newcomers as they asked" {
  expect names(line_for(town(), 1)) == ["Yew", "Bolt", "Zed", "Acme"]
  expect names(line_for(town(), 3)) == ["Zed", "Acme"]
}

test "a tie goes by name, whatever its capitals and accents" {
  tied = ["Zamboni", "éclair", "Fern", "deli"].map(name => placed(name, 1999, 9, wishes: [1]))
  expect names(line_for(tied, 1)) == ["deli", "éclair", "Fern", "Zamboni"]
}

test "a stray space doesn't win a tie" {
  tied = ["Dunn  Towing", "Dunn Fuel"].map(name => placed(name, 1999, 9, wishes: [1]))
  expect next_in_line(tied, 1, [])?.name == "Dunn Fuel"
}

test "each pass gives the turn to the next in the line that's shown, until nobody is left" {
  var passed = List<Text>()
  for expected in line_for(town(), 1) {
    expect next_in_line(town(), 1, passed) == expected
    passed.push(expected.id)
  }

  expect next_in_line(town(), 1, passed) is none
  expect next_in_line([], 1, []) is none
}
