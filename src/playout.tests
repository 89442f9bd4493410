import ./sponsor { newcomer, placed }
import ./state { Offer }

// Panel 3 is the dearest, and 1 is the cheapest.
const prices: List<(Int, Int)> = [(1, 400), (2, 600), (3, 900), (4, 600), (5, 600), (6, 600)]

fn steps(everyone: List<Sponsor>, gaps: List<(Int, Opening)>) -> List<Text> {
  play(everyone, Map.of(gaps, it => it), Map.of(prices, it => it), 2027).steps
    .map(step => "{step.name} to {step.to}{if step.is_agreed { ", agreed" } else { "" }}")
}

fn offered_steps(everyone: List<Sponsor>, gaps: List<(Int, Opening)>) -> List<Bool> {
  play(everyone, Map.of(gaps, it => it), Map.of(prices, it => it), 2027).steps
    .map(step => step.is_offered)
}

fn open(panel: Int, passed: List<Text> = []) -> (Int, Opening) {
  (panel, Opening { since: Moment.epoch(), passed })
}

fn offered(panel: Int, sponsor_id: Text, is_accepted: Bool = false) -> (Int, Opening) {
  offer = Offer { sponsor_id, made_at: Moment.epoch(), made_by: "ann", is_accepted }
  (panel, Opening { since: Moment.epoch(), offer })
}

fn accepted(panel: Int, sponsor_id: Text) -> (Int, Opening) {
  offered(panel, sponsor_id, is_accepted: true)
}

fn zed(wishes: List<Int> = []) -> Sponsor { Sponsor { ..newcomer("Zed", 1), wishes } }

test "nobody moves if no panel is open, or nobody is in line" {
  expect steps([], [open(1)]) == [] and steps([zed()], []) == []
  gone = Sponsor { ..placed("Ace", 1990, 5, wishes: [1]), left_in: 2027 }
  expect steps([gone, zed()], [open(1, passed: ["Zed"])]) == []
}

test "sponsors move by first year and then name, and then newcomers in waiting order" {
  everyone = [
    newcomer("Acme", 2),
    placed("Fern", 1990, 7, wishes: [1]),
    zed(),
    placed("élm", 1990, 8, wishes: [2]),
    placed("Yew", 1980, 9, wishes: [3]),
  ]

  costs = Map.of([1, 2, 3, 7, 8, 9], panel => (panel, 600))
  played = play(everyone, Map.of([open(1), open(2), open(3)], it => it), costs, 2027)
  expect played.steps.map(step => "{step.name} to {step.to}")
    == ["Yew to 3", "élm to 2", "Fern to 1", "Zed to 7", "Acme to 8"]
  expect played.left_open == [9]
}

test "a sponsor takes its highest wish, and its yes to a lower one then ends" {
  everyone = [placed("Ace", 1990, 5, wishes: [2, 1]), placed("Bolt", 2000, 6, wishes: [1])]
  expect steps(everyone, [accepted(1, "Ace"), open(2)]) == ["Ace to 2", "Bolt to 1"]
}

test "an offer keeps its panel from a senior sponsor, who takes it once it's given up" {
  everyone = [placed("Ace", 1990, 5, wishes: [1, 2]), placed("Bolt", 2000, 6, wishes: [3, 1])]
  expect steps(everyone, [accepted(1, "Bolt"), open(2)]) == ["Ace to 2", "Bolt to 1, agreed"]
  expect steps(everyone, [accepted(1, "Bolt"), open(2), open(3)])
    == ["Ace to 2", "Bolt to 3", "Ace to 1"]
}

test "a pass counts until the panel opens again" {
  everyone = [placed("Ace", 1990, 5, wishes: [1]), placed("Bolt", 2000, 6, wishes: [2, 1])]
  cove = placed("Cove", 2010, 2, wishes: [6])
  expect steps(everyone + [cove], [open(1, passed: ["Ace"])])
    == ["Bolt to 1", "Cove to 6", "Bolt to 2", "Ace to 1"]
}

test "a newcomer prefers a yes, an offer, a wish, a dear panel and a low number, in that order" {
  expect steps([zed([2])], [accepted(1, "Zed"), offered(2, "Zed"), open(3)])
    == ["Zed to 1, agreed", "Zed to 2"]
  expect steps([zed([2])], [offered(1, "Zed"), open(2), open(3)]) == ["Zed to 1", "Zed to 2"]
  expect steps([zed([2, 1])], [accepted(1, "Zed"), accepted(2, "Zed")]) == ["Zed to 2, agreed"]
  expect steps([zed([6, 1, 2])], [open(3), open(2), open(1)]) == ["Zed to 1"]
  expect steps([zed()], [open(1), open(2), open(3)]) == ["Zed to 3"]
  expect steps([zed()], [open(4), open(2), open(1)]) == ["Zed to 2"]
}

test "a newcomer who has moved ranks among that season's sponsors by name" {
  acme = Sponsor { ..newcomer("Acme", 1), wishes: [2] }

  // Zed's offer of panel 2 ends with its move, so both of the others then want that.
  everyone = [acme, placed("Bolt", 2027, 5, wishes: [2]), newcomer("Zed", 2)]
  expect steps(everyone, [open(1), offered(2, "Zed"), offered(3, "Zed")])
    == ["Acme to 1", "Zed to 3", "Acme to 2"]
}

test "two names that count as one go in the order that a panel's line has them" {
  (twin, other) =
    (Sponsor { ..newcomer("ACME", 1), wishes: [2] }, placed("Acme", 2027, 5, wishes: [2]))
  expect line.next_in_line([twin.moved_to(1, 2027), other], 2, [])?.name == "ACME"
  expect steps([twin, other, newcomer("Zed", 2)], [open(1), offered(2, "Zed"), offered(3, "Zed")])
    == ["ACME to 1", "Zed to 3", "ACME to 2"]
}

test "a step is offered only if it takes up an offer that has no yes yet" {
  expect offered_steps([zed([3])], [offered(1, "Zed"), open(3)]) == [true, false]

  // Ace's offer of panel 1 ends when it takes 2, and Bolt hasn't been asked.
  everyone = [placed("Ace", 1990, 5, wishes: [2, 1]), placed("Bolt", 2000, 6, wishes: [1])]
  expect offered_steps(everyone, [offered(1, "Ace"), accepted(2, "Ace")]) == [false, false]
}
