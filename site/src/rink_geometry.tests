import random

fn placed(curves: [Curve]) -> List<Curve> {
  var numbers = Numbers()
  curves.map(wanted => numbers.place(wanted))
}

fn do_numbers_touch(curves: [Curve]) -> Bool {
  spots = curves.map(it => it.number_spot())
  spots.any(a => spots.count(b => (a.x - b.x).hypot(a.y - b.y) <= 2.0 * number_radius + 1.0) > 1)
}

fn on_benches(panel: Int) -> Point { in_front_of(:benches, panel - 1, 10) }

test "a number stays in the middle if it has room, and otherwise slides along its arrow" {
  wanted = [curve(in_front_of(:away_end, 1, 4), on_benches(6)), curve(on_benches(9), on_benches(7))]
  drawn = placed(wanted)
  expect do_numbers_touch(wanted) and not do_numbers_touch(drawn)
  expect drawn[0] == wanted[0] and drawn[1].bend == wanted[1].bend
}

test "twenty numbers are kept apart, and each arrow keeps its ends, however few the panels" {
  var dice = random.new(each(1..=50))
  panels = List.filled_by(each(1, 2, 5, 28), _ => {
    in_front_of(dice.choice(Wall.all) else never, dice.below(20), 20)
  })

  wanted = List.filled_by(20, _ => {
    (from, to) = (dice.choice(panels) else never, dice.choice(panels) else never)
    if from == to { entrance(to) } else { curve(from, to) }
  })

  drawn = placed(wanted)
  expect not do_numbers_touch(drawn)
  expect drawn.map(it => (it.from, it.to)) == wanted.map(it => (it.from, it.to))
}

test "once the ice is full, an arrow is drawn as it is" {
  wanted = entrance(on_benches(1))
  expect placed(List.filled(3_000, wanted)).last() == wanted
}
