// Where things go on the drawing of the ice. Each wall's panels share its length equally, and run
// clockwise.
import ../../share/rink { Wall }

pub const width = 200.0
pub const height = 72.0

pub data Point { x: F64, y: F64 }

// The point on the ice just in front of a wall's panel. `index` counts from 0.
pub fn in_front_of(wall: Wall, index: Int, count: Int) -> Point {
  (along, margin) = ((F64(index) + 0.5) / F64(count), 3.0)
  match wall {
    :benches => Point { x: along * width, y: margin }
    :away_end => Point { x: width - margin, y: along * height }
    :stands => Point { x: width - along * width, y: height - margin }
    :home_end => Point { x: margin, y: height - along * height }
  }
}

// A skater's path from one panel to another.
pub data Curve { from: Point, bend: Point, to: Point }

// It bends toward center ice, so that a move along one wall doesn't hide against the boards.
pub fn curve(from: Point, to: Point) -> Curve {
  straight = halfway(from, to)
  bend = Point {
    x: straight.x + (width / 2.0 - straight.x) * 0.25,
    y: straight.y + (height / 2.0 - straight.y) * 0.75,
  }

  Curve { from, bend, to }
}

// A newcomer comes from no panel, so skates straight in from partway to center ice.
pub fn entrance(to: Point) -> Curve {
  from = Point { x: to.x + (width / 2.0 - to.x) * 0.25, y: to.y + (height / 2.0 - to.y) * 0.6 }
  Curve { from, bend: halfway(from, to), to }
}

pub fn Curve.middle(self) -> Point { halfway(halfway(@from, @to), @bend) }

fn halfway(a: Point, b: Point) -> Point { Point { x: (a.x + b.x) / 2.0, y: (a.y + b.y) / 2.0 } }

expect in_front_of(:benches, 0, 4) == Point { x: 25.0, y: 3.0 }
expect in_front_of(:away_end, 0, 2) == Point { x: 197.0, y: 18.0 }
expect in_front_of(:stands, 0, 4) == Point { x: 175.0, y: 69.0 }
expect in_front_of(:home_end, 0, 2) == Point { x: 3.0, y: 54.0 }
