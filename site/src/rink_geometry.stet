// Where things go on the drawing of the ice. Each wall's panels share its length equally, and run
// clockwise.
import ../../share/rink { Wall }

pub const width = 200.0
pub const height = 72.0

pub data Point { x: F64, y: F64 }

// The point on the ice just in front of a wall's panel. `index` counts from 0.
pub fn in_front_of(wall: Wall, index: Int, count: Int) -> Point {
  (along, margin) = ((F64(index) + 0.5) / F64(count), 3.0)
  match wall {
    :benches => Point { x: along * width, y: margin }
    :away_end => Point { x: width - margin, y: along * height }
    :stands => Point { x: width - along * width, y: height - margin }
    :home_end => Point { x: margin, y: height - along * height }
  }
}

// A skater's path from one panel to another. Its number goes `along` that part of the way.
pub data Curve { from: Point, bend: Point, to: Point, along: F64 = 0.5 }

// It bends toward center ice, so that a move along one wall doesn't hide against the boards.
pub fn curve(from: Point, to: Point) -> Curve {
  straight = halfway(from, to)
  bend = Point {
    x: straight.x + (width / 2.0 - straight.x) * 0.25,
    y: straight.y + (height / 2.0 - straight.y) * 0.75,
  }

  Curve { from, bend, to }
}

// A newcomer comes from no panel, so skates straight in from partway to center ice.
pub fn entrance(to: Point) -> Curve {
  from = Point { x: to.x + (width / 2.0 - to.x) * 0.25, y: to.y + (height / 2.0 - to.y) * 0.6 }
  Curve { from, bend: halfway(from, to), to }
}

pub fn Curve.number_spot(self) -> Point {
  toward(toward(@from, @bend, @along), toward(@bend, @to, @along), @along)
}

fn toward(a: Point, b: Point, part: F64) -> Point {
  Point { x: a.x + (b.x - a.x) * part, y: a.y + (b.y - a.y) * part }
}

fn halfway(a: Point, b: Point) -> Point { toward(a, b, 0.5) }

expect in_front_of(:benches, 0, 4) == Point { x: 25.0, y: 3.0 }
expect in_front_of(:away_end, 0, 2) == Point { x: 197.0, y: 18.0 }
expect in_front_of(:stands, 0, 4) == Point { x: 175.0, y: 69.0 }
expect in_front_of(:home_end, 0, 2) == Point { x: 3.0, y: 54.0 }

// ## Keeping the numbers apart

pub const number_radius = 4.2
const least_distance = 2.5 * number_radius

// Where the numbers have gone so far, and the spots of a grid that are still clear of them.
pub type Numbers { taken: List<Point>, clear: List<Point> }

// The 85 spots are over `least_distance` apart, so a number spoils four at most, and 20 always fit.
pub fn Numbers.new() -> Numbers {
  grid = List.filled_by(17 * 5, i => Point { x: F64(12 + i % 17 * 11), y: F64(14 + i / 17 * 11) })
  Numbers { taken: [], clear: grid }
}

// Slides the curve's number along it, away from the earlier ones. If there's no room on the curve,
// it's bent through the nearest clear spot. Once the ice is full, curves stay as they are.
pub fn Numbers.place(edit self, wanted: Curve) -> Curve {
  middle = wanted.number_spot()
  nearest = @clear.min_by(spot => distance(spot, middle)) else return wanted
  placed = [0.5, 0.6, 0.4, 0.7, 0.3]
      .map(along => Curve { ..wanted, along })
      .first_where(
        slid => @taken.all(other => distance(other, slid.number_spot()) >= least_distance)
      )
    else Curve { ..wanted, bend: toward(halfway(wanted.from, wanted.to), nearest, 2.0) }

  @taken.push(placed.number_spot())
  @clear.retain(spot => distance(spot, placed.number_spot()) >= least_distance)
  placed
}

fn distance(a: Point, b: Point) -> F64 { (a.x - b.x).hypot(a.y - b.y) }
