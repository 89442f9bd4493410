// The rink from above, with a tile for each panel around the ice, and an arrow for each move.
import icons { Icon }
import ../../share/rink { Grade, Wall }
import ../../src/boards { Tile }
import ./rink_geometry { Curve, number_radius, Numbers, Point }

// `from` is none for a newcomer. `step` is the number that's written on it, if any.
pub data Arrow { from: Int?, to: Int, step: Int? = none }

// `panel` draws each tile's link or button, which should have a `TileFace` in it.
pub view Rink(tiles: List<Tile>, arrows: List<Arrow> = [], panel: view(Tile)) {
  <div class="rink-frame">
    <div class="rink">
      for wall in Wall.all key wall {
        <ul
          class="wall wall-{wall.name}"
          class.crowded={tiles.count(tile => tile.wall == wall) > 12}
          aria-label={wall.label}
        >
          for tile in tiles if tile.wall == wall {
            <li class="tile grade-{tile.grade.name} is-{tile.state.name}">panel(tile)</li>
          }
        </ul>
      }
      <Ice>
        <g class="wall-names">
          <text x="86" y="6">{Wall.benches.label}</text>
          <text transform="translate(194 36) rotate(90)">{Wall.away_end.label}</text>
          <text x="114" y="66">{Wall.stands.label}</text>
          <text transform="translate(6 36) rotate(-90)">{Wall.home_end.label}</text>
        </g>
        for i, (curve, step) in curves_for(tiles, arrows) key i {
          <Path curve={curve} step={step}/>
        }
      </Ice>
    </div>
  </div>
}

// Each arrow's curve, with its number.
fn curves_for(tiles: [Tile], arrows: [Arrow]) -> List<(Curve, Int?)> {
  var numbers = Numbers(), curves = List<(Curve, Int?)>()
  for arrow in arrows {
    curve = curve_for(tiles, arrow) else continue
    curves.push((if arrow.step is none { curve } else { numbers.place(curve) }, arrow.step))
  }

  curves
}

fn curve_for(tiles: [Tile], arrow: Arrow) -> Curve? {
  to = try point_for(tiles, arrow.to)
  from = arrow.from else return rink_geometry.entrance(to)
  rink_geometry.curve(try point_for(tiles, from), to)
}

fn point_for(tiles: [Tile], number: Int) -> Point? {
  wall = (try tiles.first_where(tile => tile.number == number)).wall
  neighbors = tiles.filter(tile => tile.wall == wall)
  rink_geometry.in_front_of(
    wall,
    try neighbors.find_where(tile => tile.number == number),
    neighbors.size,
  )
}

pub view TileLink(tile: Tile, ...a) {
  <a href="/panels/{tile.number}" aria-label={describe(tile)} ...><TileFace tile={tile}/></a>
}

pub view TileFace(tile: Tile) {
  <span class="tile-number">"{tile.number}"</span>
  if tile.state is :renewed { <Icon name={icons.check} class="tile-check"/> }
  <span class="tile-name">{tile.sponsor else tile.state.label}</span>
}

pub fn describe(tile: Tile) -> Text {
  who = if tile.sponsor is some(name) { "{name}, " } else { "" }
  "Panel {tile.number}: {who}{tile.state.label}"
}

// `children` is for the items that only some screens need.
pub view Legend(children: view()) {
  <ul class="legend">
    for grade in Grade.all key grade {
      <li><span class="swatch grade-{grade.name}"></span>{grade.label}</li>
    }
    children()
  </ul>
}

// A picture of the idea, for the sign-in screen.
pub view SampleChain() {
  stops = [
    rink_geometry.in_front_of(:benches, 4, 10),
    rink_geometry.in_front_of(:away_end, 2, 4),
    rink_geometry.in_front_of(:stands, 5, 10),
    rink_geometry.in_front_of(:home_end, 2, 4),
  ]

  <div>
    <Ice>
      for step in 1..4 key step {
        <Path curve={rink_geometry.curve(stops[step], stops[step - 1])} step={step}/>
      }
    </Ice>
  </div>
}

view Ice(children: view()) {
  <svg class="ice" viewBox="0 0 200 72" preserveAspectRatio="none" aria-hidden="true">
    <marker
      id="arrowhead"
      viewBox="0 0 6 6"
      refX="4"
      refY="3"
      markerWidth="4"
      markerHeight="4"
      orient="auto"
    >
      <path d="M0 0L6 3L0 6Z"/>
    </marker>
    <rect class="sheet" x="0.5" y="0.5" width="199" height="71" rx="14"/>
    <g class="markings">
      <path class="red" d="M13 1V71M187 1V71"/>
      <path class="red thick" d="M100 1V71"/>
      <path class="blue thick" d="M72 1V71M128 1V71"/>
      <path class="blue crease" d="M13 31a5 5 0 0 1 0 10M187 31a5 5 0 0 0 0 10"/>
      <circle class="blue" cx="100" cy="36" r="12"/>
      for x in [35, 165] key x {
        for y in [19, 53] key y {
          <circle class="red" cx="{x}" cy="{y}" r="12"/>
          <circle class="red thick" cx="{x}" cy="{y}" r="0.5"/>
        }
      }
    </g>
    children()
  </svg>
}

view Path(curve: Curve, step: Int?) {
  (from, bend, to, spot) = (curve.from, curve.bend, curve.to, curve.number_spot())

  <g class="move">
    <path d="M{from.x} {from.y}Q{bend.x} {bend.y} {to.x} {to.y}"/>
    <circle cx="{from.x}" cy="{from.y}" r="1.2"/>
    if step is some(number) {
      <circle cx="{spot.x}" cy="{spot.y}" r="{number_radius}"/>
      <text x="{spot.x}" y="{spot.y}">"{number}"</text>
    }
  </g>
}
