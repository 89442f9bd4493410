// The boards as a whole, for the first screen and the drawing of the rink.
import server/backend { User }
import ../share/rink { Grade, Wall, Year }
import ./state { State }

pub data Tile { key number: Int, wall: Wall, grade: Grade }

// The tiles are in the order of their numbers.
pub data Boards { season: Year?, tiles: List<Tile> }

export query all(_: User, db: State) -> Boards {
  tiles = db.panels.all().map(row => {
    panel = row.value()
    Tile { number: row.key(), wall: panel.wall, grade: panel.grade }
  })

  Boards { season: db.season, tiles }
}
