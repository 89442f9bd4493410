// The rink from above, with a tile for each panel around the ice.
import ../../share/rink { Wall }
import ../../src/boards { Tile }

pub view Rink(tiles: List<Tile>) {
  <div class="rink">
    for wall in Wall.all key wall {
      <ul class="wall wall-{wall.name}" aria-label={wall.label}>
        for tile in tiles if tile.wall == wall {
          <li class="tile"><span class="tile-number">"{tile.number}"</span></li>
        }
      </ul>
    }
  </div>
}
