// The panels that a sponsor would rather have: a list to put in order, and a rink to pick them
// from.
import icons { Icon }
import extra/sortable { Sortable }
import ../../share/wish_order
import ../../src/boards { Tile }
import ../../src/directory { SponsorFile, Wish }
import ../../src/wishes
import ./rink_drawing { describe, Rink, TileFace }
import ./wording { dollars, place_in_line }

pub view WishEditor(file: SponsorFile, tiles: List<Tile>) {
  live id = file.standing.id
  live listed = as_dragged(
    file.wishes,
    Server.wishes.reorder.pending
      .filter(call => call.args.id == @id)
      .map(call => (call.args.panel, call.args.before)),
  )

  <section>
    <hgroup>
      <h2>"Would rather have"</h2>
      <p>
        if file.status is :waiting {
          "A newcomer is called about any open panel. These wishes count once they're on the boards."
        } else {
          "Choose panels on the rink, and drag the best to the top. After a move, they keep only the wishes above it."
        }
      </p>
    </hgroup>
    // The rink comes first, so that a new wish can't push it from under the next tap.
    <div class="halves wish-picker">
      <Rink tiles={tiles}>
        view panel(tile) { <TilePicker file={file} tile={tile}/> }
      </Rink>
      if @listed.is_empty() {
        // This is shorter than a wish. A page that's scrolled to its end would shift if it shrank.
        <p class="muted">"They haven't asked for any panel."</p>
      } else {
        <Sortable
          items={@listed}
          id={wish => wish.panel}
          name={wish => "Panel {wish.panel}"}
          label="Wishes"
          class="wishes"
          on.move={Server.wishes.reorder(@id, value.id, value.before)}
        >
          view row(wish) { <WishRow id={@id} wish={wish} tiles={tiles}/> }
        </Sortable>
      }
    </div>
  </section>
}

// Shows the drags that are still being saved, so that a row doesn't jump back meanwhile.
fn as_dragged(saved: [Wish], drags: [(Int, Int?)]) -> List<Wish> {
  var order = saved.map(wish => wish.panel)
  for drag in drags {
    order = wish_order.reordered(order, drag.0, drag.1) else order
  }

  saved.sorted_by(wish => order.find(wish.panel) else 0)
}

view WishRow(id: Text, wish: Wish, tiles: List<Tile>) {
  tile = tiles.first_where(it => it.number == wish.panel) else return

  <div class="wish">
    <div>
      <a href="/panels/{wish.panel}">"Panel {wish.panel}"</a>
      <small>
        "{tile.grade.label}, {dollars(tile.price)} · {tile.sponsor else tile.state.label}"
      </small>
    </div>
    <span class="badge" class.primary={wish.ahead == 0}>{place_in_line(wish.ahead)}</span>
    <button
      class="icon ghost"
      aria-label="Remove the wish for panel {wish.panel}"
      on.click={await Server.wishes.remove(id, wish.panel)}
    >
      <Icon name={icons.x}/>
    </button>
  </div>
}

// This only adds. Removing a wish can end an offer, so a stray tap on a small tile mustn't do it.
view TilePicker(file: SponsorFile, tile: Tile) {
  live is_theirs = file.standing.panel == tile.number
  live is_wished = file.wishes.any(wish => wish.panel == tile.number)

  <button
    class="plain"
    class.wished={@is_wished}
    title={describe(tile)}
    aria-label="Ask for panel {tile.number}"
    aria-current={if @is_theirs { "true" }}
    disabled={@is_theirs or @is_wished}
    on.click={await Server.wishes.add(file.standing.id, tile.number)}
  >
    <TileFace tile={tile}/>
  </button>
}
