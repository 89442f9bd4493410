// The manager's screen for the season, the prices and the panels.
import calls
import editing { Draft }
import widgets/dialog
import widgets/toasts
import ../../share/rink { Prices, season_label, Year }
import ../../src/boards { Tile }
import ../../src/setup
import ./layout { Field, Shell }
import ./panel_forms { AddPanel, EditPanel }
import ./rink_drawing { Legend, Rink, TileFace }

view SetupScreen() at "/setup" in Shell {
  live settings = await Server.setup.settings()
  live rink = await Server.boards.all()

  <title>"Rink setup"</title>
  <main class="flow">
    <h1>"Rink setup"</h1>
    <div class="halves even">
      <SeasonCard
        season={@settings.season}
        to_renew={@rink.tiles.count(tile => tile.state is :to_renew)}
      />
      <PricesForm prices={@settings.prices}/>
    </div>
    <Panels tiles={@rink.tiles}/>
  </main>
}

view Panels(tiles: List<Tile>) {
  var is_adding = false
  var chosen: Int? = none

  <section>
    <header>
      <hgroup>
        <h2>"Panels"</h2><p>"Choose one to change its grade, its wall or its note."</p>
      </hgroup>
      <button
        on.click={
          @is_adding = true
          @chosen = none
        }
      >
        "Add a panel"
      </button>
    </header>
    <Rink tiles={tiles}>
      view panel(tile) {
        <button
          class="plain"
          aria-label="Change panel {tile.number}"
          on.click={@chosen = tile.number}
        >
          <TileFace tile={tile}/>
        </button>
      }
    </Rink>
    <Legend/>
    if @is_adding { <AddPanel on.close={@is_adding = false}/> }
    if tiles.first_where(it => it.number == @chosen) is some(tile) {
      <EditPanel tile={tile} on.close={@chosen = none}/>
    }
  </section>
}

view SeasonCard(season: Year, to_renew: Int) {
  live decision = calls.deciding_on(season)
  live next = season_label(season + 1)

  fn start_next() {
    detail = "Every sponsor keeps their panel and their wishes, and has to renew again. This can't be undone."
    if await dialog.confirm("Start the {@next} season?", detail: detail, accept: "Start it") {
      await Server.setup.start_next_season(@decision.seen)
    }
  }

  <div class="card stack">
    <h2>"{season_label(season)} season"</h2>
    <p class="muted">
      if to_renew == 0 {
        "Every sponsor has answered."
      } else {
        "{to_renew.with_noun("sponsor has", "sponsors have")} yet to answer."
      }
      " When it's time to ask about {@next}, start the next season."
    </p>
    <p><button on.click={await start_next()}>"Start {@next}"</button></p>
  </div>
}

view PricesForm(prices: Prices) {
  var draft = Draft.of(prices)

  <form
    class="card"
    edits={edit @draft}
    key={1}
    on.submit={
      await Server.setup.set_prices(form)
      toasts.show("The prices were saved.", kind: :success)
    }
  >
    <h2>"A season's price, in dollars"</h2>
    <div class="row side-by-side">
      <Field label="Prime" inputmode="numeric" value={edit @draft.prime} required/>
      <Field label="Standard" inputmode="numeric" value={edit @draft.standard} required/>
      <Field label="Budget" inputmode="numeric" value={edit @draft.budget} required/>
    </div>
    <p><button>"Save the prices"</button></p>
  </form>
}
