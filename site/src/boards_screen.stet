// The first screen: the rink, and what needs doing.
import icons { Icon }
import ../../share/rink { season_label }
import ../../src/account
import ../../src/boards { Boards }
import ./layout { Shell }
import ./lay_out_form { LayOutForm }
import ./rink_drawing { Arrow, Legend, Rink, TileLink }
import ./vacancy_card { VacancyCard }
import ./wording { dollars }

view BoardsScreen() at "/" in Shell {
  live me = await Server.account.me()
  live boards = await Server.boards.all()

  <title>"The boards"</title>
  if @boards.season is some(season) {
    <main class="flow">
      <header>
        <hgroup><h1>"The boards"</h1><p>"{season_label(season)} season"</p></hgroup>
        if not @boards.vacancies.is_empty() {
          <a class="button" href="#open"><Icon name={icons.arrow_down}/>"Who to call"</a>
        }
      </header>
      if @me.is_manager {
        <BlankPanels count={@boards.tiles.count(tile => tile.state is :blank)}/>
      }
      <Totals boards={@boards}/>
      <Rink tiles={@boards.tiles} arrows={next_moves(@boards)}>
        view panel(tile) { <TileLink tile={tile}/> }
      </Rink>
      <Legend>
        <li><Icon name={icons.check} class="tile-check"/>"Renewed"</li>
        <li><Icon name={icons.move_right} class="legend-arrow"/>"Next to move"</li>
      </Legend>
      <section id="open">
        <h2>"Open panels"</h2>
        if @boards.vacancies.is_empty() {
          <p class="empty">
            "No panel is open. Choose any panel to see who would move if its sponsor left."
          </p>
        }
        <div class="vacancies">
          for vacancy in @boards.vacancies {
            <VacancyCard vacancy={vacancy} is_manager={@me.is_manager}>
              <a
                class="end"
                href="/panels/{vacancy.panel}"
                aria-label="See the line for panel {vacancy.panel}"
              >
                "See the line"
              </a>
            </VacancyCard>
          }
        </div>
      </section>
    </main>
  } else {
    <main class="flow narrow">
      <h1>"Start the book"</h1>
      if @me.is_manager {
        <LayOutForm/>
      } else {
        <p class="empty">"The rink manager hasn't laid out the boards yet."</p>
      }
    </main>
  }
}

fn next_moves(boards: Boards) -> List<Arrow> {
  boards.vacancies
    .filter(vacancy => vacancy.wait is none)
    .filter_map(vacancy => Arrow { from: try vacancy.next?.turn.from, to: vacancy.panel })
}

view BlankPanels(count: Int) {
  if count > 0 {
    <div class="alert primary row">
      <p>
        "{count.with_noun("panel has", "panels have")} no sponsor entered. Choose one to fill it in, or paste in the old book."
      </p>
      <a class="button primary end" href="/sponsors/paste">"Paste from a spreadsheet"</a>
    </div>
  }
}

view Totals(boards: Boards) {
  renewed = boards.tiles.filter(tile => tile.state is :renewed)
  to_renew = boards.tiles.count(tile => tile.state is :to_renew)
  on_offer = boards.tiles.count(tile => tile.state is :on_offer)

  <dl class="stats">
    <div>
      <dt>"Renewed"</dt>
      <dd>"{renewed.size} of {renewed.size + to_renew}"</dd>
      <dd>"{to_renew} still to ask"</dd>
    </div>
    <div>
      <dt>"Committed"</dt>
      <dd>{dollars(renewed.sum(tile => tile.price))}</dd>
      <dd>"of {dollars(boards.tiles.sum(tile => tile.price))} for a full rink"</dd>
    </div>
    <div>
      <dt>"Open panels"</dt><dd>"{boards.vacancies.size}"</dd><dd>"{on_offer} on offer"</dd>
    </div>
    <div><dt>"Newcomers"</dt><dd>"{boards.newcomers}"</dd><dd>"on the waiting list"</dd></div>
  </dl>
}
