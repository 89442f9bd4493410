// One panel: who has it, who is in line for it, and the moves that would follow.
import router
import ../../src/account
import ../../src/boards
import ../../src/history
import ../../src/offers
import ../../src/panels { Holder, InLine, PanelFile }
import ./blank_panel { BlankPanel }
import ./chain_views { Chain }
import ./history_screen { RecentHistory }
import ./layout { Shell }
import ./rink_drawing { Rink, TileLink }
import ./vacancy_card { VacancyCard }
import ./wording { dollars }

view PanelScreen(number: Int) at "/panels/{number}" in Shell {
  live me = await Server.account.me()
  live file = await Server.panels.one(number)
  live rink = await Server.boards.all()
  live past = await Server.history.list(none, number, none)
  live shown = @file.tile

  <title>"Panel {number}"</title>
  <main class="flow">
    <header>
      <hgroup>
        <h1>"Panel {number}"</h1>
        <p>
          "{@shown.wall.label} · {@shown.grade.label} · {dollars(@shown.price)} a season"
          if not @shown.note.is_blank() { " · {@shown.note}" }
        </p>
      </hgroup>
    </header>
    <div class="halves">
      if @file.vacancy is some(vacancy) {
        // A move leads on to the panel that it has opened.
        <VacancyCard
          vacancy={vacancy}
          is_manager={@me.is_manager}
          on.move={if value is some(freed) { router.push("/panels/{freed}") }}
        />
      } else if @file.holder is some(holder) {
        <HolderCard holder={holder} is_renewed={@shown.state is :renewed}/>
      } else if @me.is_manager {
        <BlankPanel number={number}/>
      } else {
        <p class="empty">"The rink manager hasn't entered who has this panel."</p>
      }
      <Rink tiles={@rink.tiles} arrows={chain_views.arrows(@file.preview)}>
        view panel(tile) {
          <TileLink tile={tile} aria-current={if tile.number == number { "page" }}/>
        }
      </Rink>
      <Line file={@file}/>
      <section>
        <hgroup>
          <h2>
            if @file.vacancy is none { "If it opened" } else { "What would follow" }
          </h2>
          <p>"A preview of this panel alone, in which everyone who is asked says yes."</p>
        </hgroup>
        <Chain preview={@file.preview}/>
      </section>
    </div>
    <RecentHistory page={@past} more="/history?panel={number}"/>
  </main>
}

view HolderCard(holder: Holder, is_renewed: Bool) {
  <div class="card caller">
    <p>
      if is_renewed {
        <span class="badge success">"Renewed"</span>
      } else {
        <span class="badge warning">"To renew"</span>
      }
    </p>
    <h3>{holder.name}</h3>
    if holder.first_year is some(year) { <p class="reason">"Sponsor since {year}."</p> }
    <p><a href="/sponsors/{holder.id}">"Renew, record a departure or change their wishes"</a></p>
  </div>
}

view Line(file: PanelFile) {
  turn = file.vacancy?.next?.turn

  <section>
    <hgroup>
      <h2>"Who's in line"</h2>
      <p>"By first year and then name. Newcomers come last."</p>
    </hgroup>
    if file.line.is_empty() { <p class="empty">"Nobody has asked for this panel."</p> }
    <ol class="list line">
      for hopeful in file.line {
        <li class.passed={hopeful.has_passed}>
          <div>
            <a href="/sponsors/{hopeful.id}">{hopeful.name}</a>
            <small>{credentials(hopeful)}</small>
          </div>
          if hopeful.has_passed {
            <span class="badge">"Passed"</span>
            <button
              class="small ghost"
              aria-label="Put {hopeful.name} back in line"
              on.click={await Server.offers.undo_pass(file.tile.number, hopeful.id)}
            >
              "Put back"
            </button>
          } else if turn is some(current) and current.sponsor_id == hopeful.id {
            <span class="badge primary">
              if current.stage is :to_offer { "Next" } else { "Has the offer" }
            </span>
          }
        </li>
      }
    </ol>
  </section>
}

fn credentials(hopeful: InLine) -> Text {
  who = match (hopeful.first_year, hopeful.panel) {
    (some(year), some(panel)) => "Since {year} · on panel {panel}"
    else => Text("Newcomer")
  }

  if hopeful.choice is some(choice) { "{who} · choice {choice}" } else { who }
}
