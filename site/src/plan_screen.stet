// One plan for all the open panels.
import icons { Icon }
import extra/data_table
import ../../share/rink { max_panels_on_wall, Wall }
import ../../src/account
import ../../src/plan { Plan, PossibleLeaver, Sign }
import ./agreed_moves { RecordAgreed }
import ./layout { Shell }
import ./planned_offers { MakeOffers }
import ./rink_drawing { Legend, Rink, TileLink }
import ./step_views { numbered_arrows, StepItem }
import ./wording { dollars }

// `leaving` has the ids of the ticked sponsors, separated by spaces.
view PlanScreen(edit leaving: Text = "") at "/plan" in Shell {
  live me = await Server.account.me()
  live shown = await Server.plan.show(ids_in(@leaving))
  live leavers = @shown.holders.filter(holder => holder.is_leaving)

  <title>"The plan"</title>
  <main class="flow">
    <header>
      <hgroup>
        <h1>"The plan"</h1>
        <p>"All the open panels together, if everyone who is asked says yes"</p>
      </hgroup>
      <MakeOffers
        planned={@shown.to_offer}
        is_primary={not @me.is_manager or @shown.to_record.is_empty()}
      />
      if @me.is_manager { <RecordAgreed agreed={@shown.to_record}/> }
    </header>
    <Ticks holders={@shown.holders} leaving={edit @leaving}/>
    if not @leavers.is_empty() {
      <div class="alert warning row supposing" role="status">
        <p>
          "Supposing the departure of {wording.listed(@leavers.map(it => it.name))}. Nothing has been recorded."
        </p>
        <button class="end" on.click={@leaving = ""}>"Clear the ticks"</button>
      </div>
    }
    <Totals shown={@shown}/>
    <Rink tiles={@shown.tiles} arrows={numbered_arrows(@shown.steps.map(it => (it.from, it.to)))}>
      view panel(tile) { <TileLink tile={tile}/> }
    </Rink>
    <Legend>
      <li>
        <Icon name={icons.move_right} class="legend-arrow"/>
        "A step. A newcomer's starts on the ice."
      </li>
    </Legend>
    <div class="halves">
      <Steps shown={@shown}/>
      if not @shown.signs.is_empty() { <Signs signs={@shown.signs}/> }
    </div>
  </main>
}

fn ids_in(leaving: Str) -> List<Text> { leaving.words().list().map(id => Text(id)) }

view Ticks(holders: List<PossibleLeaver>, edit leaving: Text) {
  fn set_ticked(id: Str, is_ticked: Bool) {
    var ids = ids_in(@leaving).filter(other => other != id)
    if is_ticked { ids.push(id) }
    @leaving = ids.join(" ")
  }

  if not holders.is_empty() {
    <details>
      <summary>"What if they leave?"</summary>
      <fieldset class="ticks">
        <legend>"Tick the sponsors who might not renew"</legend>
        for holder in holders {
          <label>
            <input
              type="checkbox"
              checked={ids_in(@leaving).has(holder.id)}
              on.change={set_ticked(holder.id, checked)}
            />
            "{holder.name} ({holder.panel})"
          </label>
        }
      </fieldset>
    </details>
  }
}

view Totals(shown: Plan) {
  <dl class="stats">
    <div><dt>"Now"</dt><dd>{dollars(shown.total_now)}</dd><dd>"for the held panels"</dd></div>
    <div>
      <dt>"Afterwards"</dt><dd>{dollars(shown.total_after)}</dd><dd>"at today's prices"</dd>
    </div>
  </dl>
}

view Steps(shown: Plan) {
  <section>
    <h2>"Steps"</h2>
    if shown.steps.is_empty() {
      <p class="empty">
        if shown.left_open.is_empty() {
          "No panel is open, so there's nothing to plan."
        } else {
          "Nobody is in line for any open panel, so nobody would move."
        }
      </p>
    } else {
      <ol class="chain">
        for index, step in shown.steps key index {
          <StepItem
            id="step-{index + 1}"
            sponsor_id={step.sponsor_id}
            name={step.name}
            from={step.from}
            to={step.to}
          >
            if step.is_agreed { <span class="badge success">"Agreed"</span> }
            if step.is_offered { <span class="badge warning">"Offered"</span> }
            <small>{wording.move(step.from, step.to)}</small>
          </StepItem>
        }
      </ol>
    }
    if not shown.steps.is_empty() or not shown.left_open.is_empty() {
      <p class="chain-end muted">{wording.left_open(shown.left_open)}</p>
    }
  </section>
}

view Signs(signs: List<Sign>) {
  live columns = [
    data_table.column("name", "Business", sortable: false, cell_class: "sign-name"),
    data_table.column("from", "Now", sortable: false),
    data_table.column("to", "Afterwards", sortable: false),
    data_table.column("extra_cost", "Price", sortable: false),
  ]

  // No two signs end on one panel, so they all fit on one page.
  live query = data_table.Query { page_size: Wall.all.size * max_panels_on_wall }
  live table = data_table.table(signs, sign => sign.sponsor_id, @columns, @query)

  <section>
    <h2>"Signs to move"</h2>
    <data_table.Table table={@table} label="Signs to move" cards={false}>
      view cell(sign, field) {
        match field {
          "name" => <a href="/sponsors/{sign.sponsor_id}">{sign.name}</a>
          "from" => if sign.from is some(panel) { "{panel}" } else { "New" }
          "to" => "{sign.to}"
          else => "{wording.more_or_less(sign.extra_cost)}"
        }
      }
    </data_table.Table>
  </section>
}
