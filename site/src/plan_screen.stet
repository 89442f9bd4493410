// One plan for all the open panels.
import icons { Icon }
import extra/data_table
import ../../share/rink { max_panels_on_wall, Wall }
import ../../src/plan { Plan, Sign }
import ../../src/playout { Step }
import ./chain_views { Hop }
import ./layout { Shell }
import ./rink_drawing { Arrow, Legend, Rink, TileLink }
import ./wording { dollars }

view PlanScreen() at "/plan" in Shell {
  live shown = await Server.plan.show()

  <title>"The plan"</title>
  <main class="flow">
    <header>
      <hgroup>
        <h1>"The plan"</h1>
        <p>"All the open panels together, if everyone who is asked says yes"</p>
      </hgroup>
    </header>
    <Totals shown={@shown}/>
    <Rink tiles={@shown.tiles} arrows={arrows(@shown.steps)}>
      view panel(tile) { <TileLink tile={tile}/> }
    </Rink>
    <Legend>
      <li>
        <Icon name={icons.move_right} class="legend-arrow"/>
        "A step. A newcomer's starts on the ice."
      </li>
    </Legend>
    <div class="halves">
      <Steps shown={@shown}/>
      if not @shown.signs.is_empty() { <Signs signs={@shown.signs}/> }
    </div>
  </main>
}

fn arrows(steps: [Step]) -> List<Arrow> {
  List.filled_by(steps.size, i => Arrow { from: steps[i].from, to: steps[i].to, step: i + 1 })
}

view Totals(shown: Plan) {
  <dl class="stats">
    <div><dt>"Now"</dt><dd>{dollars(shown.total_now)}</dd><dd>"for the held panels"</dd></div>
    <div>
      <dt>"Afterwards"</dt><dd>{dollars(shown.total_after)}</dd><dd>"at today's prices"</dd>
    </div>
  </dl>
}

view Steps(shown: Plan) {
  <section>
    <h2>"Steps"</h2>
    if shown.steps.is_empty() {
      <p class="empty">
        if shown.left_open.is_empty() {
          "No panel is open, so there's nothing to plan."
        } else {
          "Nobody is in line for any open panel, so nobody would move."
        }
      </p>
    } else {
      <ol class="chain">
        for index, step in shown.steps key index { <PlanStep number={index + 1} step={step}/> }
      </ol>
    }
    if not shown.steps.is_empty() or not shown.left_open.is_empty() {
      <p class="chain-end muted">{wording.left_open(shown.left_open)}</p>
    }
  </section>
}

view PlanStep(number: Int, step: Step) {
  <li id="step-{number}">
    <div>
      <a href="/sponsors/{step.sponsor_id}">{step.name}</a>
      if step.is_agreed { <span class="badge success">"Agreed"</span> }
      <small>
        if step.from is some(from) {
          "moves from panel {from} to panel {step.to}"
        } else {
          "takes panel {step.to} as a newcomer"
        }
      </small>
    </div>
    <Hop from={step.from} to={step.to}/>
  </li>
}

view Signs(signs: List<Sign>) {
  live columns = [
    data_table.column("name", "Business", sortable: false),
    data_table.column("from", "Now", sortable: false),
    data_table.column("to", "Afterwards", sortable: false),
    data_table.column("extra_cost", "Price", sortable: false),
  ]

  // No two signs end on one panel, so they all fit on one page.
  live query = data_table.Query { page_size: Wall.all.size * max_panels_on_wall }
  live table = data_table.table(signs, sign => sign.sponsor_id, @columns, @query)

  <section>
    <h2>"Signs to move"</h2>
    <data_table.Table table={@table} label="Signs to move" cards={false}>
      view cell(sign, field) {
        match field {
          "name" => <a href="/sponsors/{sign.sponsor_id}">{sign.name}</a>
          "from" => if sign.from is some(panel) { "{panel}" } else { "New" }
          "to" => "{sign.to}"
          else => "{wording.more_or_less(sign.extra_cost)}"
        }
      }
    </data_table.Table>
  </section>
}
