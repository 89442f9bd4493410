// A volunteer and the manager play long, random seasons against the server and against the model in
// model.tests. After each step, the two have to agree on what the screens show.
import calls { Edit, ExportCall, Seen }
import random
import server/scenarios { TestClient }
import ../share/rink { Grade, PanelNumber, Prices, Wall, Year }
import ./entries { NewEntry }
import ./main { play }
import ./model { Action, Business, Model, Outcome, Step, usual_grades }
import ./moves
import ./offers { Turn }
import ./panel_setup { NewPanel, PanelDetails }
import ./plan { Plan }
import ./sponsor { BusinessName }
import ./sponsors { Standing }
import ./typed_details { Details }
import ./vacancies { Vacancy }
import ./testing/accounts { invited, signed_in }
import ./testing/actions { details, making_planned, recording_agreed }
import ./testing/books { usual_prices }
import ./testing/lookups { business_id, file_of, plan_of, whose_turn }

const seed_count = 16
const season_length = 250

test "a random season goes as the model says" with scenarios {
  set_time_limit(4m)
  var dice = random.new(each(1..=seed_count))
  play(() => {
    var season = Season { manager: signed_in("manager"), volunteer: invited("val").0 }
    season.manager.send(Server.setup.lay_out(2026, 2, 1, usual_prices))
    for action in old_book { season.take_step(action) }
    for _ in 0..season_length { season.take_step(draw(edit dice, season.model)) }
    for panel in season.model.gaps.keys() { season.follow_preview(panel) }
  })
}

// The seasons would test nothing about a step that's always refused, or a state that's never
// reached.
test "the seasons succeed at each step, and reach the previews that are hard to get right" {
  var reached = List<Text>()
  for seed in 1..=seed_count {
    var dice = random.new(seed), model = Model {}
    for action in old_book { _ = model.apply(action) }
    for _ in 0..season_length {
      action = draw(edit dice, model)
      if model.apply(action) is :done { reached.push(action.step.name) }
      for panel, _ in model.gaps { reached.append(hard_previews(model, panel)) }
    }
  }

  previews: List<Text> = ["after a pass", "offer out of order", "several open", "moves twice"]
  wanted = Step.all.map(step => Text(step.name)) + previews
  expect wanted.filter(name => reached.count(it => it == name) < 3) == []
}

fn hard_previews(model: Model, panel: Int) -> List<Text> {
  movers = model.chain_from(panel).0.map(((mover, _)) => mover.number)
  if movers.size < 2 { return [] }
  in_line = model.line(panel)
  var found = List<Text>()
  if in_line.any(it => model.has_passed(it, panel)) { found.push("after a pass") }
  if in_line.first_where(it => not model.has_passed(it, panel))?.number != movers[0] {
    found.push("offer out of order")
  }

  if model.gaps.size > 1 { found.push("several open") }
  if Set.of(movers).size < movers.size { found.push("moves twice") }
  found
}

// ## A rush
// A season seldom has many panels open at once, or several yeses. A rush has a larger rink, and
// fills no panel until its end.

const rush_count = 24

test "a random rush goes as the model says, and its plan is what then happens" with scenarios {
  set_time_limit(4m)
  var dice = random.new(each(1..=rush_count))
  play(() => {
    var season = Season {
      manager: signed_in("manager"),
      volunteer: invited("val").0,
      model: larger_rink(),
    }

    season.manager.send(Server.setup.lay_out(2026, 4, 2, usual_prices))
    for action in rush(edit dice) { season.take_step(action) }
    season.suppose(season.model.businesses.filter(_ => dice.below(4) == 0))
    if each(false, true) {
      season.take_step(Action { step: :offer_all, by_manager: false })
      season.take_step(Action { step: :move_agreed })
    }

    season.follow_plan()
  })
}

test "the rushes reach the plans that are hard to get right" {
  var reached = List<Text>()
  for seed in 1..=rush_count {
    var dice = random.new(seed), model = larger_rink()
    for action in rush(edit dice) { _ = model.apply(action) }
    reached.append(hard_plans(model))
  }

  wanted: List<Text> = [
    "moves twice",
    "newcomer moves twice",
    "yes not taken up",
    "several agreed",
    "agreed but overtaken",
    "several to offer",
    "first step is out of turn",
  ]
  expect wanted.filter(name => reached.count(it => it == name) < 3) == []
}

fn hard_plans(model: Model) -> List<Text> {
  steps = model.plan().0
  agreed = steps.filter(step => step.is_agreed)
  twice = steps.filter(step => steps.count(it => it.mover.number == step.mover.number) > 1)
  var found = List<Text>()
  if not twice.is_empty() { found.push("moves twice") }
  if twice.any(step => step.mover.panel == 0) { found.push("newcomer moves twice") }
  if model.gaps.count((_, gap) => gap.is_accepted) > agreed.size { found.push("yes not taken up") }
  if agreed.size > 1 { found.push("several agreed") }
  if agreed.any(step => model.overtaker(step.to) is not none) { found.push("agreed but overtaken") }
  to_offer = model.planned_offers().size
  if to_offer > 1 { found.push("several to offer") }
  if model.gaps.count((panel, gap) => gap.offered is none and steps.any(it => it.to == panel))
      > to_offer {
    found.push("first step is out of turn")
  }

  found
}

fn larger_rink() -> Model {
  Model { panels: List.filled_by(12, i => i + 1), grades: usual_grades(4, 2) }
}

fn rush(edit dice: random.Rng) -> List<Action> {
  var actions = List<Action>(), model = larger_rink()
  for index, name in ["Ash", "Elm", "Fir", "Oak", "Yew", "Bay", "Box", "Gum"] {
    year = pick(edit dice, [1990, 2026])
    actions.push(Action { step: :enter, name, year, panel: index + 1 })
  }

  for name in ["Zed", "Acme", "Moss"] { actions.push(Action { step: :join, name }) }
  for panel in 9..=12 { actions.push(Action { step: :open_panel, panel }) }
  for action in actions { expect model.apply(action) is :done }

  steps: List<Step> = [
    :wish, :wish, :wish, :wish, :wish, :offer, :offer, :yes, :yes, :pass, :put_back,
  ]
  for count in 1..=45 {
    step: Step = if count % 20 == 0 { :leave } else { pick(edit dice, steps) }
    action = aimed(edit dice, model, step, model.panels)
    _ = model.apply(action)
    actions.push(action)
  }

  actions
}

// ## Choosing the steps

// Dale and Cove tie on their first year, and Bolt's is the season. Panel 6 is blank.
const old_book: List<Action> = [
  Action { step: :enter, name: "Dale", year: 1990, panel: 1 },
  Action { step: :enter, name: "Cove", year: 1990, panel: 2 },
  Action { step: :enter, name: "Ace", year: 2005, panel: 3 },
  Action { step: :enter, name: "Elm", year: 1980, panel: 4 },
  Action { step: :enter, name: "Bolt", year: 2026, panel: 5 },
  Action { step: :join, name: "Zed" },
  Action { step: :join, name: "Acme" },
]

// Some of these clash, and some sort differently if capitals or accents count.
const names: List<Text> = [
  "Ace", "bolt", "COVE", "Dale", "Élm", "Acme", "Zed", "deli", "Écho", "Fern",
]

const years: List<Int> = [1980, 1990, 2026, 2027, 2028]
const panel_numbers: List<Int> = [1, 2, 3, 4, 5, 6, 7]

fn draw(edit dice: random.Rng, model: Model) -> Action {
  if model.businesses.is_empty() { return Action { step: :join, name: "Ace" } }
  step = pick(edit dice, Step.all.flat_map(it => List.filled(it.weight, it)))
  aimed(edit dice, model, step, panel_numbers)
}

// Most steps are aimed where they might succeed, and the rest anywhere.
fn aimed(edit dice: random.Rng, model: Model, step: Step, panels: [Int]) -> Action {
  everyone = List.filled_by(model.businesses.size, i => i)
  who = aim(
    edit dice,
    everyone,
    i => (model.businesses[i].left_in is not none) == (step is :undo | :rejoin),
  )
  wishes = model.businesses[who].wishes
  panel = aim(edit dice, panels, number => match step {
    :wish | :edit_panel => true
    :unwish | :reorder => wishes.has(number)
    :offer => model.gaps.get(number) is some(gap) and gap.offered is none
    :yes | :pass | :move | :withdraw => model.gaps.get(number)?.offered is not none
    :put_back => model.has_passed(model.businesses[who], number)
    :add_panel => not model.panels.has(number)
    else => model.panels.has(number) and model.holder(number) is none
  })

  Action {
    step,
    by_manager: dice.below(10) < if step.is_managers or step is :rename { 9 } else { 3 },
    who,
    panel,
    above: if dice.below(4) == 0 { none } else { aim(edit dice, panels, it => wishes.has(it)) },
    name: pick(edit dice, names),
    year: pick(edit dice, years),
    grade: pick(edit dice, Grade.all),
    wall: pick(edit dice, Wall.all),
  }
}

fn pick<T: Copy>(edit dice: random.Rng, choices: [T]) -> T { dice.choice(choices) else never }

fn aim(edit dice: random.Rng, choices: [Int], is_likely: fn(Int) -> Bool) -> Int {
  likely = choices.filter(is_likely)
  if likely.is_empty() or dice.below(6) == 0 {
    pick(edit dice, choices)
  } else {
    pick(edit dice, likely)
  }
}

// ## Taking them

// `decided` has the latest decisions that changed something.
data Season {
  manager: TestClient,
  volunteer: TestClient,
  model: Model = Model {},
  decided: List<(Action, ExportCall<()>)> = [],
}

const decisions_kept = 10

fn Season.take_step(edit self, action: Action) {
  (before, decision) = (copy @model, decision_for(@volunteer, @model, action))
  outcome = send(if action.by_manager { @manager } else { @volunteer }, @model, action)
  expect (action, outcome) == (action, @model.apply(action))
  if decision is some(call) and outcome is :done and @model != before {
    @decided.push((action, call))
  }

  if @decided.size > decisions_kept { _ = @decided.remove(0) }

  // Someone else may have decided the same thing, on a screen that's now out of date.
  for (earlier, call) in @decided {
    expect (earlier, 400 <= @manager.post_call(call).status() < 500) == (earlier, true)
  }

  compare_boards(@volunteer, @model)
  compare_directory(@volunteer, @model)
  for panel in @model.panels { compare_panel(@volunteer, @model, panel) }
  compare_wishes(@volunteer, @model)
  shown = plan_of(@volunteer)
  compare_plan(shown, @model, @model.held_total())
  compare_agreed(shown, @model)
  expect shown.to_offer.map(it => (it.name, it.panel))
    == @model.planned_offers().map(((business, panel)) => (business.name, panel))
}

// Offers and records each move that the server previews, and expects it to go as it was shown.
fn Season.follow_preview(edit self, panel: Int) {
  preview = @volunteer.send(Server.panels.one(panel)).preview
  for step in preview.steps {
    @take_step(Action { step: :offer, panel: step.to })
    @take_step(Action { step: :move, panel: step.to })
    expect file_of(@volunteer, step.name).standing.panel == step.to
  }

  if preview.left_open is some(last) { expect whose_turn(@volunteer, last) == "nobody" }
}

// The same for the plan. What's left of it after each step has to be the plan from there.
fn Season.follow_plan(edit self) {
  plan = plan_of(@volunteer)
  for done, step in plan.steps {
    expect plan_of(@volunteer).steps == plan.steps[done..]
    @take_step(Action { step: :offer, panel: step.to })
    @take_step(Action { step: :move, panel: step.to })
    expect file_of(@volunteer, step.name).standing.panel == step.to
  }

  after = plan_of(@volunteer)
  expect after.steps == [] and after.total_now == plan.total_after
  vacancies = @volunteer.send(Server.boards.all()).vacancies
  expect vacancies.map(it => it.panel) == plan.left_open and vacancies.all(it => it.next is none)
}

// Any of the ticked businesses may be a newcomer, or have left already.
fn Season.suppose(self, ticked: [Business]) {
  var supposed = copy @model
  for who, business in @model.businesses {
    if ticked.has(business) and business.held() is not none {
      expect supposed.apply(Action { step: :leave, who }) is :done
    }
  }

  shown = @volunteer.send(Server.plan.show(ticked.map(it => business_id(@volunteer, it.name))))
  compare_plan(shown, supposed, @model.held_total())
  expect supposed == @model or shown.to_offer == []
  compare_boards(@manager, @model)
}

// A refusal has to be one that explains itself, so a broken rule's 500 fails the test.
fn send(person: TestClient, model: Model, action: Action) -> Outcome {
  send_call(person, model, action) catch refusal {
    return Outcome.from_name(refusal.kind.name)
      else panic("{action.step.name} failed: {refusal.message}")
  }

  :done
}

// The call for a step that decides on what a screen shows. It's none for any other step.
fn decision_for(person: TestClient, model: Model, action: Action) -> ExportCall<()>? {
  panel = action.panel
  match action.step {
    :offer => Server.offers.make(turn_shown(person, panel))
    :offer_all => making_planned(person)
    :yes => Server.offers.record_yes(turn_shown(person, panel))
    :pass => Server.offers.record_pass(turn_shown(person, panel))
    :move => Server.moves.record(turn_shown(person, panel), model.overtaker(panel)?.name)
    :move_agreed => recording_agreed(person)
    :withdraw => Server.moves.withdraw_offer(turn_shown(person, panel))
    :leave => Server.renewals.record_departure(standing_shown(person, model, action.who))
    :rejoin => Server.renewals.rejoin(standing_shown(person, model, action.who))
    :undo => Server.moves.undo_departure(standing_shown(person, model, action.who))
    :strike_out => Server.entries.strike_out(standing_shown(person, model, action.who))
    else => none
  }
}

fn send_call(person: TestClient, model: Model, action: Action) {
  if decision_for(person, model, action) is some(call) { return person.send(call) }
  (panel, year) = (action.panel, Year.of(action.year) else 1900)
  typed = details(BusinessName.of(action.name) else "No name")
  season = Year.of(model.season) else never
  match action.step {
    :join => _ = person.send(Server.sponsors.add_newcomer(typed))
    :enter =>
      _ = person.send(Server.entries.add(panel, NewEntry { details: typed, first_year: year }))
    :open_panel => person.send(Server.entries.open_panel(panel))
    :add_panel => person.send(Server.panel_setup.add(NewPanel {
      number: PanelNumber.of(panel) else never,
      details: PanelDetails { wall: :stands, grade: :budget },
    }))
    :edit_panel => {
      tile = person.send(Server.boards.all()).tiles.first_where(it => it.number == panel)
      wanted = PanelDetails { wall: action.wall, grade: action.grade, note: typed.name }
      shown = tile.map(it => PanelDetails { wall: it.wall, grade: it.grade, note: it.note })
      _ = person.send(Server.panel_setup.update(panel, Edit.of(shown else wanted, wanted)))
    }
    :set_prices => {
      prices = person.send(Server.setup.settings()).prices
      _ = person.send(Server.setup.set_prices(Edit.of(prices, Prices { ..prices, prime: year })))
    }
    :remove_panel => person.send(Server.panel_setup.remove(panel))
    :next_season => person.send(Server.setup.start_next_season(Seen.of(season)))
    else => {
      file = file_of(person, model.businesses[action.who].name)
      id = file.standing.id
      match action.step {
        :wish => person.send(Server.wishes.add(id, panel))
        :unwish => person.send(Server.wishes.remove(id, panel))
        :reorder => person.send(Server.wishes.reorder(id, panel, action.above))
        :renew => person.send(Server.renewals.set_renewed(id, file.status is not :renewed, season))
        :rename => _ = person.send(Server.sponsors.update(id, Edit.of(file.details, typed)))
        :edit_contact => _ = person.send(Server.sponsors.update(id, Edit.of(file.details, Details {
          ..file.details,
          person: typed.name,
        })))
        :put_back => person.send(Server.offers.undo_pass(panel, id))
        else => _ = person.send(
          Server.entries.correct_first_year(id, Edit.of(file.first_year else year, year))
        )
      }
    }
  }
}

// If it's nobody's turn, this makes one up, which the server has to refuse.
fn turn_shown(person: TestClient, panel: Int) -> Seen<Turn> {
  vacancy = person.send(Server.boards.all()).vacancies.first_where(it => it.panel == panel)
  Seen.of(vacancy?.next?.turn
    else Turn { panel, sponsor_id: "", from: none, stage: :offered, revision: none })
}

fn standing_shown(person: TestClient, model: Model, who: Int) -> Seen<Standing> {
  Seen.of(file_of(person, model.businesses[who].name).standing)
}

// ## Comparing the screens

fn compare_boards(person: TestClient, model: Model) {
  shown = person.send(Server.boards.all())
  expect shown.season == model.season
  expect shown.tiles.map(tile => "{tile.number} {tile.state.name} {tile.sponsor else ""}")
    == model.panels.map(panel => model_tile(model, panel))
  filled = model.plan().0.map(step => step.to) + model.panels
  in_order = model.gaps.keys().sorted_by(panel => filled.find(panel) else never)
  expect shown.vacancies.map(
    it => (it.panel, it.next.map(next => "{next.name} {next.turn.stage.name}"))
  ) == in_order.map(panel => (panel, model_turn(model, panel)))
  expect shown.vacancies.map(it => it.next?.overtaken_by)
    == in_order.map(panel => model.overtaker(panel)?.name)
  for card in shown.vacancies { compare_advice(card, model) }
}

fn model_tile(model: Model, panel: Int) -> Text {
  match (model.holder(panel), model.gaps.get(panel)) {
    (some(holder), _) => "{panel} {status(holder)} {holder.name}"
    (none, some(gap)) => if gap.offered is none { "{panel} open " } else { "{panel} on_offer " }
    (none, none) => "{panel} blank "
  }
}

fn model_turn(model: Model, panel: Int) -> Text? {
  (gap, next) = (try model.gaps.get(panel), try model.next_up(panel))
  stage = if gap.is_accepted {
    "accepted"
  } else if gap.offered is none {
    "to_offer"
  } else {
    "offered"
  }

  "{next.name} {stage}"
}

fn compare_directory(person: TestClient, model: Model) {
  rows = person.send(Server.directory.list()).rows
  expect rows.map(row => (row.name, Text(row.status.name), row.first_year, row.panel, row.wishes))
    == model.by_seniority().map(it => {
      wishes: List<Int> = if it.left_in is none { it.wishes } else { [] }
      (it.name, status(it), it.first_year(), it.held(), wishes)
    })
}

// The line and the preview on the panel's own page, whether it's open, held or blank.
fn compare_panel(person: TestClient, model: Model, panel: Int) {
  file = person.send(Server.panels.one(panel))
  expect file.line.map(it => (it.name, it.first_year, it.panel, it.choice, it.has_passed))
    == model.line(panel).map(it => {
      choice = it.wishes.find(panel).map(index => index + 1)
      (it.name, it.first_year(), it.held(), choice, model.has_passed(it, panel))
    })

  (moves, left_open) = model.chain_from(panel)
  expect file.preview.steps.map(it => (it.name, it.first_year, it.from, it.to))
    == moves.map(((mover, to)) => (mover.name, mover.first_year(), mover.held(), to))
  expect file.preview.left_open == left_open
  if file.vacancy is some(vacancy) { compare_advice(vacancy, model) }
}

fn compare_advice(card: Vacancy, model: Model) {
  (steps, after) = model.plan()
  index = steps.find_where(step => step.to == card.panel)
  filler = index.map(it => steps[it].mover)
  expect card.step == index.map(it => it + 1)
  if model.next_up(card.panel) is some(next) and next.number != filler?.number {
    ends_on = after.businesses.first_where(it => it.number == next.number)?.held()
    expect card.wait?.ends_on == ends_on
      and card.wait is some(wait)
      and wait.goes_to == filler?.name
  } else {
    expect card.wait is none
  }
}

fn compare_plan(shown: Plan, model: Model, total_now: Int) {
  (steps, after) = model.plan()
  expect shown.steps.map(it => (it.name, it.from, it.to, it.is_agreed, it.is_offered))
    == steps.map(it => (it.mover.name, it.mover.held(), it.to, it.is_agreed, it.is_offered))
  expect shown.left_open == after.gaps.keys().sorted()
  movers = after.businesses.filter(it => steps.any(step => step.mover.number == it.number))
  expect shown.signs.map(it => (it.name, it.from, it.to, it.extra_cost))
    == movers.sorted_by(it => it.panel).map(it => {
      from = model.businesses.first_where(earlier => earlier.number == it.number)?.held()
      paid = from.map(panel => model.price(panel)) else 0
      (it.name, from, it.panel, model.price(it.panel) - paid)
    })

  expect (shown.total_now, shown.total_after) == (total_now, after.held_total())
  expect shown.tiles.map(tile => "{tile.number} {tile.state.name} {tile.sponsor else ""}")
    == model.panels.map(panel => model_tile(model, panel))
}

fn compare_agreed(shown: Plan, model: Model) {
  agreed = model.plan().0.filter(step => step.is_agreed)
  expect shown.to_record.map(it => (it.name, it.turn.from, it.turn.panel, it.overtaken_by))
    == agreed.map(it => (it.mover.name, it.mover.held(), it.to, model.overtaker(it.to)?.name))
}

// How many are ahead of each business for each wish, and what's on offer to it.
fn compare_wishes(person: TestClient, model: Model) {
  rows = person.send(Server.directory.list()).rows
  for index, business in model.by_seniority() {
    file = person.send(Server.directory.one(rows[index].id))
    expect file.wishes.map(wish => (wish.panel, wish.ahead))
      == business.wishes.map(panel => (panel, model.ahead_of(business, panel)))
    expect file.offered == model.panels.filter(it => model.gaps.get(it)?.offered == business.number)
  }
}

fn status(business: Business) -> Text {
  if business.left_in is not none { return "left" }
  if business.panel == 0 { return "waiting" }
  if business.is_renewed { "renewed" } else { "to_renew" }
}
