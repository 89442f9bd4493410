// A plain model of NOTES.md, for the random seasons in routes.tests. It shares no code with the
// server.
import ../share/rink { Grade, Wall }

// `panel` is 0 for a newcomer, whose `year` is above any real one, so that they sort last. A leaver
// keeps both. `number` tells businesses apart, whatever they're renamed.
pub data Business {
  number: Int,
  name: Text,
  year: Int,
  panel: Int,
  wishes: List<Int> = [],
  left_in: Int? = none,
  is_renewed: Bool = false,
  has_moved: Bool = false,
}

// An open panel. It names businesses by their numbers.
pub data Gap { offered: Int? = none, is_accepted: Bool = false, passed: List<Int> = [] }

pub data Model {
  season: Int = 2026,
  panels: List<Int> = [1, 2, 3, 4, 5, 6],
  grades: Map<Int, Grade> = usual_grades(2, 1),
  prime_price: Int = 900,
  businesses: List<Business> = [],
  gaps: Map<Int, Gap> = Map(),
  counter: Int = 9000,  // for numbers, and for newcomers' years
}

// The grades of a rink that has just been laid out.
pub fn usual_grades(on_each_side: Int, on_each_end: Int) -> Map<Int, Grade> {
  end = List.filled(on_each_end, Grade.standard)
  grades =
    List.filled(on_each_side, Grade.prime) + end + List.filled(on_each_side, Grade.budget) + end
  Map.of(List.filled_by(grades.size, i => i), i => (i + 1, grades[i]))
}

// `weight` is how often a season tries the step.
pub table Step | weight: Int | is_managers: Bool {
  wish         | 14          | false
  unwish       | 2           | false
  reorder      | 3           | false
  renew        | 2           | false
  rename       | 2           | false
  edit_contact | 1           | false
  join         | 1           | false
  leave        | 4           | false
  rejoin       | 2           | false
  offer        | 14          | false
  offer_all    | 2           | false
  yes          | 3           | false
  pass         | 5           | false
  put_back     | 2           | false
  move         | 6           | true
  move_agreed  | 2           | true
  withdraw     | 2           | true
  undo         | 3           | true
  correct_year | 2           | true
  strike_out   | 1           | true
  enter        | 2           | true
  open_panel   | 2           | true
  add_panel    | 2           | true
  edit_panel   | 2           | true
  set_prices   | 1           | true
  remove_panel | 1           | true
  next_season  | 1           | true
}

// Each step reads the fields that it needs. `who` is a position in the model's businesses.
pub data Action {
  step: Step,
  by_manager: Bool = true,
  who: Int = 0,
  panel: Int = 0,
  above: Int? = none,
  name: Text = "",
  year: Int = 0,
  grade: Grade = :prime,
  wall: Wall = :benches,
}

pub type Outcome = done | invalid | not_found | forbidden

// ## What each step does

pub fn Model.apply(edit self, action: Action) -> Outcome {
  if action.step.is_managers and not action.by_manager { return :forbidden }
  outcome = match action.step {
    :wish | :unwish | :reorder => @change_wishes(action)
    :renew | :leave | :rejoin | :undo => @change_standing(action)
    :join | :enter | :rename | :correct_year | :strike_out => @change_entry(action)
    :offer | :yes | :pass | :put_back | :move | :withdraw => @change_gap(action)
    :offer_all => @offer_all()
    :move_agreed => @move_agreed()
    :open_panel | :add_panel | :remove_panel | :next_season => @change_rink(action)

    // These change no business in the model, so the seasons notice if they touch a line.
    :edit_panel if not @panels.has(action.panel) => :not_found
    :edit_panel => {
      @grades[action.panel] = action.grade
      :done
    }
    :set_prices => {
      @prime_price = action.year
      :done
    }
    :edit_contact => :done
  }

  for open in @gaps.keys() {
    edit gap = @gaps.get(open) else never
    if not @businesses.any(it => it.number == gap.offered and it.wants(open)) {
      gap = Gap { passed: gap.passed }
    }
  }

  outcome
}

fn Model.change_wishes(edit self, action: Action) -> Outcome {
  panel = action.panel
  edit business = @businesses[action.who]
  if business.left_in is not none { return :invalid }
  var others = business.wishes.filter(it => it != panel)
  match action.step {
    :wish if not @panels.has(panel) => return :not_found
    :wish if business.panel == panel => return :invalid
    :wish => if not business.wishes.has(panel) { business.wishes.push(panel) }
    :unwish => business.wishes = others
    else => {
      at = if action.above is some(next) { others.find(next) } else { others.size }
      if not business.wishes.has(panel) { return :invalid }
      others.insert(at else return :invalid, panel)
      business.wishes = others
    }
  }

  :done
}

fn Model.change_standing(edit self, action: Action) -> Outcome {
  edit business = @businesses[action.who]
  if (business.left_in is not none) != (action.step is :undo | :rejoin) { return :invalid }
  is_newcomer = business.panel == 0
  match action.step {
    :renew if is_newcomer => return :invalid
    :renew => business.is_renewed = not business.is_renewed
    :leave => if not is_newcomer { @gaps[business.panel] = Gap {} }
    :undo if business.left_in != @season => return :invalid
    :undo if is_newcomer => {}
    :undo => {
      gap = @gaps.get(business.panel) else return :invalid
      if gap.offered is not none { return :invalid }
      _ = @gaps.swap_remove(business.panel)
    }
    :rejoin if business.left_in == @season and not action.by_manager => return :forbidden
    else => {
      @counter += 1
      business = Business { ..business, year: @counter, panel: 0, wishes: [] }
    }
  }

  business.left_in = if action.step is :leave { @season } else { none }
  :done
}

fn Model.change_entry(edit self, action: Action) -> Outcome {
  Action { step, who, panel, name, year, .. } = action
  if step is :enter | :correct_year and year > @season { return :invalid }
  if step is :enter and not @panels.has(panel) { return :not_found }
  if step is :rename and name != @businesses[who].name and not action.by_manager {
    return :forbidden
  }

  namesake = @businesses.find_where(it => folded(it.name) == folded(name))
  @counter += 1
  match step {
    :join | :enter if namesake is not none => return :invalid
    :join => @businesses.push(Business { number: @counter, name, year: @counter, panel: 0 })
    :enter if @holder(panel) is not none or @gaps.has(panel) => return :invalid
    :enter => @businesses.push(Business { number: @counter, name, year, panel })
    :rename if namesake is not none and namesake != who => return :invalid
    :rename => @businesses[who].name = name
    :correct_year if @businesses[who].panel == 0 => return :invalid
    :correct_year => @businesses[who].year = year
    else => {
      if @businesses[who].has_moved { return :invalid }
      @businesses.remove(who)
    }
  }

  :done
}

fn Model.change_gap(edit self, action: Action) -> Outcome {
  first = @line(action.panel).first_where(it => not @has_passed(it, action.panel))?.number
  edit gap = @gaps.get(action.panel) else return :invalid
  match (action.step, copy gap.offered) {
    (:put_back, _) => gap.passed.retain(it => it != @businesses[action.who].number)
    (:offer, none) if first is not none => gap.offered = first
    (:yes, some(_)) => gap.is_accepted = true
    (:pass, some(number)) => gap = Gap { passed: gap.passed + [number] }
    (:withdraw, some(_)) => gap = Gap { passed: gap.passed }
    (:move, some(number)) => @move(number, action.panel)
    else => return :invalid
  }

  :done
}

fn Model.offer_all(edit self) -> Outcome {
  planned = @planned_offers()
  for (business, panel) in planned {
    expect @apply(Action { step: :offer, panel }) is :done
    expect @gaps[panel].offered == business.number
  }

  if planned.is_empty() { :invalid } else { :done }
}

fn Model.move_agreed(edit self) -> Outcome {
  agreed = @plan().0.filter(step => step.is_agreed)
  for step in agreed {
    expect @apply(Action { step: :move, panel: step.to }) is :done
  }

  if agreed.is_empty() { :invalid } else { :done }
}

fn Model.move(edit self, number: Int, panel: Int) {
  edit business = @businesses.first_where(it => it.number == number) else never
  _ = @gaps.swap_remove(panel)
  if business.panel == 0 { business.year = @season } else { @gaps[business.panel] = Gap {} }
  business = Business { ..business, panel, is_renewed: true, has_moved: true }
  while business.wishes.has(panel) { _ = business.wishes.pop() }
}

fn Model.change_rink(edit self, action: Action) -> Outcome {
  panel = action.panel
  match action.step {
    :next_season if @season == 2028 => return :invalid  // A scene takes place in 2027.
    :next_season => {
      @season += 1
      for edit business in @businesses { business.is_renewed = false }
    }
    :add_panel if @panels.has(panel) => return :invalid
    :add_panel => {
      @panels = (@panels + [panel]).sorted()
      @grades[panel] = :budget
    }
    _ if not @panels.has(panel) => return :not_found
    _ if @holder(panel) is not none => return :invalid
    :open_panel => if not @gaps.has(panel) { @gaps[panel] = Gap {} }
    _ if @gaps.get(panel)?.offered is not none => return :invalid
    _ if @next_up(panel)?.held() is not none => return :invalid
    else => {
      @panels.retain(it => it != panel)
      _ = @gaps.swap_remove(panel)
      for edit business in @businesses { business.wishes.retain(it => it != panel) }
    }
  }

  :done
}

// ## How things stand

// This only knows the one accent that the seasons use.
fn folded(name: Str) -> Text { name.replace("É", "E").lower_ascii() }

fn Business.wants(self, panel: Int) -> Bool {
  @left_in is none and (@panel == 0 or @wishes.has(panel))
}

pub fn Business.first_year(self) -> Int? {
  if @panel == 0 { none } else { @year }
}

pub fn Business.held(self) -> Int? {
  if @panel == 0 or @left_in is not none { none } else { @panel }
}

pub fn Model.holder(self, panel: Int) -> Business? {
  @businesses.first_where(it => it.held() == panel)
}

pub fn Model.price(self, panel: Int) -> Int {
  match @grades[panel] {
    :prime => @prime_price
    :standard => 600
    :budget => 400
  }
}

pub fn Model.held_total(self) -> Int {
  @businesses.filter_map(it => it.held()).sum(panel => @price(panel))
}

pub fn Model.by_seniority(self) -> List<Business> {
  @businesses.sorted_by(it => "{it.year} {folded(it.name)}")
}

pub fn Model.line(self, panel: Int) -> List<Business> {
  @by_seniority().filter(it => it.wants(panel))
}

pub fn Model.has_passed(self, business: Business, panel: Int) -> Bool {
  @gaps.get(panel)?.passed.has(business.number) == true
}

// Whose turn it is for an open panel.
pub fn Model.next_up(self, panel: Int) -> Business? {
  offered = (try @gaps.get(panel)).offered
  @line(panel).first_where(it => if offered is none {
    not @has_passed(it, panel)
  } else {
    it.number == offered
  })
}

// The first in line for a panel that's on offer to someone else.
pub fn Model.overtaker(self, panel: Int) -> Business? {
  offered = try @gaps.get(panel)?.offered
  waiting = @line(panel).filter(it => not @has_passed(it, panel))
  if waiting[0].number == offered { none } else { waiting[0] }
}

// ## What would happen
// These don't work out an answer. They play the steps on a copy of the model, and say what
// happened.

// A copy in which the panel is open, because its sponsor has left if need be.
fn Model.with_open(self, panel: Int) -> Model {
  var future = copy self
  _ = future.apply(match @businesses.find_where(it => it.held() == panel) {
    some(who) => Action { step: :leave, who }
    none => Action { step: :open_panel, panel }
  })

  future
}

// Each mover, as they were, with the panel that they took. Then the panel that stayed open.
pub fn Model.chain_from(self, panel: Int) -> (List<(Business, Int)>, Int?) {
  var future = @with_open(panel), moves = List<(Business, Int)>(), open = panel
  while future.next_up(open) is some(mover) {
    moves.push((mover, open))
    _ = future.apply(Action { step: :offer, panel: open })  // It's refused if they have the offer.
    expect future.apply(Action { step: :move, panel: open }) is :done
    open = mover.held() else return (moves, none)
  }

  (moves, open)
}

// `mover` is as they were just before the step.
pub data Planned { mover: Business, to: Int, is_agreed: Bool, is_offered: Bool }

// The plan's steps, and how things stand after them.
pub fn Model.plan(self) -> (List<Planned>, Model) {
  var future = copy self, steps = List<Planned>()
  while future.next_step() is some(step) {
    _ = future.apply(Action { step: :offer, panel: step.to })
    expect future.apply(Action { step: :move, panel: step.to }) is :done
    steps.push(step)
  }

  (steps, future)
}

// Each offer that the plan calls for now, as its business and its panel. They're those of the
// panels' first steps that a single offer would give to the same business.
pub fn Model.planned_offers(self) -> List<(Business, Int)> {
  steps = @plan().0
  firsts = @gaps.keys().filter_map(panel => steps.find_where(step => step.to == panel)).sorted()
  firsts.map(index => (steps[index].mover, steps[index].to)).filter(((mover, panel)) => {
    var future = copy self
    future.apply(Action { step: :offer, panel }) is :done
      and future.gaps[panel].offered == mover.number
  })
}

fn Model.next_step(self) -> Planned? {
  turns = @panels.filter_map(panel => (panel, (try @next_up(panel)).number))
  mover = try @by_seniority().first_where(it => turns.any(turn => turn.1 == it.number))
  var choices = turns.filter(turn => turn.1 == mover.number).map(turn => turn.0)
  if mover.panel == 0 {
    choices = narrowed(choices, panel => @gaps[panel].is_accepted)
    choices = narrowed(choices, panel => @gaps[panel].offered is not none)
  }

  dearest = choices.map(panel => @price(panel)).max()
  to = mover.wishes.first_where(wish => choices.has(wish))
    else choices.filter(panel => @price(panel) == dearest)[0]
  gap = @gaps[to]
  is_offered = gap.offered == mover.number and not gap.is_accepted
  Planned { mover, to, is_agreed: gap.is_accepted, is_offered }
}

fn narrowed(panels: [Int], is_preferred: fn(Int) -> Bool) -> List<Int> {
  if panels.any(is_preferred) { panels.filter(is_preferred) } else { copy panels }
}

// How many would have to pass before it's this business's turn, or none if it never would be.
pub fn Model.ahead_of(self, business: Business, panel: Int) -> Int? {
  var future = @with_open(panel), passes = 0
  while (try future.next_up(panel)).number != business.number {
    _ = future.apply(Action { step: :offer, panel })
    expect future.apply(Action { step: :pass, panel }) is :done
    passes += 1
  }

  passes
}
