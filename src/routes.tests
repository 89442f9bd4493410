// Runs long, random seasons against the server and against a plain model of NOTES.md, which shares
// no code with it. After each step they have to agree on who is where, and on whose turn it is.
import calls
import random
import server/scenarios { TestClient }
import ../share/rink
import ./main { play }
import ./moves { who_is_where }
import ./offers { turn, whose_turn }
import ./setup { small_rink }
import ./sponsor
import ./sponsors { add_waiting, enter, file_of, id_of }

const panel_count = 5

// `panel` is 0 for a newcomer, whose `year` is above any real one, so that they sort last.
data Business { name: Text, year: Int, panel: Int, wishes: List<Int> = [], is_gone: Bool = false }

// An open panel. `offered` is "" while there's no offer.
data Gap { offered: Text = "", passed: List<Text> = [] }

data Model { businesses: List<Business>, gaps: Map<Int, Gap> = Map(), next_year: Int = 9002 }

type Step = wish | unwish | leave | undo | rejoin | offer | pass | move | withdraw | put_back

// A step that's listed more often is taken more often.
const steps: List<Step> = [
  :wish, :wish, :wish, :wish, :unwish, :leave, :undo, :rejoin, :rejoin,
  :offer, :offer, :offer, :offer, :offer, :pass, :pass, :move, :move, :withdraw, :put_back,
]

test "a random season goes as the model says" with scenarios {
  set_time_limit(2m)
  var dice = random.new(each(1..=8))
  play(() => {
    var model = Model {
      businesses: [
        Business { name: "Dale", year: 1990, panel: 1 },
        Business { name: "Cove", year: 1990, panel: 2 },
        Business { name: "Ace", year: 2005, panel: 3 },
        Business { name: "Elm", year: 1980, panel: 4 },
        Business { name: "Bolt", year: 2027, panel: 5 },
        Business { name: "Zed", year: 9000, panel: 0 },
        Business { name: "Acme", year: 9001, panel: 0 },
      ],
    }

    manager = start_book(model)
    for _ in 0..250 {
      step = steps[dice.below(steps.size)]
      (who, panel) = (dice.below(model.businesses.size), 1 + dice.below(panel_count))
      is_done = send_step(manager, step, model.businesses[who].name, panel)
      expect is_done == model.apply(step, who, panel)
      expect who_is_where(manager) == model.who_is_where()
      for open in model.gaps.keys() { expect whose_turn(manager, open) == model.whose_turn(open) }
    }
  })
}

fn start_book(model: Model) -> TestClient {
  manager = small_rink()
  for business in model.businesses {
    name = sponsor.BusinessName.of(business.name) else never
    _ = match rink.Year.of(business.year) {
      some(year) => enter(manager, name, year, business.panel)
      none => add_waiting(manager, name)
    }
  }

  manager
}

// Returns whether the server accepted the step. A refusal has to be one that explains itself.
fn send_step(manager: TestClient, step: Step, name: Str, panel: Int) -> Bool {
  (id, standing) = (id_of(manager, name), calls.Seen.of(file_of(manager, name).standing))
  needs_turn = step is :offer | :pass | :move | :withdraw
  if needs_turn and whose_turn(manager, panel) == "nobody" { return false }
  call = match step {
    :wish => Server.wishes.add(id, panel)
    :unwish => Server.wishes.remove(id, panel)
    :leave => Server.renewals.record_departure(standing)
    :undo => Server.moves.undo_departure(standing)
    :rejoin => Server.renewals.rejoin(id)
    :offer => Server.offers.make(turn(manager, panel))
    :pass => Server.offers.record_pass(turn(manager, panel))
    :move => Server.moves.record(turn(manager, panel))
    :withdraw => Server.moves.withdraw_offer(turn(manager, panel))
    :put_back => Server.offers.undo_pass(panel, id)
  }

  manager.send(call) catch refusal {
    expect refusal.kind is :invalid
    return false
  }

  true
}

// ## The model

// Returns false if the step isn't allowed.
fn Model.apply(edit self, step: Step, who: Int, panel: Int) -> Bool {
  is_done = match step {
    :wish | :unwish | :leave | :undo | :rejoin => @change_business(step, who, panel)
    else => @change_gap(step, panel, copy @businesses[who].name)
  }

  for open in @gaps.keys() {
    edit gap = @gaps.get(open) else never
    if not @businesses.any(it => it.name == gap.offered and it.wants(open)) { gap.offered = "" }
  }

  is_done
}

fn Model.change_business(edit self, step: Step, who: Int, panel: Int) -> Bool {
  edit business = @businesses[who]
  if business.is_gone != (step is :undo | :rejoin) { return false }
  match step {
    :wish if business.panel == panel => return false
    :wish => if not business.wishes.has(panel) { business.wishes.push(panel) }
    :unwish => business.wishes.retain(it => it != panel)
    :leave => if business.panel != 0 { @gaps[business.panel] = Gap {} }
    :undo if business.panel != 0 and @gaps.get(business.panel)?.offered != "" => return false
    :undo => _ = @gaps.swap_remove(business.panel)
    else => {
      business = Business { name: business.name, year: @next_year, panel: 0 }
      @next_year += 1
    }
  }

  business.is_gone = step is :leave
  true
}

fn Model.change_gap(edit self, step: Step, panel: Int, name: Str) -> Bool {
  first = @first_in_line(panel)
  edit gap = @gaps.get(panel) else return false
  offered = copy gap.offered
  match step {
    :put_back => gap.passed.retain(it => it != name)
    :offer if offered == "" => gap.offered = first else return false
    :pass if offered != "" => gap = Gap { passed: gap.passed + [offered] }
    :withdraw if offered != "" => gap.offered = ""
    :move if offered != "" => @move(offered, panel)
    else => return false
  }

  true
}

fn Model.move(edit self, name: Str, panel: Int) {
  edit business = @businesses.first_where(it => it.name == name) else never
  _ = @gaps.swap_remove(panel)
  if business.panel == 0 { business.year = 2027 } else { @gaps[business.panel] = Gap {} }
  business.panel = panel
  while business.wishes.has(panel) { _ = business.wishes.pop() }
}

fn Business.wants(self, panel: Int) -> Bool { not @is_gone and (@panel == 0 or @wishes.has(panel)) }

fn Model.first_in_line(self, panel: Int) -> Text? {
  passed = (try @gaps.get(panel)).passed
  hoping = @businesses.filter(it => it.wants(panel) and not passed.has(it.name))
  hoping.sorted_by(it => "{it.year} {it.name}").first()?.name
}

fn Model.whose_turn(self, panel: Int) -> Text {
  if @gaps.get(panel) is some(gap) and gap.offered != "" { return "{gap.offered} offered" }
  @first_in_line(panel).map(name => "{name} to_offer") else "nobody"
}

fn Model.who_is_where(self) -> Text {
  held =
    @businesses.filter(it => not it.is_gone and it.panel != 0).map(it => "{it.panel} {it.name}")
  (held + @gaps.keys().map(panel => "{panel} open")).sorted().join(", ")
}
