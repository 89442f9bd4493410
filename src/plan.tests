import test_tabs { BrowserTab, css }
import server/scenarios { TestClient, becomes_true }
import ./main { play }
import ./testing/accounts { invited, signed_in }
import ./testing/actions { leave, offer, offer_and_move, offer_and_pass, offer_and_yes }
import ./testing/books {
  four_leavers, sample_rink, sample_without, town, with_a_pass_and_a_yes,
  with_newcomer_who_has_a_wish, with_sponsor_who_moves_twice, with_yes_to_second_wish,
}
import ./testing/lookups { business_id, history_of, plan_of, planned, whose_turn }
import ./testing/plan_page { marks_shown, steps_shown }

with scenarios, test_tabs

const steps_after_four_leave: List<Text> = [
  "Eastside Grocery 27 to 6",
  "Pine Ridge Motors 9 to 7",
  "Corner Drug Store 18 to 9",
  "Maple Leaf Bakery 15 to 27",
  "Ironwood Brewing to 15",
  "Paws & Claws Grooming to 18",
  "Summit Solar to 20",
]

test "the plan for four departures is what then happens" {
  play(() => {
    manager = sample_without(four_leavers)
    expect planned(manager) == steps_after_four_leave
    plan = plan_of(manager)
    expect (plan.left_open, plan.total_now, plan.total_after) == ([22], 15_200, 17_400)

    var expected = plan.tiles.map(tile => tile.sponsor)
    for step in plan.steps {
      offer_and_move(manager, step.to)
      if step.from is some(from) { expected[from - 1] = none }
      expected[step.to - 1] = step.name
      expect manager.send(Server.boards.all()).tiles.map(tile => tile.sponsor) == expected
    }

    done = plan_of(manager)
    expect done.steps == [] and (done.left_open, done.total_now) == ([22], 17_400)
  })
}

test "a pass changes who goes where" {
  play(() => {
    manager = sample_without(four_leavers)
    offer_and_pass(manager, 6)
    expect planned(manager) == [
      "Gino's Pizza 12 to 6",
      "Pine Ridge Motors 9 to 7",
      "Corner Drug Store 18 to 12",
      "Ironwood Brewing to 9",
      "Paws & Claws Grooming to 18",
      "Summit Solar to 20",
    ]
  })
}

test "a sponsor takes its highest wish, though it has said yes to another" {
  play(() => {
    manager = with_yes_to_second_wish()
    others: List<Text> = [
      "Lakeside Dental 1 to 5",
      "Corner Drug Store 18 to 12",
      "Fairview Florist 25 to 1",
      "Sunrise Diner 20 to 18",
      "Ironwood Brewing to 25",
      "Paws & Claws Grooming to 20",
    ]

    expect planned(manager) == [Text("Gino's Pizza 12 to 6")] + others
    offer_and_yes(manager, 6)
    expect planned(manager) == [Text("Gino's Pizza 12 to 6, agreed")] + others
  })
}

test "a sponsor moves twice" {
  play(() => {
    expect planned(with_sponsor_who_moves_twice()) == [
      "Corner Drug Store 18 to 9",
      "Snowline Plowing 17 to 26",
      "Corner Drug Store 9 to 17",
      "Sunrise Diner 20 to 18",
      "Ironwood Brewing to 9",
      "Paws & Claws Grooming to 20",
    ]
  })
}

test "a newcomer takes the panel on offer to it, and then moves on to its wish" {
  play(() => {
    manager = with_newcomer_who_has_a_wish()
    expect planned(manager) == [
      "Main Street Barbers 24 to 28",
      "Ironwood Brewing to 22",
      "Paws & Claws Grooming to 20",
      "Summit Solar to 24",
    ]

    offer(manager, 20)
    expect planned(manager) == [
      "Main Street Barbers 24 to 28",
      "Ironwood Brewing to 20",
      "Ironwood Brewing 20 to 22",
      "Paws & Claws Grooming to 20",
      "Summit Solar to 24",
    ]
  })
}

// ## The offers that it calls for

// Each of them, as in "Ace for 1".
fn to_offer(person: TestClient) -> List<Text> {
  plan_of(person).to_offer.map(it => "{it.name} for {it.panel}")
}

test "a panel isn't listed if its step would go round the line, or if no step fills it" {
  play(() => {
    // Ironwood is first in line for 20 and 22. The plan gives Summit Solar 20, and leaves 22 open.
    expect to_offer(sample_without(four_leavers))
      == ["Eastside Grocery for 6", "Pine Ridge Motors for 7"]
  })
}

test "a panel that's filled twice is listed once, for its first step" {
  play(() => {
    expect to_offer(with_sponsor_who_moves_twice())
      == ["Corner Drug Store for 9", "Snowline Plowing for 26"]
  })
}

test "a panel isn't listed while its first in line has a better one to take" {
  play(() => {
    manager = sample_without(["Miller's Feed & Seed", "Halvorsen Hardware", "Dunn Fuel"])
    offer_and_pass(manager, 6)
    expect planned(manager).has("Lakeside Dental 1 to 5")
    expect to_offer(manager) == ["Gino's Pizza for 6", "Pine Ridge Motors for 7"]
  })
}

test "a panel is listed for a business's second step, if it's first in line already" {
  play(() => {
    manager = with_newcomer_who_has_a_wish()
    offer(manager, 20)
    expect to_offer(manager) == ["Main Street Barbers for 28", "Ironwood Brewing for 22"]
  })
}

// ## The page

fn totals_shown(tab: BrowserTab) -> List<Text> { tab.texts(css(".stats dt + dd")) }

const shown_after_four_leave: List<Text> = [
  "Eastside Grocery 27 6",
  "Pine Ridge Motors 9 7",
  "Corner Drug Store 18 9",
  "Maple Leaf Bakery 15 27",
  "Ironwood Brewing New 15",
  "Paws & Claws Grooming New 18",
  "Summit Solar New 20",
]

test "a volunteer sees the steps, on the rink too, with their marks, what's left open and totals" {
  play(() => {
    manager = sample_without(four_leavers)
    offer(manager, 6)
    offer_and_yes(manager, 7)
    tab = invited("val").0.open_tab("/")
    tab.click("Plan")
    expect steps_shown(tab) == shown_after_four_leave
    expect tab.texts(css(".chain small"))[3..5]
      == ["moves from panel 15 to panel 27", "takes panel 15 as a newcomer"]
    expect marks_shown(tab) == ["Eastside Grocery: Offered", "Pine Ridge Motors: Agreed"]
    expect tab.is_visible("Panel 22 is left open.") and totals_shown(tab) == ["$15,200", "$17,400"]
    expect tab.texts(css(".move text")) == ["1", "2", "3", "4", "5", "6", "7"]

    // The first arrow goes from the home end to panel 6, and the last ends at panel 20.
    first = tab.attribute(css(".wall-names + .move path"), "d") else ""
    last = tab.attribute(css(".move:last-child path"), "d") else ""
    expect first.starts_with("M3") and first.contains(" 110") and last.contains(" 69")
  })
}

test "no two numbers on the rink touch" {
  play(() => {
    tab = with_a_pass_and_a_yes().open_tab("/plan")
    expect tab.texts(css(".move text")) == ["1", "2", "3", "4", "5", "6"]
    spots = List.filled_by(6, i => ["x", "y"].map(axis => {
      tab.attribute(css(".move text", text: "{i + 1}"), axis)?.to_float() else never
    }))

    // A number's disc is 8.4 across.
    for a in spots {
      expect spots.count(b => (a[0] - b[0]).hypot(a[1] - b[1]) < 10.0) == 1
    }
  })
}

test "a plan with no steps says why" {
  play(() => {
    tab = signed_in("manager").open_tab("/plan")
    expect tab.is_visible("No panel is open, so there's nothing to plan.")

    manager = town()
    for _ in ["Ace", "Bolt", "Zed"] { offer_and_pass(manager, 1) }
    tab.reload()
    expect tab.texts(css(".empty, .chain-end"))[..2]
      == ["Nobody is in line for any open panel, so nobody would move.", "Panel 1 is left open."]
    expect totals_shown(tab) == ["$1,900", "$1,900"]
  })
}

test "each business has one sign, in the order of their final panels" {
  play(() => {
    tab = with_sponsor_who_moves_twice().open_tab("/plan")
    expect tab.texts(css("tbody td")).chunks(4).map(cells => cells.join(", ")) == [
      "Ironwood Brewing, New, 9, $900 more",
      "Corner Drug Store, 18, 17, The same",
      "Sunrise Diner, 20, 18, The same",
      "Paws & Claws Grooming, New, 20, $400 more",
      "Snowline Plowing, 17, 26, $200 more",
    ]
  })
}

// ## What if they leave?

test "a volunteer supposes four departures, and nothing changes for anyone else" {
  play(() => {
    (manager, (val, _)) = (sample_rink(), invited("val"))
    (before, office, tab) = (history_of(manager), manager.open_tab("/plan"), val.open_tab("/plan"))
    nothing_open = "No panel is open, so there's nothing to plan."
    expect tab.is_visible(nothing_open) and tab.count(css(".supposing")) == 0

    tab.click("What if they leave?")
    for i, panel in [6, 7, 20, 22] { tab.click("{four_leavers[i]} ({panel})") }
    expect steps_shown(tab) == shown_after_four_leave
      and totals_shown(tab) == ["$17,800", "$17,400"]
    expect tab.texts(css(".supposing p")) == [
      "Supposing the departure of Miller's Feed & Seed, Dunn Fuel, Sunrise Diner and Olsen Roofing. Nothing has been recorded.",
    ]
    expect tab.texts(css(".is-open .tile-number")) == ["6", "7", "20", "22"]

    office.reload()
    expect office.is_visible(nothing_open) and history_of(manager) == before
    expect val.send(Server.boards.all()).vacancies == []

    tab.click("Olsen Roofing (22)")
    expect tab.is_visible("No panel is left open.")
    tab.click("Clear the ticks")
    expect tab.is_visible(nothing_open) and tab.count(css(".supposing")) == 0
    expect not tab.is_checked("Dunn Fuel (7)")
  })
}

test "a supposed departure ends the sponsor's offer only in the plan" {
  play(() => {
    manager = sample_without(["Miller's Feed & Seed"])
    offer_and_yes(manager, 6)
    tab = manager.open_tab("/plan")
    tab.click("What if they leave?")
    tab.click("Eastside Grocery (27)")
    expect steps_shown(tab) == [
      "Gino's Pizza 12 6",
      "Corner Drug Store 18 12",
      "Maple Leaf Bakery 15 27",
      "Sunrise Diner 20 18",
      "Ironwood Brewing New 15",
      "Paws & Claws Grooming New 20",
    ]
    expect not tab.is_visible("Record the agreed moves")
      and whose_turn(manager, 6) == "Eastside Grocery accepted"
    tab.click("Clear the ticks")
    expect tab.is_visible("Record the agreed moves")
  })
}

test "a ticked sponsor who no longer has a panel is ignored" {
  play(() => {
    manager = town()
    tab = manager.open_tab("/plan")
    tab.click("What if they leave?")
    tab.click("Ace (4)")
    leave(manager, "Ace")
    expect becomes_true(15s, () => tab.count(css(".supposing")) == 0)
    expect steps_shown(tab) == ["Bolt 6 1", "Zed New 4"]

    no_panels = [business_id(manager, "Ace"), business_id(manager, "Zed"), "made up"]
    expect manager.send(Server.plan.show(no_panels)) == plan_of(manager)
  })
}
