import test_tabs { BrowserTab, css }
import server/scenarios { TestClient, anonymous, becomes_true, wait }
import ./main { play }
import ./moves
import ./offers { offers_changed }
import ./panels
import ./wishes
import ./testing/accounts { invited, signed_in }
import ./testing/actions {
  leave, making_planned, offer, offer_and_move, offer_and_pass, offer_and_yes,
}
import ./testing/books {
  four_leavers, sample_rink, sample_without, town, with_a_pass_and_a_yes, with_four_yeses,
  with_newcomer_who_has_a_wish, with_sponsor_who_moves_twice, with_yes_to_second_wish,
  without_millers_and_dunn,
}
import ./testing/lookups {
  business_id, credited, history_of, next_up, panels_on_offer, plan_of, planned, turn, who_is_where,
  whose_turn,
}

with scenarios, test_tabs

const steps_after_four_leave: List<Text> = [
  "Eastside Grocery 27 to 6",
  "Pine Ridge Motors 9 to 7",
  "Corner Drug Store 18 to 9",
  "Maple Leaf Bakery 15 to 27",
  "Ironwood Brewing to 15",
  "Paws & Claws Grooming to 18",
  "Summit Solar to 20",
]

test "the plan for four departures is what then happens" {
  play(() => {
    manager = sample_without(four_leavers)
    expect planned(manager) == steps_after_four_leave
    plan = plan_of(manager)
    expect (plan.left_open, plan.total_now, plan.total_after) == ([22], 15_200, 17_400)

    var expected = plan.tiles.map(tile => tile.sponsor)
    for step in plan.steps {
      offer_and_move(manager, step.to)
      if step.from is some(from) { expected[from - 1] = none }
      expected[step.to - 1] = step.name
      expect manager.send(Server.boards.all()).tiles.map(tile => tile.sponsor) == expected
    }

    done = plan_of(manager)
    expect done.steps == [] and (done.left_open, done.total_now) == ([22], 17_400)
  })
}

test "a pass changes who goes where" {
  play(() => {
    manager = sample_without(four_leavers)
    offer_and_pass(manager, 6)
    expect planned(manager) == [
      "Gino's Pizza 12 to 6",
      "Pine Ridge Motors 9 to 7",
      "Corner Drug Store 18 to 12",
      "Ironwood Brewing to 9",
      "Paws & Claws Grooming to 18",
      "Summit Solar to 20",
    ]
  })
}

test "a sponsor takes its highest wish, though it has said yes to another" {
  play(() => {
    manager = with_yes_to_second_wish()
    others: List<Text> = [
      "Lakeside Dental 1 to 5",
      "Corner Drug Store 18 to 12",
      "Fairview Florist 25 to 1",
      "Sunrise Diner 20 to 18",
      "Ironwood Brewing to 25",
      "Paws & Claws Grooming to 20",
    ]

    expect planned(manager) == [Text("Gino's Pizza 12 to 6")] + others
    offer_and_yes(manager, 6)
    expect planned(manager) == [Text("Gino's Pizza 12 to 6, agreed")] + others
  })
}

test "a sponsor moves twice" {
  play(() => {
    expect planned(with_sponsor_who_moves_twice()) == [
      "Corner Drug Store 18 to 9",
      "Snowline Plowing 17 to 26",
      "Corner Drug Store 9 to 17",
      "Sunrise Diner 20 to 18",
      "Ironwood Brewing to 9",
      "Paws & Claws Grooming to 20",
    ]
  })
}

test "a newcomer takes the panel on offer to it, and then moves on to its wish" {
  play(() => {
    manager = with_newcomer_who_has_a_wish()
    expect planned(manager) == [
      "Main Street Barbers 24 to 28",
      "Ironwood Brewing to 22",
      "Paws & Claws Grooming to 20",
      "Summit Solar to 24",
    ]

    offer(manager, 20)
    expect planned(manager) == [
      "Main Street Barbers 24 to 28",
      "Ironwood Brewing to 20",
      "Ironwood Brewing 20 to 22",
      "Paws & Claws Grooming to 20",
      "Summit Solar to 24",
    ]
  })
}

// ## The offers that it calls for

// Each of them, as in "Ace for 1".
fn to_offer(person: TestClient) -> List<Text> {
  plan_of(person).to_offer.map(it => "{it.name} for {it.panel}")
}

test "a panel isn't listed if its step would go round the line, or if no step fills it" {
  play(() => {
    // Ironwood is first in line for 20 and 22. The plan gives Summit Solar 20, and leaves 22 open.
    expect to_offer(sample_without(four_leavers))
      == ["Eastside Grocery for 6", "Pine Ridge Motors for 7"]
  })
}

test "a panel that's filled twice is listed once, for its first step" {
  play(() => {
    expect to_offer(with_sponsor_who_moves_twice())
      == ["Corner Drug Store for 9", "Snowline Plowing for 26"]
  })
}

test "a panel isn't listed while its first in line has a better one to take" {
  play(() => {
    manager = sample_without(["Miller's Feed & Seed", "Halvorsen Hardware", "Dunn Fuel"])
    offer_and_pass(manager, 6)
    expect planned(manager).has("Lakeside Dental 1 to 5")
    expect to_offer(manager) == ["Gino's Pizza for 6", "Pine Ridge Motors for 7"]
  })
}

test "a panel is listed for a business's second step, if it's first in line already" {
  play(() => {
    manager = with_newcomer_who_has_a_wish()
    offer(manager, 20)
    expect to_offer(manager) == ["Main Street Barbers for 28", "Ironwood Brewing for 22"]
  })
}

// ## The page

// Each step, as in "Ace 4 1", or "Zed New 6".
fn steps_shown(tab: BrowserTab) -> List<Text> {
  tab.texts(css(".chain :is(a, .hop b)")).chunks(3).map(parts => parts.join(" "))
}

// Each step that has a mark, as in "Ace: Agreed".
fn marks_shown(tab: BrowserTab) -> List<Text> {
  tab.texts(css(".chain li:has(.badge) :is(a, .badge)")).chunks(2).map(parts => parts.join(": "))
}

fn totals_shown(tab: BrowserTab) -> List<Text> { tab.texts(css(".stats dt + dd")) }

const shown_after_four_leave: List<Text> = [
  "Eastside Grocery 27 6",
  "Pine Ridge Motors 9 7",
  "Corner Drug Store 18 9",
  "Maple Leaf Bakery 15 27",
  "Ironwood Brewing New 15",
  "Paws & Claws Grooming New 18",
  "Summit Solar New 20",
]

test "a volunteer sees the steps, on the rink too, with their marks, what's left open and totals" {
  play(() => {
    manager = sample_without(four_leavers)
    offer(manager, 6)
    offer_and_yes(manager, 7)
    tab = invited("val").0.open_tab("/")
    tab.click("Plan")
    expect steps_shown(tab) == shown_after_four_leave
    expect tab.texts(css(".chain small"))[3..5]
      == ["moves from panel 15 to panel 27", "takes panel 15 as a newcomer"]
    expect marks_shown(tab) == ["Eastside Grocery: Offered", "Pine Ridge Motors: Agreed"]
    expect tab.is_visible("Panel 22 is left open.") and totals_shown(tab) == ["$15,200", "$17,400"]
    expect tab.texts(css(".move text")) == ["1", "2", "3", "4", "5", "6", "7"]

    // The first arrow goes from the home end to panel 6, and the last ends at panel 20.
    first = tab.attribute(css(".wall-names + .move path"), "d") else ""
    last = tab.attribute(css(".move:last-child path"), "d") else ""
    expect first.starts_with("M3") and first.contains(" 110") and last.contains(" 69")
  })
}

test "a plan with no steps says why" {
  play(() => {
    tab = signed_in("manager").open_tab("/plan")
    expect tab.is_visible("No panel is open, so there's nothing to plan.")

    manager = town()
    for _ in ["Ace", "Bolt", "Zed"] { offer_and_pass(manager, 1) }
    tab.reload()
    expect tab.texts(css(".empty, .chain-end"))[..2]
      == ["Nobody is in line for any open panel, so nobody would move.", "Panel 1 is left open."]
    expect totals_shown(tab) == ["$1,900", "$1,900"]
  })
}

test "each business has one sign, in the order of their final panels" {
  play(() => {
    tab = with_sponsor_who_moves_twice().open_tab("/plan")
    expect tab.texts(css("tbody td")).chunks(4).map(cells => cells.join(", ")) == [
      "Ironwood Brewing, New, 9, $900 more",
      "Corner Drug Store, 18, 17, The same",
      "Sunrise Diner, 20, 18, The same",
      "Paws & Claws Grooming, New, 20, $400 more",
      "Snowline Plowing, 17, 26, $200 more",
    ]
  })
}

// ## What if they leave?

test "a volunteer supposes four departures, and nothing changes for anyone else" {
  play(() => {
    (manager, (val, _)) = (sample_rink(), invited("val"))
    (before, office, tab) = (history_of(manager), manager.open_tab("/plan"), val.open_tab("/plan"))
    nothing_open = "No panel is open, so there's nothing to plan."
    expect tab.is_visible(nothing_open) and tab.count(css(".supposing")) == 0

    tab.click("What if they leave?")
    for i, panel in [6, 7, 20, 22] { tab.click("{four_leavers[i]} ({panel})") }
    expect steps_shown(tab) == shown_after_four_leave
      and totals_shown(tab) == ["$17,800", "$17,400"]
    expect tab.texts(css(".supposing p")) == [
      "Supposing the departure of Miller's Feed & Seed, Dunn Fuel, Sunrise Diner and Olsen Roofing. Nothing has been recorded.",
    ]
    expect tab.texts(css(".is-open .tile-number")) == ["6", "7", "20", "22"]

    office.reload()
    expect office.is_visible(nothing_open) and history_of(manager) == before
    expect val.send(Server.boards.all()).vacancies == []

    tab.click("Olsen Roofing (22)")
    expect tab.is_visible("No panel is left open.")
    tab.click("Clear the ticks")
    expect tab.is_visible(nothing_open) and tab.count(css(".supposing")) == 0
    expect not tab.is_checked("Dunn Fuel (7)")
  })
}

test "a supposed departure ends the sponsor's offer only in the plan" {
  play(() => {
    manager = sample_without(["Miller's Feed & Seed"])
    offer_and_yes(manager, 6)
    tab = manager.open_tab("/plan")
    tab.click("What if they leave?")
    tab.click("Eastside Grocery (27)")
    expect steps_shown(tab) == [
      "Gino's Pizza 12 6",
      "Corner Drug Store 18 12",
      "Maple Leaf Bakery 15 27",
      "Sunrise Diner 20 18",
      "Ironwood Brewing New 15",
      "Paws & Claws Grooming New 20",
    ]
    expect not tab.is_visible(record) and whose_turn(manager, 6) == "Eastside Grocery accepted"
    tab.click("Clear the ticks")
    expect tab.is_visible(record)
  })
}

test "a ticked sponsor who no longer has a panel is ignored" {
  play(() => {
    manager = town()
    tab = manager.open_tab("/plan")
    tab.click("What if they leave?")
    tab.click("Ace (4)")
    leave(manager, "Ace")
    expect becomes_true(15s, () => tab.count(css(".supposing")) == 0)
    expect steps_shown(tab) == ["Bolt 6 1", "Zed New 4"]

    no_panels = [business_id(manager, "Ace"), business_id(manager, "Zed"), "made up"]
    expect manager.send(Server.plan.show(no_panels)) == plan_of(manager)
  })
}

// ## Recording the agreed moves

const record = "Record the agreed moves"

fn question(tab: BrowserTab) -> List<Text> { tab.texts(css("dialog li p")) }

const after_eastside: List<Text> = [
  "Pine Ridge Motors moves from panel 9 to panel 7.",
  "Kowalski Funeral Home is now first in line, but Pine Ridge Motors has the offer.",
  "Ironwood Brewing takes panel 20 as a newcomer.",
]

test "there's no button until a step is agreed" {
  play(() => {
    manager = with_yes_to_second_wish()
    tab = manager.open_tab("/plan")
    expect not tab.is_visible(record) and not tab.is_visible("Agreed")
    offer_and_yes(manager, 6)
    expect becomes_true(15s, () => tab.is_visible(record))
    tab.click(record)
    expect question(tab) == ["Gino's Pizza moves from panel 12 to panel 6."]
    tab.click("Record them")
    expect steps_shown(tab)[0] == "Lakeside Dental 1 5" and not tab.is_visible(record)
  })
}

test "the manager records the listed moves, and a second screen is then refused" {
  play(() => {
    manager = with_four_yeses()
    expect not invited("val").0.open_tab("/plan").is_visible(record)
    (office, home) = (manager.open_tab("/plan"), signed_in("manager").open_tab("/plan"))
    for tab in [office, home] { tab.click(record) }
    expect question(office)
      == [Text("Eastside Grocery moves from panel 27 to panel 6.")] + after_eastside
    office.click("Record them")
    expect office.has_text(css("body"), "3 moves were recorded.")
    expect office.texts(css(".is-open .tile-number")) == ["9", "22", "27"]

    recorded = history_of(manager)
    wait(each(0s, 15s))  // The page may or may not have heard.
    home.click("Record them")
    expect home.has_text(css("body"), "The agreed moves have changed, so none was recorded.")
    expect history_of(manager) == recorded
  })
}

test "a pass while the question is open stops every move, until it's asked again" {
  play(() => {
    (manager, (val, _)) = (with_four_yeses(), invited("val"))
    (before, tab) = (who_is_where(manager), manager.open_tab("/plan"))
    tab.click(record)
    val.send(Server.offers.record_pass(turn(val, 6)))
    wait(each(0s, 15s))
    tab.click("Record them")
    expect tab.has_text(css("body"), "The agreed moves have changed, so none was recorded.")
    expect who_is_where(manager) == before

    tab.click(record)
    expect question(tab) == after_eastside
    tab.click("Record them")
    expect tab.texts(css(".is-open .tile-number")) == ["6", "9", "22"]
  })
}

test "nothing is recorded if the question is canceled, and there's no button while supposing" {
  play(() => {
    manager = with_four_yeses()
    (before, tab) = (history_of(manager), manager.open_tab("/plan"))
    tab.click(record)
    tab.click("Cancel")
    tab.click("What if they leave?")
    tab.click("Keller Law Office (28)")
    expect tab.count(css(".chain .badge")) == 3 and not tab.is_visible(record)
    expect history_of(manager) == before
  })
}

// ## Making the offers

const make = "Make the offers"

const first_two: List<Text> = ["Eastside Grocery for panel 6", "Pine Ridge Motors for panel 7"]

fn ask(tab: BrowserTab) -> List<Text> {
  tab.click(make)
  question(tab)
}

test "a volunteer makes a round of offers, and then the next" {
  play(() => {
    (manager, (val, _)) = (without_millers_and_dunn(), invited("val"))
    (before, places, tab) = (credited(val), who_is_where(val), val.open_tab("/plan"))
    expect ask(tab) == first_two
    tab.click("Cancel")
    expect credited(val) == before and panels_on_offer(val) == [] and marks_shown(tab) == []

    expect ask(tab) == first_two
    tab.click("Go ahead")
    expect tab.has_text(css("body"), "2 offers were made.")
    expect credited(val)[..3] == [
      "val: Panel 7 was offered to Pine Ridge Motors.",
      "val: Panel 6 was offered to Eastside Grocery.",
      before[0],
    ]
    expect val.open_tab("/").texts(css(".vacancy :is(.panel-plate, .badge, h3)"))
      == ["6", "On offer", "Eastside Grocery", "7", "On offer", "Pine Ridge Motors"]
    expect marks_shown(tab) == ["Eastside Grocery: Offered", "Pine Ridge Motors: Offered"]
    expect steps_shown(tab).size == 7 and who_is_where(val) == places and not tab.is_visible(make)

    for panel in [6, 7] { val.send(Server.offers.record_yes(turn(val, panel))) }
    office = manager.open_tab("/plan")
    expect marks_shown(office) == ["Eastside Grocery: Agreed", "Pine Ridge Motors: Agreed"]
    office.click(record)
    office.click("Record them")
    expect becomes_true(15s, () => tab.is_visible(make))
    expect ask(tab) == ["Corner Drug Store for panel 9", "Maple Leaf Bakery for panel 27"]
  })
}

test "making the offers leaves a pass and a yes as they are" {
  play(() => {
    manager = with_a_pass_and_a_yes()
    pine_ridge = next_up(manager, 7)
    wait(1h)
    tab = manager.open_tab("/plan")
    expect tab.is_visible(record) and ask(tab) == ["Gino's Pizza for panel 6"]
    tab.click("Go ahead")
    expect marks_shown(tab) == ["Gino's Pizza: Offered", "Pine Ridge Motors: Agreed"]
    passed = manager.send(Server.panels.one(6)).line.filter(it => it.has_passed)
    expect passed.map(it => it.name) == ["Eastside Grocery"]
    expect next_up(manager, 7) == pine_ridge and pine_ridge?.offer is not none
  })
}

test "no two numbers on the rink touch" {
  play(() => {
    tab = with_a_pass_and_a_yes().open_tab("/plan")
    expect tab.texts(css(".move text")) == ["1", "2", "3", "4", "5", "6"]
    spots = List.filled_by(6, i => ["x", "y"].map(axis => {
      tab.attribute(css(".move text", text: "{i + 1}"), axis)?.to_float() else never
    }))

    // A number's disc is 8.4 across.
    for a in spots {
      expect spots.count(b => (a[0] - b[0]).hypot(a[1] - b[1]) < 10.0) == 1
    }
  })
}

test "of two volunteers who go ahead, one is refused" {
  play(() => {
    manager = sample_without(["Miller's Feed & Seed", "Halvorsen Hardware"])
    (before, tabs) = (credited(manager), ["val", "vic"].map(it => invited(it).0.open_tab("/plan")))
    for tab in tabs {
      expect ask(tab) == ["Eastside Grocery for panel 6", "Gino's Pizza for panel 5"]
    }

    tabs[0].click("Go ahead")
    wait(each(0s, 15s))  // The page may or may not have heard.
    tabs[1].click("Go ahead")
    expect tabs[1].has_text(css("body"), offers_changed)
    expect credited(manager)[..3] == [
      "val: Panel 5 was offered to Gino's Pizza.",
      "val: Panel 6 was offered to Eastside Grocery.",
      before[0],
    ]
  })
}

test "the next newcomer is listed after a pass" {
  play(() => {
    manager = sample_without(["Olsen Roofing"])
    tab = manager.open_tab("/plan")
    expect ask(tab) == ["Ironwood Brewing for panel 22"]
    tab.click("Go ahead")
    expect whose_turn(manager, 22) == "Ironwood Brewing offered"
    manager.send(Server.offers.record_pass(turn(manager, 22)))
    expect becomes_true(15s, () => tab.is_visible(make))
    expect ask(tab) == ["Paws & Claws Grooming for panel 22"]
  })
}

type Interruption = new_wish | withdrawn_offer

test "a new wish or a withdrawn offer stops the press, until it's asked again" {
  play(() => {
    (manager, (val, _)) = (without_millers_and_dunn(), invited("val"))
    tab = val.open_tab("/plan")
    var expected = ask(tab)
    match each(Interruption.all) {
      :new_wish => {
        manager.send(Server.wishes.add(business_id(manager, "Kowalski Funeral Home"), 7))
        expected = ["Kowalski Funeral Home for panel 7", "Eastside Grocery for panel 6"]
      }
      :withdrawn_offer => {
        offer(manager, 6)
        manager.send(Server.moves.withdraw_offer(turn(manager, 6)))
      }
    }

    wait(each(0s, 15s))
    expect question(tab) == first_two
    tab.click("Go ahead")
    expect tab.has_text(css("body"), offers_changed) and panels_on_offer(val) == []

    expect ask(tab) == expected
    tab.click("Go ahead")
    expect marks_shown(tab) == expected.map(it => "{it.cut_text(" for ").0}: Offered")
    expect panels_on_offer(val) == [6, 7]
  })
}

test "there's no button with nothing open, or while supposing, or for a visitor" {
  play(() => {
    (manager, (val, _)) = (sample_rink(), invited("val"))
    tab = val.open_tab("/plan")
    expect not tab.is_visible(make)
    leave(manager, "Miller's Feed & Seed")
    expect becomes_true(15s, () => tab.is_visible(make))
    tab.click("What if they leave?")
    tab.click("Dunn Fuel (7)")
    expect not tab.is_visible(make)
    tab.click("Clear the ticks")
    expect ask(tab) == ["Eastside Grocery for panel 6"]
    expect anonymous().post_call(making_planned(val)).status() == 401
    expect panels_on_offer(val) == []
  })
}
