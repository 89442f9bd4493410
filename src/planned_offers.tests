// "Make the offers", as a call and then on the Plan page.
import calls { Edit, Seen }
import test_tabs { BrowserTab, css }
import server/scenarios { anonymous, becomes_true, wait }
import ./entries
import ./main { play }
import ./moves
import ./offers
import ./panels
import ./plan { PlannedOffer }
import ./wishes
import ./testing/accounts { invited }
import ./testing/actions { leave, making_planned, offer, offer_and_pass, offer_and_yes }
import ./testing/books {
  four_leavers, sample_rink, sample_without, town, with_a_pass_and_a_yes, without_millers_and_dunn,
}
import ./testing/lookups {
  business_id, credited, file_of, history_of, next_up, panels_on_offer, plan_of, turn, who_is_where,
  whose_turn,
}
import ./testing/mishaps { crash_and_send_again, race }
import ./testing/plan_page { marks_shown, question, steps_shown }

with scenarios

const changed = "The plan's offers have changed, so none was made. Have another look."

test "the plan's offers are made once, just as they would be singly" {
  play(() => {
    (_, (val, _)) = (without_millers_and_dunn(), invited("val"))
    (before, places, decision) = (credited(val), who_is_where(val), making_planned(val))
    if each(true, false) {
      val.send(decision)
    } else {
      for panel in [6, 7] { offer(val, panel) }
    }

    lines: List<Text> = [
      "val: Panel 7 was offered to Pine Ridge Motors.",
      "val: Panel 6 was offered to Eastside Grocery.",
    ]
    expect credited(val)[..3] == lines + before[..1] and who_is_where(val) == places
    expect credited(val, panel: 7)[0] == lines[0]
    expect credited(val, sponsor_id: business_id(val, "Eastside Grocery"))[0] == lines[1]
    expect whose_turn(val, 6) == "Eastside Grocery offered" and next_up(val, 7)?.offer?.by == "val"

    expect val.send(decision) fails e and e.message == changed
    expect val.send(making_planned(val)) fails e and e.message == "The plan has no offer to make."
  })
}

test "the plan's offers never go round the line, and a panel that's left out is offered later" {
  play(() => {
    manager = sample_without(["Miller's Feed & Seed", "Halvorsen Hardware"])
    offer_and_pass(manager, 6)
    manager.send(making_planned(manager))
    expect panels_on_offer(manager) == [6] and whose_turn(manager, 5) == "Gino's Pizza to_offer"

    manager.send(Server.moves.record(turn(manager, 6)))
    manager.send(making_planned(manager))
    expect whose_turn(manager, 5) == "Lakeside Dental offered"
  })
}

test "the plan's offers are refused if their list has changed, or a panel has had a decision" {
  play(() => {
    manager = without_millers_and_dunn()
    decision = making_planned(manager)
    (eastside, pine_ridge) =
      (business_id(manager, "Eastside Grocery"), business_id(manager, "Pine Ridge Motors"))
    match each(0..6) {
      0 => offer(manager, 7)
      1 => manager.send(Server.wishes.remove(pine_ridge, 7))
      2 => leave(manager, "Halvorsen Hardware")
      3 => _ = manager.send(Server.entries.correct_first_year(pine_ridge, Edit.of(2004, 1990)))
      4 => {
        offer_and_pass(manager, 6)
        manager.send(Server.offers.undo_pass(6, eastside))
      }
      else => {
        manager.send(Server.moves.undo_departure(Seen.of(file_of(manager, "Dunn Fuel").standing)))
        leave(manager, "Dunn Fuel")
      }
    }

    (before, offered) = (history_of(manager), panels_on_offer(manager))
    expect manager.send(decision) fails e and e.message == changed
    expect history_of(manager) == before and panels_on_offer(manager) == offered
  })
}

test "the plan's offers aren't stopped by a change to its other steps, or a wish that ranks lower" {
  play(() => {
    manager = without_millers_and_dunn()
    decision = making_planned(manager)
    manager.send(Server.wishes.add(business_id(manager, "Harbor Physio"), 7))
    leave(manager, "Big Al's Towing")
    offer_and_yes(manager, 26)
    manager.send(decision)
    expect panels_on_offer(manager) == [6, 7, 26]
  })
}

test "a made-up list of offers is refused" {
  play(() => {
    manager = sample_without(four_leavers)
    real = plan_of(manager).to_offer
    out_of_turn = PlannedOffer {
      panel: 20,
      sponsor_id: business_id(manager, "Summit Solar"),
      name: "Summit Solar",
      revision: turn(manager, 20).value.revision,
    }

    made_up = each(copy real[..1], real.reversed(), real + [out_of_turn], real + real)
    expect manager.send(Server.offers.make_planned(Seen.of(made_up))) fails e
      and e.message == changed
    expect panels_on_offer(manager) == []
  })
}

test "the plan's offers race another press and a single offer, and are whole or absent" {
  play(() => {
    people = [without_millers_and_dunn(), invited("val").0, invited("vic").0]
    together = making_planned(people[0])
    winner = race(people, [together, together, Server.offers.make(turn(people[2], 7))])
    outcomes: List<List<Int>> = [[6, 7], [6, 7], [7]]
    expect panels_on_offer(people[0]) == outcomes[winner]
    expect history_of(people[0]).count(it => it.contains("was offered")) == outcomes[winner].size
  })
}

test "the plan's offers are whole or absent after a crash, and are made once if they're sent again" {
  play(() => {
    manager = town()
    leave(manager, "Cove")
    offering = making_planned(manager)
    crash_and_send_again(manager, offering, absent: [], whole: [1, 2], look: panels_on_offer)
    expect history_of(manager).count(it => it.contains("was offered")) == 2
  })
}

// ## On the page

const make = "Make the offers"

const first_two: List<Text> = ["Eastside Grocery for panel 6", "Pine Ridge Motors for panel 7"]

fn ask(tab: BrowserTab) -> List<Text> {
  tab.click(make)
  question(tab)
}

test "a volunteer makes a round of offers, and then the next" with test_tabs {
  play(() => {
    (manager, (val, _)) = (without_millers_and_dunn(), invited("val"))
    (before, places, tab) = (credited(val), who_is_where(val), val.open_tab("/plan"))
    expect ask(tab) == first_two
    tab.click("Cancel")
    expect credited(val) == before and panels_on_offer(val) == [] and marks_shown(tab) == []

    expect ask(tab) == first_two
    tab.click("Go ahead")
    expect tab.has_text(css("body"), "2 offers were made.")
    expect credited(val)[..3] == [
      "val: Panel 7 was offered to Pine Ridge Motors.",
      "val: Panel 6 was offered to Eastside Grocery.",
      before[0],
    ]
    expect val.open_tab("/").texts(css(".vacancy :is(.panel-plate, .badge, h3)"))
      == ["6", "On offer", "Eastside Grocery", "7", "On offer", "Pine Ridge Motors"]
    expect marks_shown(tab) == ["Eastside Grocery: Offered", "Pine Ridge Motors: Offered"]
    expect steps_shown(tab).size == 7 and who_is_where(val) == places and not tab.is_visible(make)

    for panel in [6, 7] { val.send(Server.offers.record_yes(turn(val, panel))) }
    office = manager.open_tab("/plan")
    expect marks_shown(office) == ["Eastside Grocery: Agreed", "Pine Ridge Motors: Agreed"]
    office.click("Record the agreed moves")
    office.click("Record them")
    expect becomes_true(15s, () => tab.is_visible(make))
    expect ask(tab) == ["Corner Drug Store for panel 9", "Maple Leaf Bakery for panel 27"]
  })
}

test "making the offers leaves a pass and a yes as they are" with test_tabs {
  play(() => {
    manager = with_a_pass_and_a_yes()
    pine_ridge = next_up(manager, 7)
    wait(1h)
    tab = manager.open_tab("/plan")
    expect tab.is_visible("Record the agreed moves") and ask(tab) == ["Gino's Pizza for panel 6"]
    tab.click("Go ahead")
    expect marks_shown(tab) == ["Gino's Pizza: Offered", "Pine Ridge Motors: Agreed"]
    passed = manager.send(Server.panels.one(6)).line.filter(it => it.has_passed)
    expect passed.map(it => it.name) == ["Eastside Grocery"]
    expect next_up(manager, 7) == pine_ridge and pine_ridge?.offer is not none
  })
}

test "of two volunteers who go ahead, one is refused" with test_tabs {
  play(() => {
    manager = sample_without(["Miller's Feed & Seed", "Halvorsen Hardware"])
    (before, tabs) = (credited(manager), ["val", "vic"].map(it => invited(it).0.open_tab("/plan")))
    for tab in tabs {
      expect ask(tab) == ["Eastside Grocery for panel 6", "Gino's Pizza for panel 5"]
    }

    tabs[0].click("Go ahead")
    wait(each(0s, 15s))  // The page may or may not have heard.
    tabs[1].click("Go ahead")
    expect tabs[1].has_text(css("body"), changed)
    expect credited(manager)[..3] == [
      "val: Panel 5 was offered to Gino's Pizza.",
      "val: Panel 6 was offered to Eastside Grocery.",
      before[0],
    ]
  })
}

test "the next newcomer is listed after a pass" with test_tabs {
  play(() => {
    manager = sample_without(["Olsen Roofing"])
    tab = manager.open_tab("/plan")
    expect ask(tab) == ["Ironwood Brewing for panel 22"]
    tab.click("Go ahead")
    expect whose_turn(manager, 22) == "Ironwood Brewing offered"
    manager.send(Server.offers.record_pass(turn(manager, 22)))
    expect becomes_true(15s, () => tab.is_visible(make))
    expect ask(tab) == ["Paws & Claws Grooming for panel 22"]
  })
}

type Interruption = new_wish | withdrawn_offer

test "a new wish or a withdrawn offer stops the press, until it's asked again" with test_tabs {
  play(() => {
    (manager, (val, _)) = (without_millers_and_dunn(), invited("val"))
    tab = val.open_tab("/plan")
    var expected = ask(tab)
    match each(Interruption.all) {
      :new_wish => {
        manager.send(Server.wishes.add(business_id(manager, "Kowalski Funeral Home"), 7))
        expected = ["Kowalski Funeral Home for panel 7", "Eastside Grocery for panel 6"]
      }
      :withdrawn_offer => {
        offer(manager, 6)
        manager.send(Server.moves.withdraw_offer(turn(manager, 6)))
      }
    }

    wait(each(0s, 15s))
    expect question(tab) == first_two
    tab.click("Go ahead")
    expect tab.has_text(css("body"), changed) and panels_on_offer(val) == []

    expect ask(tab) == expected
    tab.click("Go ahead")
    expect marks_shown(tab) == expected.map(it => "{it.cut_text(" for ").0}: Offered")
    expect panels_on_offer(val) == [6, 7]
  })
}

test "there's no button with nothing open, or while supposing, or for a visitor" with test_tabs {
  play(() => {
    (manager, (val, _)) = (sample_rink(), invited("val"))
    tab = val.open_tab("/plan")
    expect not tab.is_visible(make)
    leave(manager, "Miller's Feed & Seed")
    expect becomes_true(15s, () => tab.is_visible(make))
    tab.click("What if they leave?")
    tab.click("Dunn Fuel (7)")
    expect not tab.is_visible(make)
    tab.click("Clear the ticks")
    expect ask(tab) == ["Eastside Grocery for panel 6"]
    expect anonymous().post_call(making_planned(val)).status() == 401
    expect panels_on_offer(val) == []
  })
}

test "one offer is asked about in the singular, and Escape makes none" with test_tabs {
  play(() => {
    manager = sample_without(["Miller's Feed & Seed"])
    (before, tab) = (history_of(manager), manager.open_tab("/plan"))
    tab.click(make)
    expect tab.texts(css("dialog h2")) == ["Make 1 offer?"]
    tab.press("escape")
    expect not tab.is_visible("Go ahead") and history_of(manager) == before

    tab.click(make)
    tab.click("Go ahead")
    expect tab.is_visible("1 offer was made.")
    expect whose_turn(manager, 6) == "Eastside Grocery offered"
  })
}
