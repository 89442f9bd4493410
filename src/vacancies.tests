import test_tabs { BrowserTab, css }
import server/scenarios { TestClient, becomes_true, wait }
import ./main { play }
import ./moves
import ./wishes
import ./testing/accounts { invited, signed_in }
import ./testing/actions { add_waiting, leave, offer, offer_and_pass }
import ./testing/books {
  four_leavers, sample_rink, sample_without, town, with_newcomer_who_has_a_wish,
  with_sponsor_who_moves_twice, with_yes_to_second_wish,
}
import ./testing/lookups { business_id, file_of, planned, turn, who_is_where, whose_turn }

with scenarios, test_tabs

fn caller(tab: BrowserTab) -> List<Text> { tab.texts(css(".caller :is(.badge, h3, .reason)")) }

test "a volunteer works down the line, and the manager records the move" {
  play(() => {
    (office, tab) = (town().open_tab("/"), invited("val").0.open_tab("/"))
    expect tab.is_visible("Prime panel, $900")
    expect caller(tab)
      == ["First in line", "Ace", "Sponsor since 1990, now on panel 4. This one costs $300 more."]
    tab.click("Offer panel 1 to Ace")
    tab.click("They passed")
    tab.click("Offer panel 1 to Bolt")
    tab.click("They said yes")
    expect caller(tab)
      == ["Said yes", "Bolt", "Sponsor since 2000, now on panel 6. This one costs $500 more."]
    expect not tab.is_visible("Record the move") and not tab.is_visible("Withdraw")

    expect becomes_true(15s, () => office.is_visible("Said yes"))
    office.reload()
    office.click("Record the move")
    expect office.has_text(css("dialog"), "Panel 6 opens at the same time.")
    office.click("Move them")
    expect office.is_visible("Panel 1: Bolt, Renewed") and office.is_visible("Panel 6: Open")
    expect caller(office) == ["First in line", "Zed", "A newcomer from the waiting list."]
  })
}

test "a volunteer whose offer is overtaken is told who has it" {
  play(() => {
    (manager, tab) = (town(), invited("val").0.open_tab("/"))
    tab.set_network(:late_request(2s))
    tab.click("Offer panel 1 to Ace")
    offer_and_pass(manager, 1)
    wait(10s)
    expect tab.has_text(css("body"), "Bolt is now first in line for panel 1.")
    expect whose_turn(manager, 1) == "Bolt to_offer"
  })
}

test "a pass that arrives late doesn't answer a newer offer to the same sponsor" {
  play(() => {
    manager = town()
    offer(manager, 1)
    tab = invited("val").0.open_tab("/")
    tab.set_network(:late_request(5s))
    tab.click("They passed")
    manager.send(Server.moves.withdraw_offer(turn(manager, 1)))
    offer(manager, 1)
    wait(20s)
    expect whose_turn(manager, 1) == "Ace offered"
  })
}

test "a press just after the card has changed to someone else is stopped" {
  play(() => {
    manager = town()
    offer(manager, 1)
    tab = invited("val").0.open_tab("/")
    manager.send(Server.offers.record_pass(turn(manager, 1)))
    offer(manager, 1)
    expect becomes_true(15s, () => caller(tab).has("Bolt"))
    tab.click("They passed")
    expect tab.has_text(css("body"), "has changed since")
    expect whose_turn(manager, 1) == "Bolt offered"
  })
}

test "a move is recorded once, whatever the network does" {
  play(() => {
    manager = town()
    offer(manager, 1)
    tab = manager.open_tab("/")
    tab.click("Record the move")
    tab.set_network(each(:lost_request(1), :lost_reply(1), :repeat(5s)))
    tab.click("Move them")
    wait(45s)
    expect who_is_where(manager) == "1 Ace, 2 Cove, 4 open, 6 Bolt"
    expect whose_turn(manager, 4) == "Bolt to_offer"
  })
}

test "an offer with no answer for a week is flagged, but still stands" {
  play(() => {
    offer(town(), 1)
    wait(167h)
    expect not signed_in("manager").open_tab("/").is_visible("Time to call again")
    wait(1h)
    expect caller(signed_in("manager").open_tab("/"))[..3]
      == ["On offer", "Time to call again", "Ace"]
    tab = signed_in("manager").open_tab("/")
    tab.click("They said yes")
    expect caller(tab)[..2] == ["Said yes", "Ace"]
  })
}

test "the card, the table and the waiting list say whom to call, and on what number" {
  play(() => {
    manager = sample_rink()
    leave(manager, "Dunn Fuel")
    tab = manager.open_tab("/")
    expect tab.texts(css(".contact li")) == ["Sam Whitfield", "555-0119", "sam@pineridge.example"]
    expect tab.attribute("555-0119", "href") == "tel:555-0119"
    tab.click("Sponsors")
    expect tab.texts(css("tbody tr:first-child td"))[4..6] == ["Nils Halvorsen", "555-0115"]
    tab.click("Waiting")
    expect tab.texts(css(".contact li"))[..2] == ["Max Feldman", "555-0139"]
  })
}

// ## An offer that has been overtaken

// What the card warns of, which has to be the same on the boards and on the panel's own page.
fn warnings(person: TestClient, panel: Int) -> List<Text> {
  tab = person.open_tab("/")
  on_boards = tab.texts(css(".vacancy .alert"))
  tab.click("See the line for panel {panel}")
  expect tab.texts(css(".vacancy .alert")) == on_boards
  tab.close()
  on_boards
}

test "a yes stands when a sponsor is put back in line, and the manager is warned before the move" {
  play(() => {
    (manager, (val, _)) = (sample_rink(), invited("val"))
    leave(val, "Dunn Fuel")
    for _ in ["Pine Ridge Motors", "The Penalty Box Pub"] { offer_and_pass(val, 7) }
    offer(val, 7)
    val.send(Server.offers.record_yes(turn(val, 7)))
    expect warnings(val, 7) == []

    val.send(Server.offers.undo_pass(7, business_id(val, "Pine Ridge Motors")))
    warning = "Pine Ridge Motors is now first in line, but Ironwood Brewing has the offer."
    expect warnings(val, 7) == [warning] and warnings(manager, 7) == [warning]
    office = manager.open_tab("/")
    expect caller(office)[..2] == ["Said yes", "Ironwood Brewing"]
    office.click("Record the move")
    expect office.has_text(css("dialog"), "{warning} Ironwood Brewing comes off the waiting list.")
    office.click("Move them")
    expect file_of(val, "Ironwood Brewing").standing.panel == 7
  })
}

test "the card names whoever is first in line, until the offer is withdrawn" {
  play(() => {
    (manager, (val, _)) = (sample_rink(), invited("val"))
    leave(val, "Miller's Feed & Seed")
    offer(val, 6)
    val.send(Server.wishes.add(business_id(val, "Keller Law Office"), 6))
    expect warnings(val, 6) == []

    for name in ["Kowalski Funeral Home", "Halvorsen Hardware"] {
      val.send(Server.wishes.add(business_id(val, name), 6))
    }

    expect warnings(val, 6)
      == ["Halvorsen Hardware is now first in line, but Eastside Grocery has the offer."]
    val.send(Server.wishes.remove(business_id(val, "Halvorsen Hardware"), 6))
    expect warnings(val, 6)
      == ["Kowalski Funeral Home is now first in line, but Eastside Grocery has the offer."]

    manager.open_tab("/").click("Withdraw")
    expect warnings(val, 6) == []
    expect caller(val.open_tab("/"))[..2] == ["First in line", "Kowalski Funeral Home"]
  })
}

test "a newcomer who is put back in line overtakes a later one" {
  play(() => {
    manager = town()
    _ = add_waiting(manager, "Acme")
    for _ in ["Ace", "Bolt", "Zed"] { offer_and_pass(manager, 1) }
    offer(manager, 1)
    manager.send(Server.offers.undo_pass(1, business_id(manager, "Zed")))
    expect warnings(manager, 1) == ["Zed is now first in line, but Acme has the offer."]
  })
}

test "a move isn't recorded if someone became first in line while its question was open" {
  play(() => {
    manager = town()
    offer_and_pass(manager, 1)
    offer(manager, 1)
    if each(false, true) {
      manager.send(Server.offers.undo_pass(1, business_id(manager, "Ace")))
    }

    office = manager.open_tab("/")
    office.click("Record the move")
    manager.send(Server.wishes.add(business_id(manager, "Cove"), 1))
    wait(each(0s, 15s))  // The page may or may not have heard.
    office.click("Move them")
    expect office.has_text(css("body"), "Cove is now first in line for panel 1. Have another look.")
    expect whose_turn(manager, 1) == "Bolt offered"

    wait(15s)
    office.click("Record the move")
    expect office.has_text(css("dialog"), "Cove is now first in line, but Bolt has the offer.")
    office.click("Move them")
    expect who_is_where(manager) == "1 Bolt, 2 Cove, 4 Ace, 6 open"
  })
}

// ## What the plan says about each card

fn advice(tab: BrowserTab) -> List<Text> {
  tab.texts(css(".vacancy :is(.panel-plate, h3, .wait, footer a:first-child)"))
}

test "the cards come in the plan's order, and say when to wait" {
  play(() => {
    tab = sample_without(four_leavers).open_tab("/")
    for_twenty: List<Text> = [
      "20",
      "Ironwood Brewing",
      "Wait. Ironwood Brewing would end up on panel 15, and Summit Solar would get this one.",
      "Step 7 of the plan",
    ]

    expect advice(tab)[..6] == [
      "6", "Eastside Grocery", "Step 1 of the plan",
      "7", "Pine Ridge Motors", "Step 2 of the plan",
    ]
    expect advice(tab)[6..10] == for_twenty
    expect advice(tab)[10..] == [
      "22",
      "Ironwood Brewing",
      "Wait. Ironwood Brewing would end up on panel 15, and nobody would get this one.",
      "The plan leaves it open",
    ]

    // The panel's own page has the same advice, beside its preview of that panel alone.
    tab.click("See the line for panel 20")
    expect advice(tab) == for_twenty and tab.texts(css(".chain a")) == ["Ironwood Brewing"]
    tab.click("Step 7 of the plan")
    expect tab.address().starts_with("/plan") and tab.texts(css("#step-7 a")) == ["Summit Solar"]
  })
}

test "a card that says to wait comes at its own step, and has no arrow" {
  play(() => {
    tab = with_yes_to_second_wish().open_tab("/")
    expect advice(tab) == [
      "6",
      "Gino's Pizza",
      "Step 1 of the plan",
      "5",
      "Gino's Pizza",
      "Wait. Gino's Pizza would end up on panel 6, and Lakeside Dental would get this one.",
      "Step 2 of the plan",
    ]

    // Panel 6 is the sixth of ten on the bench side.
    expect tab.count(css(".move")) == 1
    expect (tab.attribute(css(".move path"), "d") else "").contains(" 110")
  })
}

test "a card gives the first of two steps that fill its panel" {
  play(() => {
    expect advice(with_sponsor_who_moves_twice().open_tab("/")) == [
      "9", "Corner Drug Store", "Step 1 of the plan",
      "26", "Snowline Plowing", "Step 2 of the plan",
    ]
  })
}

test "a card that says to wait names the first of two businesses that would get its panel" {
  play(() => {
    manager = with_yes_to_second_wish()
    manager.send(Server.wishes.add(business_id(manager, "Lakeside Dental"), 18))
    manager.send(Server.wishes.reorder(business_id(manager, "Lakeside Dental"), 18, 5))
    expect planned(manager).filter(it => it.ends_with(" to 5"))
      == ["Lakeside Dental 1 to 5", "The Penalty Box Pub 10 to 5"]
    expect manager.open_tab("/").texts(css(".wait"))
      == ["Wait. Gino's Pizza would end up on panel 6, and Lakeside Dental would get this one."]
  })
}

test "a volunteer can offer a panel whose card says to wait" {
  play(() => {
    _ = with_newcomer_who_has_a_wish()
    tab = invited("val").0.open_tab("/")
    expect tab.texts(css(".wait")) == [
      "Wait. Ironwood Brewing would end up on panel 22, and Paws & Claws Grooming would get this one.",
    ]
    tab.click("Offer panel 20 to Ironwood Brewing")
    expect advice(tab)[3..] == [
      "20", "Ironwood Brewing", "Step 2 of the plan",
      "22", "Ironwood Brewing", "Step 3 of the plan",
    ]
  })
}

test "a card with nobody in line doesn't say to wait" {
  play(() => {
    manager = town()
    for _ in ["Ace", "Bolt", "Zed"] { offer_and_pass(manager, 1) }
    expect advice(manager.open_tab("/")) == ["1", "The plan leaves it open"]
  })
}
