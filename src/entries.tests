import test_tabs
import server/scenarios
import ./main { play }
import ./panels
import ./testing/accounts { invited }
import ./testing/actions { add_sponsor, details, offer, offer_and_move, offer_and_yes }
import ./testing/books { sample_without, small_rink, town }
import ./testing/lookups { business_id, file_of, history_of, who_is_where, whose_turn }
import ./testing/mishaps { race }

with scenarios

test "a sponsor is only entered on a panel that exists and is free, with a first year that has come" {
  play(() => {
    manager = small_rink()
    _ = add_sponsor(manager, "Ace", 1990, 1)
    expect add_sponsor(manager, "Bolt", 1980, 1) fails e and e.message == "Ace already has panel 1."
    expect add_sponsor(manager, "Bolt", 1980, 9) fails e and e.message == "There's no panel 9."
    expect add_sponsor(manager, "Bolt", 2028, 2) fails e
      and e.message == "A first year can't be after the 2027–28 season."
    _ = add_sponsor(manager, "Bolt", 2027, 2)
  })
}

test "of two managers who enter a sponsor on one panel at once, one succeeds" {
  play(() => {
    managers = [small_rink(), invited("max", :manager).0]
    entries = [0, 1].map(i => NewEntry { details: details("Shop {i}"), first_year: 1990 })
    _ = race(managers, entries.map(entry => Server.entries.add(1, entry)))
  })
}

test "the manager enters one blank panel's sponsor, and opens another" with test_tabs {
  play(() => {
    manager = small_rink()
    expect invited("val").0
      .open_tab("/panels/2")
      .is_visible("The rink manager hasn't entered who has this panel.")
    tab = manager.open_tab("/panels/2")
    tab.type("Business", "Ace")
    tab.type("First year as a sponsor", "90")
    tab.click("Enter the sponsor")
    expect tab.is_visible("Enter a year, such as 1998.")
    tab.type("First year as a sponsor", "1990")
    tab.click("Enter the sponsor")
    expect tab.is_visible("Sponsor since 1990.")
    tab.visit("/panels/3")
    tab.click("Nobody: open it")
    tab.click("Open it")
    expect who_is_where(manager) == "2 Ace, 3 open"
    expect manager.send(Server.entries.open_panel(2)) fails e
      and e.message == "Ace already has panel 2."
  })
}

test "a corrected first year changes the line, and only the manager can correct one"
    with test_tabs {
  play(() => {
    (manager, (val, _)) = (town(), invited("val"))
    bolt = business_id(manager, "Bolt")
    expect not val.open_tab("/sponsors/{bolt}").is_visible("Correct this entry")
    expect val.send(Server.entries.correct_first_year(bolt, Edit.of(2000, 1985))) fails e
      and e.kind is :forbidden
    tab = manager.open_tab("/sponsors/{bolt}")
    tab.click("Correct this entry")
    tab.type("First year", "1985")
    tab.click("Correct the year")
    expect whose_turn(val, 1) == "Bolt to_offer"
  })
}

test "striking out a mistake blanks its panel and ends its offer, but not after a move"
    with test_tabs {
  play(() => {
    manager = town()
    offer(manager, 1)
    tab = manager.open_tab("/sponsors/{business_id(manager, "Ace")}")
    tab.click("Correct this entry")
    tab.click("Strike out this entry")
    tab.click("Strike them out")
    expect tab.address() == "/sponsors" and who_is_where(manager) == "1 open, 2 Cove, 6 Bolt"

    offer_and_move(manager, 1)
    expect manager.send(
      Server.entries.strike_out(Seen.of(file_of(manager, "Bolt").standing))
    ) fails e and e.message == "Bolt has taken up an offer, so record a departure instead."
  })
}

test "striking out a sponsor who has said yes ends the offer, and the next in line is up" {
  play(() => {
    manager = sample_without(["Miller's Feed & Seed"])
    offer_and_yes(manager, 6)
    manager.send(Server.entries.strike_out(Seen.of(file_of(manager, "Eastside Grocery").standing)))
    expect history_of(manager)[..3] == [
      "The offer of panel 6 to a mistaken entry ended.",
      "Eastside Grocery was struck out as a mistake.",
      "Eastside Grocery said yes to panel 6.",
    ]
    expect manager.send(Server.panels.one(27)).tile.state is :blank
    expect whose_turn(manager, 6) == "Gino's Pizza to_offer"
  })
}
