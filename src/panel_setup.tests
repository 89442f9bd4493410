import test_tabs { css }
import server/scenarios
import ../share/rink { Prices }
import ./main { play }
import ./panels
import ./setup
import ./testing/accounts { signed_in }
import ./testing/actions { leave, offer, offer_and_pass }
import ./testing/books { sample_rink, town, usual_prices }
import ./testing/lookups { wishes_of }

with scenarios, test_tabs

test "the manager adds a panel, regrades one and removes one, with the wishes for it" {
  play(() => {
    manager = town()
    tab = manager.open_tab("/setup")
    tab.click("Add a panel")
    tab.type("Number", "8")
    tab.type("Wall", "home_end")
    tab.click("Add it")
    expect tab.has_text(css("dialog"), "There's already a panel 8.")
    tab.type("Number", "9")
    tab.click("Add it")
    expect tab.texts(css(".wall-home_end .tile-number")) == ["8", "9"]

    for _ in ["Ace", "Bolt"] { offer_and_pass(manager, 1) }
    tab.click("Change panel 1")
    tab.click("Remove")
    tab.click("Remove it")
    expect wishes_of(manager, "Bolt") == [4]

    tab.click("Change panel 4")
    expect not tab.is_visible("Remove")
    tab.type("Grade", "prime")
    tab.type("Note", "Behind the net")
    tab.click("Save")
    expect tab.texts(css(".grade-prime .tile-number")) == ["2", "3", "4"]
    tab.visit("/panels/4")
    expect tab.is_visible("Away end · Prime · $900 a season · Behind the net")
  })
}

test "a new grade and new prices cost nobody a wish" {
  play(() => {
    manager = sample_rink()
    prime = PanelDetails { wall: :benches, grade: :prime }
    standard = PanelDetails { ..prime, grade: :standard }
    _ = manager.send(Server.panel_setup.update(6, Edit.of(prime, standard)))
    dearer = Prices { prime: 1_000, standard: 700, budget: 500 }
    _ = manager.send(Server.setup.set_prices(Edit.of(usual_prices, dearer)))
    leave(manager, "Miller's Feed & Seed")
    expect manager.send(Server.panels.one(6)).line.map(it => it.name) == [
      "Eastside Grocery", "Gino's Pizza", "Birch & Main Realty", "Lakeside Dental",
      "The Penalty Box Pub", "Ironwood Brewing", "Paws & Claws Grooming", "Summit Solar",
    ]
    expect wishes_of(manager, "The Penalty Box Pub") == [5, 6, 7]
  })
}

test "a panel that's held or on offer isn't removed" {
  play(() => {
    manager = town()
    offer(manager, 1)
    expect manager.send(Server.panel_setup.remove(2)) fails e
      and e.message == "Cove has panel 2, so it can't be removed."
    expect manager.send(Server.panel_setup.remove(1)) fails e
      and e.message == "Panel 1 is on offer. Withdraw the offer first."
  })
}

test "an open panel isn't removed until the sponsors in line for it have passed" {
  play(() => {
    manager = town()
    for name in ["Ace", "Bolt"] {
      expect manager.send(Server.panel_setup.remove(1)) fails e
        and e.message.starts_with("{name} is in line for panel 1.")
      offer_and_pass(manager, 1)
    }

    // Zed is still waiting, but a newcomer is in line for every panel.
    manager.send(Server.panel_setup.remove(1))
  })
}

test "a full wall takes no more panels" {
  play(() => {
    manager = signed_in("manager")
    manager.send(Server.setup.lay_out(2027, 20, 1, usual_prices))
    details = PanelDetails { wall: :benches, grade: :standard }
    moving =
      Server.panel_setup.update(21, Edit.of(PanelDetails { ..details, wall: :away_end }, details))
    expect manager.send(moving) fails e and e.message == "A wall has room for 20 panels."
    expect manager.send(Server.panel_setup.add(NewPanel { number: 50, details })) fails e
      and e.message == "A wall has room for 20 panels."
  })
}
