import calls { Edit }
import test_tabs { css }
import server/scenarios
import ../share/rink { Prices }
import ./main { play }
import ./panel_setup { PanelDetails }
import ./renewals
import ./setup
import ./wishes
import ./testing/accounts { invited }
import ./testing/actions { offer_and_move, offer_and_pass }
import ./testing/books { sample_rink, town, usual_prices }
import ./testing/lookups { business_id, history_of }

with scenarios, test_tabs

test "the history says what happened to a panel and to a sponsor, and who recorded it" {
  play(() => {
    (manager, (val, _)) = (town(), invited("val"))
    offer_and_pass(val, 1)
    offer_and_move(manager, 1)
    tab = val.open_tab("/panels/1")
    expect tab.texts(css(".history .sentence"))[..5] == [
      "Bolt moved from panel 6 to panel 1.",
      "Panel 1 was offered to Bolt.",
      "Ace passed on panel 1.",
      "Panel 1 was offered to Ace.",
      "Old Mill left, and panel 1 opened.",
    ]
    credits = tab.texts(css(".history small"))
    expect credits[0].ends_with("· Rink manager") and credits[2].ends_with("· val")
    tab.click("See it all")
    expect tab.count(css(".history li")) == 8

    tab.visit("/panels/6")
    expect tab.texts(css(".history .sentence")) == [
      "Bolt moved from panel 6 to panel 1.",
      "Bolt, a sponsor since 2000, was entered on panel 6.",
    ]
    tab.visit("/sponsors/{business_id(val, "Zed")}")
    expect tab.texts(css(".history .sentence")) == ["Zed joined the waiting list."]
  })
}

test "the second page of a sponsor's history starts where the first one ends" {
  play(() => {
    manager = town()
    cove = business_id(manager, "Cove")
    for number in 0..51 {
      manager.send(Server.renewals.set_renewed(cove, number % 2 == 0, 2027))
    }

    tab = manager.open_tab("/history?sponsor={cove}")
    expect tab.count(css(".history li")) == 50
    tab.click("Older entries")
    expect tab.texts(css(".history .sentence"))
      == ["Cove renewed for 2027–28.", "Cove, a sponsor since 1980, was entered on panel 2."]
  })
}

test "a new order of wishes, price or grade adds a line, and the same prices or a note add none" {
  play(() => {
    manager = sample_rink()
    before = history_of(manager)
    manager.send(Server.wishes.reorder(business_id(manager, "Gino's Pizza"), 5, 6))

    dearer = Prices { ..usual_prices, prime: 1_250 }
    _ = manager.send(Server.setup.set_prices(Edit.of(usual_prices, dearer)))
    _ = manager.send(Server.setup.set_prices(Edit.of(dearer, dearer)))

    prime = PanelDetails { wall: :benches, grade: :prime }
    standard = PanelDetails { ..prime, grade: :standard }
    noted = PanelDetails { ..standard, note: "Behind the home bench." }
    _ = manager.send(Server.panel_setup.update(6, Edit.of(prime, standard)))
    _ = manager.send(Server.panel_setup.update(6, Edit.of(standard, noted)))

    expect history_of(manager)[..3] == [
      "Panel 6 went from prime to standard.",
      "The prices were set to prime $1,250, standard $600, budget $400.",
      "Gino's Pizza put their wishes in the order 5, 6.",
    ]
    expect history_of(manager)[3..] == before
  })
}
