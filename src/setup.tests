import test_tabs { css }
import server/scenarios
import ./main { play }
import ./renewals
import ./testing/accounts { invited, signed_in }
import ./testing/actions { offer }
import ./testing/books { small_rink, town, usual_prices }
import ./testing/lookups { business_id, file_of, who_is_where, whose_turn }

with scenarios

test "the manager lays out the boards, and a volunteer's screen follows" with test_tabs {
  play(() => {
    (office, home) = (signed_in("manager").open_tab("/"), invited("val").0.open_tab("/"))
    expect home.is_visible("The rink manager hasn't laid out the boards yet.")
    office.type("Panels along each side", "2")
    office.type("Panels at each end", "1")
    office.click("Lay out the boards")
    expect scenarios.becomes_true(15s, () => home.count(css(".tile")) == 6)
    expect home.texts(css(".wall-benches .tile-number")) == ["1", "2"]
    expect home.texts(css(".wall-away_end .tile-number")) == ["3"]
    expect home.texts(css(".wall-stands .tile-number")) == ["4", "5"]
    expect home.texts(css(".wall-home_end .tile-number")) == ["6"]
  })
}

test "the boards are laid out once, with at least one panel" {
  play(() => {
    manager = signed_in("manager")
    expect manager.send(Server.setup.lay_out(2027, 0, 0, usual_prices)) fails e
      and e.message == "A rink needs at least one panel."
    expect manager.send(Server.setup.lay_out(each(2025, 2029), 2, 1, usual_prices)) fails e
      and e.message == "Choose last year, this year or next year."
    manager.send(Server.setup.lay_out(2027, 2, 1, usual_prices))
    expect manager.send(Server.setup.lay_out(2027, 3, 3, usual_prices)) fails e
      and e.message == "The boards have already been laid out."
  })
}

test "a new season asks everyone to renew again, and changes nothing else" with test_tabs {
  play(() => {
    manager = town()
    offer(manager, 1)
    manager.send(Server.renewals.set_renewed(business_id(manager, "Cove"), true, 2027))
    tab = manager.open_tab("/setup")
    expect tab.has_text(css("main"), "2 sponsors have yet to answer.")
    tab.click("Start 2028–29")
    tab.click("Start it")
    expect tab.has_text(css("main"), "3 sponsors have yet to answer.")
    expect who_is_where(manager) == "1 open, 2 Cove, 4 Ace, 6 Bolt"
    expect whose_turn(manager, 1) == "Ace offered"
    expect file_of(manager, "Old Mill").undo_refusal == "Old Mill left in an earlier season."
  })
}

test "a season isn't started twice, or years ahead" {
  play(() => {
    manager = small_rink()
    manager.send(Server.setup.start_next_season(Seen.of(2027)))
    expect manager.send(Server.setup.start_next_season(Seen.of(2027))) fails e
      and e.message == "The book is now on the 2028–29 season. Have another look."
    expect manager.send(Server.setup.start_next_season(Seen.of(2028))) fails e
      and e.message == "It's too early for 2029–30. It can be started in 2028."
  })
}

test "a new price shows in what a move costs, and a volunteer can't open the setup" with test_tabs {
  play(() => {
    (office, tab) = (town().open_tab("/setup"), invited("val").0.open_tab("/setup"))
    expect tab.is_visible("Only the rink manager can open this page.")
      and not tab.is_visible("Setup")
    office.type("Prime", "1250")
    office.click("Save the prices")
    tab.visit("/")
    expect tab.is_visible("Prime panel, $1,250") and tab.has_text(css(".reason"), "$650 more")
  })
}
