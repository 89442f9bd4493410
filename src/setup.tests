import test_tabs { css }
import server/scenarios { TestClient }
import ./account { signed_in }
import ./main { play }
import ./people { invited }

with scenarios

pub const usual_prices = Prices { prime: 900, standard: 600, budget: 400 }

// Lays out eight panels for 2027, and returns the manager. Panels 1 to 3 are prime, 4 and 8 are
// standard, and 5 to 7 are budget.
pub fn small_rink() -> TestClient {
  manager = signed_in("manager")
  manager.send(Server.setup.lay_out(2027, 3, 1, usual_prices))
  manager
}

test "the manager lays out the boards, and a volunteer's screen follows" with test_tabs {
  play(() => {
    (office, home) = (signed_in("manager").open_tab("/"), invited("val").0.open_tab("/"))
    expect home.is_visible("The rink manager hasn't laid out the boards yet.")
    office.type("Panels along each side", "2")
    office.type("Panels at each end", "1")
    office.click("Lay out the boards")
    expect scenarios.becomes_true(15s, () => home.count(css(".tile")) == 6)
    expect home.texts(css(".wall-benches .tile-number")) == ["1", "2"]
    expect home.texts(css(".wall-away_end .tile-number")) == ["3"]
    expect home.texts(css(".wall-stands .tile-number")) == ["4", "5"]
    expect home.texts(css(".wall-home_end .tile-number")) == ["6"]
  })
}

test "the boards are laid out once, with at least one panel" {
  play(() => {
    manager = signed_in("manager")
    expect manager.send(Server.setup.lay_out(2027, 0, 0, usual_prices)) fails e
      and e.message == "A rink needs at least one panel."
    manager.send(Server.setup.lay_out(2027, 2, 1, usual_prices))
    expect manager.send(Server.setup.lay_out(2027, 3, 3, usual_prices)) fails e
      and e.message == "The boards have already been laid out."
  })
}
