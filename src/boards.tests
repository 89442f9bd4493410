import test_tabs { css }
import server/scenarios
import ./main { play }
import ./renewals
import ./testing/accounts { invited }
import ./testing/actions { leave, offer }
import ./testing/books { town }
import ./testing/lookups { business_id }

with scenarios, test_tabs

test "the drawing shows who has each panel, and an arrow from whoever is next" {
  play(() => {
    manager = town()
    manager.send(Server.renewals.set_renewed(business_id(manager, "Ace"), true, 2027))
    tab = invited("val").0.open_tab("/")
    blank = "Not entered"
    expect tab.texts(css(".tile-name"))
      == ["Open", "Cove", blank, "Ace", blank, "Bolt", blank, blank]
    expect tab.texts(css(".is-renewed .tile-number")) == ["4"]
    expect tab.texts(css(".grade-prime .tile-number")) == ["1", "2", "3"]

    // Panel 4 fills the away end, and panel 1 is the first third of the bench side.
    arrow = tab.attribute(css(".move path"), "d") else ""
    expect arrow.starts_with("M197") and arrow.contains(" 33.3")

    offer(manager, 1)
    expect scenarios.becomes_true(15s, () => tab.is_visible("Panel 1: On offer"))
  })
}

test "the totals count the sponsors who are on the boards, and each renewal at its panel's price" {
  play(() => {
    manager = town()
    for name in ["Ace", "Cove"] {
      manager.send(Server.renewals.set_renewed(business_id(manager, name), true, 2027))
    }

    expect manager.open_tab("/").texts(css(".stats dd")) == [
      "2 of 3",
      "1 still to ask",
      "$1,500",
      "of $5,100 for a full rink",
      "1",
      "0 on offer",
      "1",
      "on the waiting list",
    ]
  })
}

test "the totals count the panels on offer, and not a newcomer who has given up" {
  play(() => {
    manager = town()
    offer(manager, 1)
    for name in ["Zed", "Cove"] { leave(manager, name) }
    expect manager.open_tab("/").texts(css(".stats dd"))[4..7] == ["2", "1 on offer", "0"]
  })
}
