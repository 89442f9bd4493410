import test_tabs { BrowserTab, css }
import server/scenarios
import ./main { play }
import ./wishes
import ./testing/accounts { invited }
import ./testing/actions { leave, offer }
import ./testing/books { town }
import ./testing/lookups { business_id }

with scenarios, test_tabs

fn chain_shown(tab: BrowserTab) -> List<Text> { tab.texts(css(".chain :is(a, small), .chain-end")) }

test "a panel's page shows its line and its chain, and both follow a pass" {
  play(() => {
    manager = town()
    tab = invited("val").0.open_tab("/")
    expect tab.is_visible("Step 1 of the plan")
    tab.click("Panel 1: Open")
    expect tab.texts(css(".line :is(a, small, .badge)")) == [
      "Ace", "Since 1990 · on panel 4 · choice 1", "Next",
      "Bolt", "Since 2000 · on panel 6 · choice 1",
      "Zed", "Newcomer",
    ]
    expect chain_shown(tab) == [
      "Ace",
      "takes panel 1, which opens panel 4",
      "Bolt",
      "takes panel 4, which opens panel 6",
      "Zed",
      "takes panel 6 as a newcomer, which ends the chain",
    ]
    expect tab.texts(css(".hop b")) == ["4", "1", "6", "4", "New", "6"]
    expect tab.texts(css(".move text")) == ["1", "2"]

    // The second arrow starts at panel 6, in the middle of the stands side, and ends at the away
    // end.
    arrow = tab.attribute(css(".move:last-child path"), "d") else ""
    expect arrow.starts_with("M100") and arrow.contains(" 197")

    tab.click("Offer panel 1 to Ace")
    tab.click("They passed")
    expect tab.texts(css(".line :is(a, .badge)")) == ["Ace", "Passed", "Bolt", "Next", "Zed"]
    expect chain_shown(tab)[..3] == ["Bolt", "takes panel 1, which opens panel 6", "Zed"]
    tab.click("Put Ace back in line")
    expect tab.texts(css(".line :is(a, .badge)")) == ["Ace", "Next", "Bolt", "Zed"]
  })
}

test "a sponsor's panel previews their leaving, and says which panel would stay open" {
  play(() => {
    manager = town()
    leave(manager, "Zed")
    tab = manager.open_tab("/panels/4")
    expect tab.texts(css(".caller :is(.badge, h3, .reason)"))
      == ["To renew", "Ace", "Sponsor since 1990."]
    expect tab.texts(css(".line small")) == ["Since 2000 · on panel 6 · choice 2"]
    expect chain_shown(tab) == [
      "Bolt",
      "takes panel 4, which opens panel 6",
      "Nobody is in line for panel 6, so it would stay open.",
    ]
    tab.visit("/panels/99")
    expect tab.is_visible("There's no panel 99.")
  })
}

test "the manager follows a chain from one panel's page to the next" {
  play(() => {
    tab = town().open_tab("/panels/1")
    for (panel, name) in [(1, "Ace"), (4, "Bolt"), (6, "Zed")] {
      expect tab.address() == "/panels/{panel}"
      tab.click("Offer panel {panel} to {name}")
      tab.click("Record the move")
      tab.click("Move them")
    }

    expect tab.texts(css(".caller :is(.badge, h3, .reason)"))
      == ["Renewed", "Zed", "Sponsor since 2027."]
  })
}

test "the chain starts from whoever has the offer, even if someone senior has asked since" {
  play(() => {
    manager = town()
    offer(manager, 1)
    manager.send(Server.wishes.add(business_id(manager, "Cove"), 1))
    tab = manager.open_tab("/panels/1")
    expect tab.texts(css(".line :is(a, .badge)")) == ["Cove", "Ace", "Has the offer", "Bolt", "Zed"]
    expect tab.texts(css(".chain a")) == ["Ace", "Bolt", "Zed"]
  })
}
