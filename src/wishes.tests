import tasks
import test_tabs { BoundingBox, BrowserTab, css }
import server/scenarios
import ./main { play }
import ./renewals
import ./testing/accounts { invited }
import ./testing/actions { add_sponsor, leave, offer, offer_and_pass }
import ./testing/books { sample_rink, small_rink, town }
import ./testing/lookups { business_id, file_of, wishes_of }

with scenarios

test "wishes are added at the bottom, once each, and can be reordered and removed" {
  play(() => {
    (ace, (val, _)) = (add_sponsor(small_rink(), "Ace", 1990, 5), invited("val"))
    for panel in [3, 1, 3, 2] { val.send(Server.wishes.add(ace, panel)) }
    expect wishes_of(val, "Ace") == [3, 1, 2]
    val.send(Server.wishes.reorder(ace, 2, 3))
    val.send(Server.wishes.remove(ace, 3))
    expect wishes_of(val, "Ace") == [2, 1]
    expect val.send(Server.wishes.reorder(ace, 1, 3)) fails e and e.message.contains("just changed")
  })
}

test "nobody wishes for their own panel, for one that doesn't exist, or after leaving" {
  play(() => {
    manager = small_rink()
    ace = add_sponsor(manager, "Ace", 1990, 5)
    expect manager.send(Server.wishes.add(ace, 5)) fails e
      and e.message == "Ace already has panel 5."
    expect manager.send(Server.wishes.add(ace, 9)) fails e and e.message == "There's no panel 9."
    leave(manager, "Ace")
    expect manager.send(Server.wishes.add(ace, 1)) fails e and e.message == "Ace has left."
  })
}

test "two volunteers who add wishes at once both keep theirs" {
  play(() => {
    ace = add_sponsor(small_rink(), "Ace", 1990, 5)
    volunteers = [invited("val").0, invited("vic").0]
    _ = simulate(only: [], () => {
      tasks.map_index(2, i => volunteers[i].post_call(Server.wishes.add(ace, i + 1)))
    })

    expect wishes_of(volunteers[0], "Ace").sorted() == [1, 2]
  })
}

test "a volunteer picks wishes from the rink, drags one to the top and removes one" with test_tabs {
  play(() => {
    manager = town()
    tab = invited("val").0.open_tab("/sponsors/{business_id(manager, "Bolt")}")
    expect tab.is_disabled("Ask for panel 6") and tab.is_disabled("Ask for panel 1")
    tab.click("Ask for panel 2")
    expect tab.texts(css(".wish :is(a, small, .badge)")) == [
      "Panel 1", "Prime, $900 · Open", "1 ahead of them",
      "Panel 4", "Standard, $600 · Ace", "First in line",
      "Panel 2", "Prime, $900 · Cove", "First in line",
    ]
    tab.focus(css(".wishes li:nth-child(3) button:not(.ghost)"))
    for key in ["space", "up", "up", "space"] { tab.press(key) }
    tab.click("Remove the wish for panel 4")
    expect tab.texts(css(".wish a")) == ["Panel 2", "Panel 1"]
    expect wishes_of(manager, "Bolt") == [2, 1]
  })
}

test "a place in line leaves out those who have passed, and counts whoever has the offer" {
  play(() => {
    manager = town()
    offer_and_pass(manager, 1)
    offer(manager, 1)
    manager.send(Server.wishes.add(business_id(manager, "Cove"), 1))
    ahead = ["Ace", "Bolt", "Cove"].map(name => file_of(manager, name).wishes[0].ahead)
    expect ahead == [none, some(0), some(1)]
  })
}

test "the wishes are left of the rink on a wide screen and under it on a phone, and it isn't mirrored"
    with test_tabs {
  set_time_limit(2m)
  play(() => {
    manager = sample_rink()
    tab = manager.open_tab("/sponsors/{business_id(manager, "Gino's Pizza")}")
    is_wide = each(true, false)
    if is_wide { tab.resize(1280, 900) } else { tab.resize(390, 844) }

    (list, rink) = (tab.bounding_box(css(".wishes")), tab.bounding_box(css(".rink")))
    if is_wide {
      expect list.x + list.width <= rink.x and list.y < rink.y + rink.height
    } else {
      expect list.y >= rink.y + rink.height
    }

    bench_side = List.filled_by(10, i => tab.bounding_box("Ask for panel {i + 1}"))
    for i in 1..10 {
      expect bench_side[i - 1].x < bench_side[i].x and bench_side[i - 1].y == bench_side[i].y
    }
  })
}

// Touches the rink where the box was, whatever is there now, and waits a second.
fn tap_at(tab: BrowserTab, box: BoundingBox) {
  rink = tab.bounding_box(css(".rink"))
  tab.finger_down(css(".rink"), box.x + box.width / 2.0 - rink.x, box.y + box.height / 2.0 - rink.y)
  tab.finger_up()
  scenarios.wait(1s)
}

// Scrolls until the top of the rink is this far down the screen, or as near as the page allows.
fn scroll_rink_to(tab: BrowserTab, y: F64) {
  tab.scroll_by(css("h1"), 0.0, tab.bounding_box(css(".rink")).y - y)
}

test "taps where the panels were before the first tap ask for those panels" with test_tabs {
  set_time_limit(2m)
  play(() => {
    (_, (val, _)) = (sample_rink(), invited("val"))
    (width, height) = each((390, 844), (1280, 900))
    (name, panels): (Str, List<Int>) =
      each(("Gino's Pizza", [13, 14]), ("Dunn Fuel", [13, 14]), ("Gino's Pizza", [1, 2, 3, 4]))
    had = wishes_of(val, name)
    tab = val.open_tab("/sponsors/{business_id(val, name)}")
    tab.resize(width, height)
    scroll_rink_to(tab, 400.0)
    for box in panels.map(panel => tab.bounding_box("Ask for panel {panel}")) { tap_at(tab, box) }
    expect wishes_of(val, name) == had + panels
  })
}

// A page also shifts if it gets shorter while it's scrolled to its end, as when a long line leaves
// the history. So the name is long, and the history is either new or at its full length.
test "the rink stays where it is as every panel is asked for, on any screen" with test_tabs {
  set_time_limit(5m)
  play(() => {
    manager = small_rink()
    id = add_sponsor(
      manager,
      "The Greater Lakeside Plumbing, Heating and Fuel Cooperative",
      1990,
      8,
    )
    for i in 0..each(0, 7) {
      manager.send(Server.renewals.set_renewed(id, i % 2 == 0, 2027))
    }

    (width, height) = each((320, 568), (390, 1100), (768, 1024), (1280, 900))
    tab = manager.open_tab("/sponsors/{id}")
    tab.resize(width, height)
    scroll_rink_to(tab, each(F64(height) - 300.0, 100.0))
    rink = tab.bounding_box(css(".rink"))
    for panel in 1..=7 {
      tap_at(tab, tab.bounding_box("Ask for panel {panel}"))
      expect tab.count(css(".wish")) == panel and tab.bounding_box(css(".rink")) == rink
    }
  })
}
