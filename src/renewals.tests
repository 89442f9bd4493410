import test_tabs { BrowserTab, css, role }
import server/scenarios { TestClient }
import ./directory
import ./main { play }
import ./setup
import ./testing/accounts { invited }
import ./testing/actions { add_sponsor, add_waiting, leave, offer_and_yes }
import ./testing/books { sample_rink, small_rink, town }
import ./testing/lookups { business_id, file_of, who_is_where, wishes_of }

with scenarios

fn bring_back(person: TestClient, name: Str) {
  person.send(Server.renewals.rejoin(Seen.of(file_of(person, name).standing)))
}

test "a volunteer records a renewal and undoes it, but only for the season that's running" {
  play(() => {
    (ace, (val, _)) = (add_sponsor(small_rink(), "Ace", 1990, 1), invited("val"))
    expect file_of(val, "Ace").status is :to_renew
    val.send(Server.renewals.set_renewed(ace, true, 2027))
    expect file_of(val, "Ace").status is :renewed
    expect val.send(Server.renewals.set_renewed(ace, false, 2026)) fails e
      and e.message == "The book is now on the 2027–28 season. Have another look."
    val.send(Server.renewals.set_renewed(ace, false, 2027))
    expect file_of(val, "Ace").status is :to_renew
  })
}

test "a departure is recorded once, and its panel can't then be renewed or handed out" {
  play(() => {
    manager = small_rink()
    ace = add_sponsor(manager, "Ace", 1990, 1)
    departure = Server.renewals.record_departure(Seen.of(file_of(manager, "Ace").standing))
    invited("val").0.send(departure)
    expect manager.send(departure) fails e and e.message == "Ace has already left."
    expect manager.send(Server.renewals.set_renewed(ace, true, 2027)) fails e
      and e.message == "Ace has no panel to renew."
    expect add_sponsor(manager, "Friend", 1980, 1) fails e
      and e.message == "Panel 1 is open, so it has to be offered to those in line."
  })
}

test "a sponsor who comes back is a newcomer, behind those who are waiting" {
  play(() => {
    manager = small_rink()
    _ = add_sponsor(manager, "Ace", 1990, 1)
    expect bring_back(manager, "Ace") fails e and e.message == "Ace is already back in the book."
    leave(manager, "Ace")
    _ = add_waiting(manager, "Zed")
    expect add_waiting(manager, "Ace") fails e and e.message.contains("can rejoin")
    bring_back(manager, "Ace")
    rows = manager.send(Server.directory.list()).rows
    expect rows.map(row => (row.name[..], row.first_year)) == [("Zed", none), ("Ace", none)]
  })
}

test "a volunteer records a departure by mistake, and the manager undoes it" with test_tabs {
  play(() => {
    manager = town()
    page = "/sponsors/{business_id(manager, "Cove")}"
    tab = invited("val").0.open_tab(page)
    tab.click("Record a departure")
    expect tab.has_text(css("dialog"), "Panel 2 will open")
    tab.click("They're leaving")
    expect tab.texts(css(".season :is(.badge, button)")) == ["Left"]
    expect who_is_where(manager) == "1 open, 2 open, 4 Ace, 6 Bolt"
    manager.open_tab(page).click("Undo the departure")
    expect who_is_where(manager) == "1 open, 2 Cove, 4 Ace, 6 Bolt"
  })
}

test "a volunteer is warned that a sponsor who comes back starts again" with test_tabs {
  play(() => {
    manager = town()
    manager.send(Server.setup.start_next_season(Seen.of(2027)))
    tab = invited("val").0.open_tab("/sponsors/{business_id(manager, "Old Mill")}")
    tab.click("Add to the waiting list")
    expect tab.has_text(css("dialog"), "without their first year")
    tab.click("Add them")
    expect tab.texts(css(".whereabouts, .season .badge")) == ["Newcomer", "On the waiting list"]
  })
}

test "a volunteer's slip doesn't cost a sponsor their first year" with test_tabs {
  play(() => {
    (manager, (val, _)) = (sample_rink(), invited("val"))
    page = "/sponsors/{business_id(val, "Gino's Pizza")}"
    leave(val, "Gino's Pizza")
    past = val.send(Server.history.list(none, none, none))
    expect bring_back(val, "Gino's Pizza") fails e and e.kind is :forbidden
    expect val.send(Server.history.list(none, none, none)) == past
    tab = val.open_tab(page)
    expect not tab.is_visible("Add to the waiting list")
    expect tab.has_text(css(".season"), "ask the manager")

    manager.open_tab(page).click("Undo the departure")
    gino = file_of(val, "Gino's Pizza")
    expect gino.standing.panel == 12 and gino.first_year == 1996
    expect wishes_of(val, "Gino's Pizza") == [6, 5]
  })
}

test "only the manager puts a leaver on the waiting list, until the next season" with test_tabs {
  play(() => {
    (manager, (val, _)) = (sample_rink(), invited("val"))
    for name in ["Ironwood Brewing", "Olsen Roofing"] {
      leave(val, name)
      expect bring_back(val, name) fails e and e.kind is :forbidden
    }

    office = manager.open_tab("/sponsors/{business_id(manager, "Ironwood Brewing")}")
    office.click("Add to the waiting list")
    office.click("Add them")
    manager.send(Server.setup.start_next_season(Seen.of(2027)))
    bring_back(val, "Olsen Roofing")
    expect val.open_tab("/waiting").texts(css(".line > li > div > a"))
      == ["Paws & Claws Grooming", "Summit Solar", "Ironwood Brewing", "Olsen Roofing"]
  })
}

// ## Leaving the page

const unsaved_warning = "Your last change may not have been saved before you left. Please check."

// Reloads the page, and returns whether the browser asked first, and whether the page then warned.
fn warnings_at_reload(tab: BrowserTab) -> (Bool, Bool) {
  asked_before = tab.browser_messages().size
  tab.reload()
  (tab.browser_messages().size > asked_before, tab.screen().contains(unsaved_warning))
}

// Opens one of the two screens that can renew Dunn Fuel.
fn open_dunn(person: TestClient) -> BrowserTab {
  person.open_tab(each("/sponsors", "/sponsors/{business_id(person, "Dunn Fuel")}"))
}

test "a saved renewal brings no warning at a reload, and its message can undo it" with test_tabs {
  play(() => {
    (_, (val, _)) = (sample_rink(), invited("val"))
    tab = open_dunn(val)
    tab.click("Renew Dunn Fuel")
    expect tab.is_visible("Dunn Fuel has renewed.")
    undoes = each(false, true)
    if undoes { tab.click("Undo") }
    expect warnings_at_reload(tab) == (false, false)
    expect file_of(val, "Dunn Fuel").status == if undoes { :to_renew } else { :renewed }
  })
}

test "Undo is for the latest renewal, even if it's a second one or the screen has changed"
    with test_tabs {
  play(() => {
    manager = town()
    tab = manager.open_tab("/sponsors")
    for label in ["Renew Bolt", "Renew Ace", "Undo", "Renew Ace", "History", "Undo"] {
      tab.click(label)
      scenarios.wait(1s)
    }

    expect file_of(manager, "Bolt").status is :renewed
    expect file_of(manager, "Ace").status is :to_renew
  })
}

test "a reload before a renewal or its undoing is answered still brings a warning" with test_tabs {
  play(() => {
    (_, (val, _)) = (sample_rink(), invited("val"))
    tab = open_dunn(val)
    undoes = each(false, true)
    if undoes { tab.click("Renew Dunn Fuel") }
    is_saved = each(false, true)
    tab.set_network(if is_saved { :late_reply(5s) } else { :late_request(5s) })
    tab.click(if undoes { "Undo" } else { "Renew Dunn Fuel" })

    // The next page asks the server, and takes its warning back if the change was saved.
    (was_asked, was_warned) = warnings_at_reload(tab)
    expect was_asked and (was_warned or is_saved)
    scenarios.wait(10s)
  })
}

// The labels of the buttons that can be pressed. `screen` puts each control's in brackets.
fn buttons(tab: BrowserTab) -> List<Text> {
  labels = tab.screen().split('[').list()[1..].map(rest => Text(rest.cut(']').0))
  labels.filter(label => {
    tab.count(role(:button, label)) == 1 and tab.is_enabled(role(:button, label))
  })
}

// This finds the buttons by itself, and then those that a press brings, as in a question.
test "no press leaves a warning for a reload, once the server has answered" with test_tabs {
  set_time_limit(2m)
  play(() => {
    manager = town()
    _ = invited("val")
    offer_and_yes(manager, 1)
    leave(manager, "Cove")
    (ace, cove) = (business_id(manager, "Ace"), business_id(manager, "Cove"))
    tab = manager.open_tab(
      each(
        "/",
        "/plan",
        "/sponsors",
        "/sponsors/{ace}",
        "/sponsors/{cove}",
        "/panels/1",
        "/panels/3",
        "/waiting",
        "/setup",
        "/people",
        "/account",
      )
    )

    first = buttons(tab)
    tab.click(role(:button, each(first)))
    brought = buttons(tab).filter(label => not first.has(label))
    if not brought.is_empty() and each(false, true) { tab.click(role(:button, each(brought))) }
    expect warnings_at_reload(tab) == (false, false)
  })
}
