import test_tabs { css }
import server/scenarios { TestClient }
import ../share/rink { Year }
import ./directory { SponsorFile }
import ./account { signed_in }
import ./main { play }
import ./offers { offer, town }
import ./people { invited }
import ./setup { small_rink }
import ./entries

with scenarios

pub fn details(name: BusinessName) -> Details { Details { name } }

// Enters a sponsor from the old book, and returns their id.
pub fn enter(manager: TestClient, name: BusinessName, first_year: Year, panel: Int) -> Text {
  manager.send(Server.entries.add(panel, entries.NewEntry { details: details(name), first_year }))
}

pub fn add_waiting(person: TestClient, name: BusinessName) -> Text {
  person.send(Server.sponsors.add_newcomer(details(name)))
}

pub fn id_of(person: TestClient, name: Str) -> Text {
  rows = person.send(Server.directory.list()).rows
  copy (rows.first_where(row => row.name == name) else panic("not listed")).id
}

pub fn file_of(person: TestClient, name: Str) -> SponsorFile {
  person.send(Server.directory.one(id_of(person, name)))
}

pub fn wishes_of(person: TestClient, name: Str) -> List<Int> {
  file_of(person, name).wishes.map(wish => wish.panel)
}

test "a name is only in the book once, however it's typed" {
  play(() => {
    manager = small_rink()
    _ = manager.send(Server.sponsors.add_newcomer(details(" Café Rouge ")))
    expect manager.send(
      Server.sponsors.add_newcomer(details(each("cafe rouge", "Café Rouge\u{a0}")))
    ) fails e and e.message == "Café Rouge is already in the book."
  })
}

test "a stray space or an invisible character doesn't make a new name" {
  play(() => {
    manager = town()
    for typed in ["Old  Mill", "Old\nMill", "\u{200b}Old Mill"] {
      expect add_waiting(manager, BusinessName.of(typed) else never) fails e
        and e.message.starts_with("Old Mill is already in the book.")
    }

    expect add_waiting(manager, BusinessName.of("\u{ad}") else never) fails e
      and e.message == "Enter a name."
  })
}

test "nobody is added before the boards are laid out" {
  play(() => {
    expect signed_in("manager").send(Server.sponsors.add_newcomer(details("Zed"))) fails e
      and e.message == "The boards haven't been laid out yet."
  })
}

test "two volunteers edit one sponsor's details, and neither undoes the other" with test_tabs {
  play(() => {
    manager = town()
    page = "/sponsors/{id_of(manager, "Ace")}"
    (val, vic) = (invited("val").0.open_tab(page), invited("vic").0.open_tab(page))
    val.click("Edit details")
    vic.click("Edit details")
    val.type("Phone", "555-0100")
    vic.type("Business", "Bolt")
    val.click("Save")
    scenarios.wait(10s)
    vic.click("Save")  // This press is stopped, to show Val's change.
    vic.click("Save")
    expect vic.is_visible("Bolt is already in the book.")
    vic.type("Business", "Ace Hardware")
    vic.click("Save")
    expect vic.texts(css("h1, .contact li")) == ["Ace Hardware", "555-0100"]
  })
}

test "a sponsor's page says where they stand, and what they've been offered" with test_tabs {
  play(() => {
    manager = town()
    offer(manager, 1)
    tab = manager.open_tab("/sponsors/{id_of(manager, "Ace")}")
    expect tab.texts(css(".whereabouts, .alert"))
      == ["First year 1990 · Panel 4", "They have an offer of panel 1."]
    tab.visit("/sponsors/{id_of(manager, "Zed")}")
    expect tab.texts(css(".whereabouts, .alert, .season .badge"))
      == ["Newcomer", "On the waiting list"]
  })
}
