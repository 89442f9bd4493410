import server/scenarios { TestClient }
import ../share/rink { Year }
import ./directory { SponsorFile }
import ./account { signed_in }
import ./main { play }
import ./setup { small_rink }
import ./entries

with scenarios

pub fn details(name: BusinessName) -> Details { Details { name } }

// Enters a sponsor from the old book, and returns their id.
pub fn enter(manager: TestClient, name: BusinessName, first_year: Year, panel: Int) -> Text {
  manager.send(Server.entries.add(panel, first_year, details(name)))
}

pub fn add_waiting(person: TestClient, name: BusinessName) -> Text {
  person.send(Server.sponsors.add_newcomer(details(name)))
}

pub fn id_of(person: TestClient, name: Str) -> Text {
  rows = person.send(Server.directory.list()).rows
  copy (rows.first_where(row => row.name == name) else panic("not listed")).id
}

pub fn file_of(person: TestClient, name: Str) -> SponsorFile {
  person.send(Server.directory.one(id_of(person, name)))
}

test "a name is only in the book once, however it's typed" {
  play(() => {
    manager = small_rink()
    _ = manager.send(Server.sponsors.add_newcomer(details(" Café Rouge ")))
    expect manager.send(
      Server.sponsors.add_newcomer(details(each("cafe rouge", "Café Rouge\u{a0}")))
    ) fails e and e.message == "Café Rouge is already in the book."
  })
}

test "nobody is added before the boards are laid out" {
  play(() => {
    expect signed_in("manager").send(Server.sponsors.add_newcomer(details("Zed"))) fails e
      and e.message == "The boards haven't been laid out yet."
  })
}
