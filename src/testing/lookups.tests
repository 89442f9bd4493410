// What a person would find in the book now. Nothing here changes it.
import calls { Seen }
import server/scenarios { TestClient }
import ../boards
import ../directory { SponsorFile }
import ../history
import ../offers { Turn }
import ../plan { Plan }
import ../vacancies { NextUp }

// ## Businesses

pub fn business_id(person: TestClient, name: Str) -> Text {
  rows = person.send(Server.directory.list()).rows
  copy (rows.first_where(row => row.name == name) else panic("not listed")).id
}

pub fn file_of(person: TestClient, name: Str) -> SponsorFile {
  person.send(Server.directory.one(business_id(person, name)))
}

pub fn wishes_of(person: TestClient, name: Str) -> List<Int> {
  file_of(person, name).wishes.map(wish => wish.panel)
}

// ## Panels

// Lists who has each panel and which are open, as in "1 Ace, 2 Cove, 4 open".
pub fn who_is_where(person: TestClient) -> Text {
  rows = person.send(Server.directory.list()).rows
  held = rows.filter_map(row => row.panel.map(panel => "{panel} {row.name}"))
  open = person.send(Server.boards.all()).vacancies.map(vacancy => "{vacancy.panel} open")
  (held + open).sorted().join(", ")
}

pub fn open_panels(person: TestClient) -> List<Int> {
  person.send(Server.boards.all()).vacancies.map(it => it.panel).sorted()
}

pub fn panels_on_offer(person: TestClient) -> List<Int> {
  person.send(Server.boards.all()).tiles.filter(it => it.state is :on_offer).map(it => it.number)
}

pub fn next_up(person: TestClient, panel: Int) -> NextUp? {
  vacancies = person.send(Server.boards.all()).vacancies
  vacancies.first_where(vacancy => vacancy.panel == panel)?.next
}

// The turn that the person's screen would show now.
pub fn turn(person: TestClient, panel: Int) -> Seen<Turn> {
  Seen.of(next_up(person, panel)?.turn else panic("it's nobody's turn"))
}

// Says whose turn it is, as in "Ace offered".
pub fn whose_turn(person: TestClient, panel: Int) -> Text {
  next = next_up(person, panel) else return "nobody"
  "{next.name} {next.turn.stage.name}"
}

// ## The plan

pub fn plan_of(person: TestClient) -> Plan { person.send(Server.plan.show()) }

pub fn planned(person: TestClient) -> List<Text> {
  plan_of(person).steps.map(step => {
    from = step.from.map(panel => " {panel}") else ""
    "{step.name}{from} to {step.to}{if step.is_agreed { ", agreed" } else { "" }}"
  })
}

// ## The history

pub fn history_of(person: TestClient) -> List<Text> {
  person.send(Server.history.list(none, none, none)).lines.map(line => line.text)
}

// Each line after its author, newest first. It's the whole history, or one sponsor's or panel's.
pub fn credited(person: TestClient, sponsor_id: Text? = none, panel: Int? = none) -> List<Text> {
  person.send(Server.history.list(sponsor_id, panel, none)).lines.map(it => "{it.by}: {it.text}")
}
