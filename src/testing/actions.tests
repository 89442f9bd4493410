// What a person does to the book, by the calls that the page would send.
import calls { ExportCall, Seen }
import server/scenarios { TestClient }
import ../../share/rink { Year }
import ../entries { NewEntry }
import ../moves
import ../offers
import ../renewals
import ../sponsor { BusinessName }
import ../sponsors
import ../typed_details { Details }
import ./lookups { file_of, plan_of, turn }

// ## Businesses

pub fn details(name: BusinessName) -> Details { Details { name } }

// Enters a sponsor from the old book, and returns their id.
pub fn add_sponsor(manager: TestClient, name: BusinessName, first_year: Year, panel: Int) -> Text {
  manager.send(Server.entries.add(panel, NewEntry { details: details(name), first_year }))
}

pub fn add_waiting(person: TestClient, name: BusinessName) -> Text {
  person.send(Server.sponsors.add_newcomer(details(name)))
}

pub fn leave(person: TestClient, name: Str) {
  person.send(Server.renewals.record_departure(Seen.of(file_of(person, name).standing)))
}

// ## Open panels

pub fn offer(person: TestClient, panel: Int) {
  person.send(Server.offers.make(turn(person, panel)))
}

pub fn offer_and_yes(person: TestClient, panel: Int) {
  offer(person, panel)
  person.send(Server.offers.record_yes(turn(person, panel)))
}

pub fn offer_and_pass(person: TestClient, panel: Int) {
  offer(person, panel)
  person.send(Server.offers.record_pass(turn(person, panel)))
}

pub fn offer_and_move(manager: TestClient, panel: Int) {
  offer(manager, panel)
  manager.send(Server.moves.record(turn(manager, panel)))
}

// The decision that the person's Plan page would send now.
pub fn making_planned(person: TestClient) -> ExportCall<()> {
  Server.offers.make_planned(Seen.of(plan_of(person).to_offer))
}

// The decision that the person's Plan page would send now.
pub fn recording_agreed(person: TestClient) -> ExportCall<()> {
  Server.moves.record_agreed(Seen.of(plan_of(person).to_record))
}
