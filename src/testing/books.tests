// The books that scenes start from. Each function sets one up, and returns the manager.
import server/scenarios { TestClient }
import ../../share/rink { Prices }
import ../setup
import ../sheet { SheetText }
import ../wishes
import ./accounts { signed_in }
import ./actions { add_sponsor, add_waiting, leave, offer_and_pass, offer_and_yes }
import ./lookups { business_id }

pub const usual_prices = Prices { prime: 900, standard: 600, budget: 400 }

// ## A small rink

// Eight blank panels, for 2027. Panels 1 to 3 are prime, 4 and 8 are standard, and 5 to 7 are
// budget.
pub fn small_rink() -> TestClient {
  manager = signed_in("manager")
  manager.send(Server.setup.lay_out(2027, 3, 1, usual_prices))
  manager
}

// Old Mill has just left panel 1. Ace and Bolt want it, Bolt also wants Ace's, and Zed is waiting.
// They're entered out of order, and Cove, who has been here longest, is content.
pub fn town() -> TestClient {
  manager = small_rink()
  _ = add_waiting(manager, "Zed")
  bolt = add_sponsor(manager, "Bolt", 2000, 6)
  ace = add_sponsor(manager, "Ace", 1990, 4)
  _ = add_sponsor(manager, "Cove", 1980, 2)
  _ = add_sponsor(manager, "Old Mill", 1975, 1)
  manager.send(Server.wishes.add(bolt, 1))
  manager.send(Server.wishes.add(bolt, 4))
  manager.send(Server.wishes.add(ace, 1))
  leave(manager, "Old Mill")
  manager
}

// ## The sample

pub const sample: [u8] = embed "../../sample/sponsors.csv"

// The 28 blank panels that the page suggests.
pub fn suggested_rink() -> TestClient {
  manager = signed_in("manager")
  manager.send(Server.setup.lay_out(2027, 10, 4, usual_prices))
  manager
}

// The suggested panels, with the sample sheet pasted in.
pub fn sample_rink() -> TestClient {
  manager = suggested_rink()
  _ = manager.send(Server.sheet.paste(SheetText.of(sample.utf8_lossy()) else never))
  manager
}

pub fn sample_without(leavers: [Text]) -> TestClient {
  manager = sample_rink()
  for name in leavers { leave(manager, name) }
  manager
}

// They have panels 6, 7, 20 and 22.
pub const four_leavers: List<Text> = [
  "Miller's Feed & Seed",
  "Dunn Fuel",
  "Sunrise Diner",
  "Olsen Roofing",
]

// The plan then offers 6 to Eastside, and 7 to Pine Ridge.
pub fn without_millers_and_dunn() -> TestClient { sample_without(four_leavers[..2]) }

// Eastside has passed on panel 6, and Pine Ridge has said yes to 7.
pub fn with_a_pass_and_a_yes() -> TestClient {
  manager = without_millers_and_dunn()
  offer_and_pass(manager, 6)
  offer_and_yes(manager, 7)
  manager
}

// Gino's has said yes to panel 5, but would rather have 6.
pub fn with_yes_to_second_wish() -> TestClient {
  manager = sample_without(["Halvorsen Hardware", "Miller's Feed & Seed"])
  offer_and_pass(manager, 6)
  offer_and_yes(manager, 5)
  manager
}

// Corner Drug's wishes become 17, 12, 9. Panel 9 is open, and 17 opens later in the plan.
pub fn with_sponsor_who_moves_twice() -> TestClient {
  manager = sample_without(["Pine Ridge Motors", "Big Al's Towing"])
  drug_store = business_id(manager, "Corner Drug Store")
  manager.send(Server.wishes.add(drug_store, 17))
  manager.send(Server.wishes.reorder(drug_store, 17, 12))
  manager
}

// Panels 20, 22 and 28 are open, and Ironwood, the first newcomer, has asked for 22.
pub fn with_newcomer_who_has_a_wish() -> TestClient {
  manager = sample_without(["Sunrise Diner", "Olsen Roofing", "Keller Law Office"])
  manager.send(Server.wishes.add(business_id(manager, "Ironwood Brewing"), 22))
  manager
}

// The four leavers' panels each have a yes, and then Kowalski overtakes the offer of 7.
pub fn with_four_yeses() -> TestClient {
  manager = sample_without(four_leavers)
  for panel in [6, 7, 20, 22] { offer_and_yes(manager, panel) }
  manager.send(Server.wishes.add(business_id(manager, "Kowalski Funeral Home"), 7))
  manager
}
