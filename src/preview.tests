import server/scenarios { TestClient }
import ./main { play }
import ./moves
import ./offers
import ./panels
import ./wishes
import ./testing/actions { leave, offer, offer_and_pass }
import ./testing/books { sample_rink, town }
import ./testing/lookups { business_id, file_of, turn, whose_turn }

with scenarios

fn previewed(person: TestClient, panel: Int) -> List<Text> {
  person.send(Server.panels.one(panel)).preview.steps.map(step => "{step.name} to {step.to}")
}

// Gives the panel to whoever's turn it is, and then each one that opens. This never reads a
// preview.
fn moves_made(manager: TestClient, panel: Int) -> List<Text> {
  var made = List<Text>(), open: Int? = panel
  while open is some(to) and manager.send(Server.panels.one(to)).vacancy?.next is some(next) {
    if next.offer is none { offer(manager, to) }
    manager.send(Server.moves.record(turn(manager, to), next.overtaken_by))
    expect file_of(manager, next.name).standing.panel == to
    made.push("{next.name} to {to}")
    open = next.turn.from
  }

  made
}

fn expect_chain(manager: TestClient, panel: Int, expected: List<Text>) {
  expect previewed(manager, panel) == expected
  expect moves_made(manager, panel) == expected
}

test "what's previewed for the sample is what then happens" {
  play(() => {
    manager = sample_rink()
    leave(manager, "Miller's Feed & Seed")

    // Eastside Grocery and Gino's Pizza both began in 1996, so the name decides.
    expect_chain(manager, 6, [
      "Eastside Grocery to 6",
      "Maple Leaf Bakery to 27",
      "Ironwood Brewing to 15",
    ])
  })
}

test "a chain skips whoever has passed, until it opens that panel again" {
  play(() => {
    manager = town()
    ace = business_id(manager, "Ace")
    manager.send(Server.wishes.add(ace, 6))
    manager.send(Server.wishes.reorder(ace, 6, 1))
    manager.send(Server.wishes.add(business_id(manager, "Cove"), 1))
    offer_and_pass(manager, 1)  // Cove passes.
    expect_chain(manager, 1, ["Ace to 1", "Bolt to 4", "Ace to 6", "Cove to 1", "Zed to 2"])
  })
}

test "a chain starts with an offer that stands, though someone senior has asked since" {
  play(() => {
    manager = town()
    offer(manager, 1)
    if each(false, true) { manager.send(Server.offers.record_yes(turn(manager, 1))) }
    manager.send(Server.wishes.add(business_id(manager, "Cove"), 1))
    expect_chain(manager, 1, ["Ace to 1", "Bolt to 4", "Zed to 6"])
  })
}

test "two open panels' chains may count on the same sponsors, until one is followed" {
  play(() => {
    manager = town()
    leave(manager, "Ace")
    expect previewed(manager, 1) == ["Bolt to 1", "Zed to 6"]
    expect_chain(manager, 4, ["Bolt to 4", "Zed to 6"])
    expect_chain(manager, 1, ["Bolt to 1"])
    expect whose_turn(manager, 4) == "nobody"
  })
}

test "a held panel's chain is what happens once its sponsor leaves" {
  play(() => {
    manager = town()
    expect previewed(manager, 4) == ["Bolt to 4", "Zed to 6"]
    leave(manager, "Ace")
    expect_chain(manager, 4, ["Bolt to 4", "Zed to 6"])
  })
}
