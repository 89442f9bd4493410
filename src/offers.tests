import tasks
import server/scenarios { TestClient }
import ./boards
import ./main { play }
import ./people { invited }
import ./renewals { leave }
import ./setup { small_rink }
import ./vacancies { NextUp }
import ./sponsors { add_waiting, enter, id_of }
import ./wishes

with scenarios

// Old Mill has just left panel 1. Ace and Bolt want it, Bolt also wants Ace's, and Zed is waiting.
// They're entered out of order, and Cove, who has been here longest, is content. Returns the
// manager.
pub fn town() -> TestClient {
  manager = small_rink()
  _ = add_waiting(manager, "Zed")
  bolt = enter(manager, "Bolt", 2000, 6)
  ace = enter(manager, "Ace", 1990, 4)
  _ = enter(manager, "Cove", 1980, 2)
  _ = enter(manager, "Old Mill", 1975, 1)
  manager.send(Server.wishes.add(bolt, 1))
  manager.send(Server.wishes.add(bolt, 4))
  manager.send(Server.wishes.add(ace, 1))
  leave(manager, "Old Mill")
  manager
}

// The turn that the person's screen would show now.
pub fn turn(person: TestClient, panel: Int) -> Seen<Turn> {
  Seen.of(next_up(person, panel)?.turn else panic("it's nobody's turn"))
}

fn next_up(person: TestClient, panel: Int) -> NextUp? {
  vacancies = person.send(Server.boards.all()).vacancies
  vacancies.first_where(vacancy => vacancy.panel == panel)?.next
}

// Says whose turn it is, as in "Ace offered".
pub fn whose_turn(person: TestClient, panel: Int) -> Text {
  next = next_up(person, panel) else return "nobody"
  "{next.name} {next.turn.stage.name}"
}

pub fn offer(person: TestClient, panel: Int) {
  person.send(Server.offers.make(turn(person, panel)))
}

pub fn offer_and_pass(person: TestClient, panel: Int) {
  offer(person, panel)
  person.send(Server.offers.record_pass(turn(person, panel)))
}

test "a panel goes down the line one at a time, and reaches a newcomer last" {
  play(() => {
    (_, (val, _)) = (town(), invited("val"))
    for name in ["Ace", "Bolt", "Zed"] {
      expect whose_turn(val, 1) == "{name} to_offer"
      offer(val, 1)
      expect whose_turn(val, 1) == "{name} offered"
      val.send(Server.offers.record_pass(turn(val, 1)))
    }

    expect whose_turn(val, 1) == "nobody"
  })
}

test "a made-up call can't offer out of turn, or pass for someone who hasn't been asked" {
  play(() => {
    manager = town()
    for_bolt = Turn { ..turn(manager, 1).value, sponsor_id: id_of(manager, "Bolt"), from: 6 }
    expect manager.send(Server.offers.make(Seen.of(for_bolt))) fails e
      and e.message == "Someone got there first. Ace is now first in line for panel 1."
    expect manager.send(Server.offers.record_pass(turn(manager, 1))) fails e
      and e.message == "Panel 1 hasn't been offered to Ace yet."
    expect manager.send(Server.offers.make(Seen.of(Turn { ..for_bolt, panel: 2 }))) fails e
      and e.message == "Cove has panel 2 now."
    offer(manager, 1)
    expect offer(manager, 1) fails e and e.message == "Panel 1 is already on offer to Ace."
  })
}

test "a pass from a screen that's out of date skips nobody, and doesn't undo a yes" {
  play(() => {
    manager = town()
    offer(manager, 1)
    stale_pass = Server.offers.record_pass(turn(manager, 1))
    manager.send(Server.offers.record_yes(turn(manager, 1)))
    expect manager.send(stale_pass) fails e and e.message.contains("Ace has said yes to panel 1.")
    manager.send(Server.offers.record_pass(turn(manager, 1)))
    offer(manager, 1)
    expect manager.send(stale_pass) fails e and e.message.contains("now on offer to Bolt.")
  })
}

test "of three volunteers who offer a panel at once, one does" {
  play(() => {
    offering = Server.offers.make(turn(town(), 1))
    volunteers = ["val", "vic", "viv"].map(name => invited(name).0)
    replies = simulate(only: [], () => tasks.map_index(3, i => volunteers[i].post_call(offering)))
    expect replies.count(reply => reply.status() == 200) == 1
  })
}

test "an offer stands when someone senior asks late or is put back in line, and they're next" {
  play(() => {
    manager = town()
    offer_and_pass(manager, 1)
    offer(manager, 1)
    manager.send(Server.offers.undo_pass(1, id_of(manager, "Ace")))
    manager.send(Server.wishes.add(id_of(manager, "Cove"), 1))
    expect whose_turn(manager, 1) == "Bolt offered"
    manager.send(Server.offers.record_pass(turn(manager, 1)))
    expect whose_turn(manager, 1) == "Cove to_offer"
    offer_and_pass(manager, 1)
    expect whose_turn(manager, 1) == "Ace to_offer"
  })
}

test "a yes or a pass from before the offer was overtaken still counts" {
  play(() => {
    manager = town()
    offer(manager, 1)
    seen = turn(manager, 1)
    manager.send(Server.wishes.add(id_of(manager, "Cove"), 1))
    (answer, expected) = each(
      (Server.offers.record_yes(seen), "Ace accepted"),
      (Server.offers.record_pass(seen), "Cove to_offer"),
    )

    manager.send(answer)
    expect whose_turn(manager, 1) == expected
  })
}

test "an offer ends if its sponsor drops the wish or leaves" {
  play(() => {
    manager = town()
    offer(manager, 1)
    manager.send(Server.wishes.remove(id_of(manager, "Ace"), 1))
    expect whose_turn(manager, 1) == "Bolt to_offer"
    offer(manager, 1)
    leave(manager, "Bolt")
    expect whose_turn(manager, 1) == "Zed to_offer"
  })
}
