import calls { Edit }
import tasks
import server/scenarios { TestClient, kill, start }
import ./boards
import ./entries
import ./main { play }
import ./moves { race, who_is_where }
import ./people { invited }
import ./plan { history_of, offer_and_yes, plan_of, sample_without, the_four }
import ./renewals { leave }
import ./setup { small_rink }
import ./vacancies { NextUp }
import ./sponsors { add_waiting, enter, file_of, id_of }
import ./wishes

with scenarios

// Old Mill has just left panel 1. Ace and Bolt want it, Bolt also wants Ace's, and Zed is waiting.
// They're entered out of order, and Cove, who has been here longest, is content. Returns the
// manager.
pub fn town() -> TestClient {
  manager = small_rink()
  _ = add_waiting(manager, "Zed")
  bolt = enter(manager, "Bolt", 2000, 6)
  ace = enter(manager, "Ace", 1990, 4)
  _ = enter(manager, "Cove", 1980, 2)
  _ = enter(manager, "Old Mill", 1975, 1)
  manager.send(Server.wishes.add(bolt, 1))
  manager.send(Server.wishes.add(bolt, 4))
  manager.send(Server.wishes.add(ace, 1))
  leave(manager, "Old Mill")
  manager
}

// The turn that the person's screen would show now.
pub fn turn(person: TestClient, panel: Int) -> Seen<Turn> {
  Seen.of(next_up(person, panel)?.turn else panic("it's nobody's turn"))
}

pub fn next_up(person: TestClient, panel: Int) -> NextUp? {
  vacancies = person.send(Server.boards.all()).vacancies
  vacancies.first_where(vacancy => vacancy.panel == panel)?.next
}

// Says whose turn it is, as in "Ace offered".
pub fn whose_turn(person: TestClient, panel: Int) -> Text {
  next = next_up(person, panel) else return "nobody"
  "{next.name} {next.turn.stage.name}"
}

pub fn offer(person: TestClient, panel: Int) {
  person.send(Server.offers.make(turn(person, panel)))
}

pub fn offer_and_pass(person: TestClient, panel: Int) {
  offer(person, panel)
  person.send(Server.offers.record_pass(turn(person, panel)))
}

test "a panel goes down the line one at a time, and reaches a newcomer last" {
  play(() => {
    (_, (val, _)) = (town(), invited("val"))
    for name in ["Ace", "Bolt", "Zed"] {
      expect whose_turn(val, 1) == "{name} to_offer"
      offer(val, 1)
      expect whose_turn(val, 1) == "{name} offered"
      val.send(Server.offers.record_pass(turn(val, 1)))
    }

    expect whose_turn(val, 1) == "nobody"
  })
}

test "a made-up call can't offer out of turn, or pass for someone who hasn't been asked" {
  play(() => {
    manager = town()
    for_bolt = Turn { ..turn(manager, 1).value, sponsor_id: id_of(manager, "Bolt"), from: 6 }
    expect manager.send(Server.offers.make(Seen.of(for_bolt))) fails e
      and e.message == "Someone got there first. Ace is now first in line for panel 1."
    expect manager.send(Server.offers.record_pass(turn(manager, 1))) fails e
      and e.message == "Panel 1 hasn't been offered to Ace yet."
    expect manager.send(Server.offers.make(Seen.of(Turn { ..for_bolt, panel: 2 }))) fails e
      and e.message == "Cove has panel 2 now."
    offer(manager, 1)
    expect offer(manager, 1) fails e and e.message == "Panel 1 is already on offer to Ace."
  })
}

test "a pass from a screen that's out of date skips nobody, and doesn't undo a yes" {
  play(() => {
    manager = town()
    offer(manager, 1)
    stale_pass = Server.offers.record_pass(turn(manager, 1))
    manager.send(Server.offers.record_yes(turn(manager, 1)))
    expect manager.send(stale_pass) fails e and e.message.contains("Ace has said yes to panel 1.")
    manager.send(Server.offers.record_pass(turn(manager, 1)))
    offer(manager, 1)
    expect manager.send(stale_pass) fails e and e.message.contains("now on offer to Bolt.")
  })
}

test "of three volunteers who offer a panel at once, one does" {
  play(() => {
    offering = Server.offers.make(turn(town(), 1))
    volunteers = ["val", "vic", "viv"].map(name => invited(name).0)
    replies = simulate(only: [], () => tasks.map_index(3, i => volunteers[i].post_call(offering)))
    expect replies.count(reply => reply.status() == 200) == 1
  })
}

test "an offer stands when someone senior asks late or is put back in line, and they're next" {
  play(() => {
    manager = town()
    offer_and_pass(manager, 1)
    offer(manager, 1)
    manager.send(Server.offers.undo_pass(1, id_of(manager, "Ace")))
    manager.send(Server.wishes.add(id_of(manager, "Cove"), 1))
    expect whose_turn(manager, 1) == "Bolt offered"
    manager.send(Server.offers.record_pass(turn(manager, 1)))
    expect whose_turn(manager, 1) == "Cove to_offer"
    offer_and_pass(manager, 1)
    expect whose_turn(manager, 1) == "Ace to_offer"
  })
}

test "a yes or a pass from before the offer was overtaken still counts" {
  play(() => {
    manager = town()
    offer(manager, 1)
    seen = turn(manager, 1)
    manager.send(Server.wishes.add(id_of(manager, "Cove"), 1))
    (answer, expected) = each(
      (Server.offers.record_yes(seen), "Ace accepted"),
      (Server.offers.record_pass(seen), "Cove to_offer"),
    )

    manager.send(answer)
    expect whose_turn(manager, 1) == expected
  })
}

test "an offer ends if its sponsor drops the wish or leaves" {
  play(() => {
    manager = town()
    offer(manager, 1)
    manager.send(Server.wishes.remove(id_of(manager, "Ace"), 1))
    expect whose_turn(manager, 1) == "Bolt to_offer"
    offer(manager, 1)
    leave(manager, "Bolt")
    expect whose_turn(manager, 1) == "Zed to_offer"
  })
}

// ## The plan's offers

// The decision that the person's Plan page would send now.
pub fn making_planned(person: TestClient) -> calls.ExportCall<()> {
  Server.offers.make_planned(Seen.of(plan_of(person).to_offer))
}

pub const offers_changed = "The plan's offers have changed, so none was made. Have another look."

// The plan then offers 6 to Eastside, and 7 to Pine Ridge. Returns the manager.
pub fn without_millers_and_dunn() -> TestClient { sample_without(the_four[..2]) }

pub fn panels_on_offer(person: TestClient) -> List<Int> {
  person.send(Server.boards.all()).tiles.filter(it => it.state is :on_offer).map(it => it.number)
}

// Each line after its author, newest first. It's the whole history, or one sponsor's or panel's.
pub fn credited(person: TestClient, sponsor_id: Text? = none, panel: Int? = none) -> List<Text> {
  person.send(Server.history.list(sponsor_id, panel, none)).lines.map(it => "{it.by}: {it.text}")
}

test "the plan's offers are made once, just as they would be singly" {
  play(() => {
    (_, (val, _)) = (without_millers_and_dunn(), invited("val"))
    (before, places, decision) = (credited(val), who_is_where(val), making_planned(val))
    if each(true, false) {
      val.send(decision)
    } else {
      for panel in [6, 7] { offer(val, panel) }
    }

    lines: List<Text> = [
      "val: Panel 7 was offered to Pine Ridge Motors.",
      "val: Panel 6 was offered to Eastside Grocery.",
    ]
    expect credited(val)[..3] == lines + before[..1] and who_is_where(val) == places
    expect credited(val, panel: 7)[0] == lines[0]
    expect credited(val, sponsor_id: id_of(val, "Eastside Grocery"))[0] == lines[1]
    expect whose_turn(val, 6) == "Eastside Grocery offered" and next_up(val, 7)?.offer?.by == "val"

    expect val.send(decision) fails e and e.message == offers_changed
    expect val.send(making_planned(val)) fails e and e.message == "The plan has no offer to make."
  })
}

test "the plan's offers never go round the line, and a panel that's left out is offered later" {
  play(() => {
    manager = sample_without(["Miller's Feed & Seed", "Halvorsen Hardware"])
    offer_and_pass(manager, 6)
    manager.send(making_planned(manager))
    expect panels_on_offer(manager) == [6] and whose_turn(manager, 5) == "Gino's Pizza to_offer"

    manager.send(Server.moves.record(turn(manager, 6)))
    manager.send(making_planned(manager))
    expect whose_turn(manager, 5) == "Lakeside Dental offered"
  })
}

test "the plan's offers are refused if their list has changed, or a panel has had a decision" {
  play(() => {
    manager = without_millers_and_dunn()
    decision = making_planned(manager)
    (eastside, pine_ridge) =
      (id_of(manager, "Eastside Grocery"), id_of(manager, "Pine Ridge Motors"))
    match each(0..6) {
      0 => offer(manager, 7)
      1 => manager.send(Server.wishes.remove(pine_ridge, 7))
      2 => leave(manager, "Halvorsen Hardware")
      3 => _ = manager.send(Server.entries.correct_first_year(pine_ridge, Edit.of(2004, 1990)))
      4 => {
        offer_and_pass(manager, 6)
        manager.send(Server.offers.undo_pass(6, eastside))
      }
      else => {
        manager.send(Server.moves.undo_departure(Seen.of(file_of(manager, "Dunn Fuel").standing)))
        leave(manager, "Dunn Fuel")
      }
    }

    (before, offered) = (history_of(manager), panels_on_offer(manager))
    expect manager.send(decision) fails e and e.message == offers_changed
    expect history_of(manager) == before and panels_on_offer(manager) == offered
  })
}

test "the plan's offers aren't stopped by a change to its other steps, or a wish that ranks lower" {
  play(() => {
    manager = without_millers_and_dunn()
    decision = making_planned(manager)
    manager.send(Server.wishes.add(id_of(manager, "Harbor Physio"), 7))
    leave(manager, "Big Al's Towing")
    offer_and_yes(manager, 26)
    manager.send(decision)
    expect panels_on_offer(manager) == [6, 7, 26]
  })
}

test "a made-up list of offers is refused" {
  play(() => {
    manager = sample_without(the_four)
    real = plan_of(manager).to_offer
    out_of_turn = PlannedOffer {
      panel: 20,
      sponsor_id: id_of(manager, "Summit Solar"),
      name: "Summit Solar",
      revision: turn(manager, 20).value.revision,
    }

    made_up = each(copy real[..1], real.reversed(), real + [out_of_turn], real + real)
    expect manager.send(Server.offers.make_planned(Seen.of(made_up))) fails e
      and e.message == offers_changed
    expect panels_on_offer(manager) == []
  })
}

test "the plan's offers race another press and a single offer, and are whole or absent" {
  play(() => {
    people = [without_millers_and_dunn(), invited("val").0, invited("vic").0]
    together = making_planned(people[0])
    winner = race(people, [together, together, Server.offers.make(turn(people[2], 7))])
    outcomes: List<List<Int>> = [[6, 7], [6, 7], [7]]
    expect panels_on_offer(people[0]) == outcomes[winner]
    expect history_of(people[0]).count(it => it.contains("was offered")) == outcomes[winner].size
  })
}

test "the plan's offers are whole or absent after a crash, and are made once if they're sent again" {
  play(() => {
    manager = town()
    leave(manager, "Cove")
    (same_call, offering) = (manager.with_header("idempotency-key", "k1"), making_planned(manager))
    _ = simulate(() => same_call.post_call(offering))
    expect panels_on_offer(manager) is [] | [1, 2]
    same_call.send(offering)
    kill()
    start([])
    same_call.send(offering)
    expect panels_on_offer(manager) == [1, 2]
    expect history_of(manager).count(it => it.contains("was offered")) == 2
  })
}
