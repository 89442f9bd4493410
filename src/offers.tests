import server/scenarios
import ./main { play }
import ./wishes
import ./testing/accounts { invited }
import ./testing/actions { leave, offer, offer_and_pass }
import ./testing/books { town }
import ./testing/lookups { business_id, turn, whose_turn }
import ./testing/mishaps { race }

with scenarios

test "a panel goes down the line one at a time, and reaches a newcomer last" {
  play(() => {
    (_, (val, _)) = (town(), invited("val"))
    for name in ["Ace", "Bolt", "Zed"] {
      expect whose_turn(val, 1) == "{name} to_offer"
      offer(val, 1)
      expect whose_turn(val, 1) == "{name} offered"
      val.send(Server.offers.record_pass(turn(val, 1)))
    }

    expect whose_turn(val, 1) == "nobody"
  })
}

test "a made-up call can't offer out of turn, or pass for someone who hasn't been asked" {
  play(() => {
    manager = town()
    for_bolt = Turn { ..turn(manager, 1).value, sponsor_id: business_id(manager, "Bolt"), from: 6 }
    expect manager.send(Server.offers.make(Seen.of(for_bolt))) fails e
      and e.message == "Someone got there first. Ace is now first in line for panel 1."
    expect manager.send(Server.offers.record_pass(turn(manager, 1))) fails e
      and e.message == "Panel 1 hasn't been offered to Ace yet."
    expect manager.send(Server.offers.make(Seen.of(Turn { ..for_bolt, panel: 2 }))) fails e
      and e.message == "Cove has panel 2 now."
    offer(manager, 1)
    expect offer(manager, 1) fails e and e.message == "Panel 1 is already on offer to Ace."
  })
}

test "a pass from a screen that's out of date skips nobody, and doesn't undo a yes" {
  play(() => {
    manager = town()
    offer(manager, 1)
    stale_pass = Server.offers.record_pass(turn(manager, 1))
    manager.send(Server.offers.record_yes(turn(manager, 1)))
    expect manager.send(stale_pass) fails e and e.message.contains("Ace has said yes to panel 1.")
    manager.send(Server.offers.record_pass(turn(manager, 1)))
    offer(manager, 1)
    expect manager.send(stale_pass) fails e and e.message.contains("now on offer to Bolt.")
  })
}

test "of three volunteers who offer a panel at once, one does" {
  play(() => {
    offering = Server.offers.make(turn(town(), 1))
    volunteers = ["val", "vic", "viv"].map(name => invited(name).0)
    _ = race(volunteers, [offering, offering, offering])
  })
}

test "an offer stands when someone senior asks late or is put back in line, and they're next" {
  play(() => {
    manager = town()
    offer_and_pass(manager, 1)
    offer(manager, 1)
    manager.send(Server.offers.undo_pass(1, business_id(manager, "Ace")))
    manager.send(Server.wishes.add(business_id(manager, "Cove"), 1))
    expect whose_turn(manager, 1) == "Bolt offered"
    manager.send(Server.offers.record_pass(turn(manager, 1)))
    expect whose_turn(manager, 1) == "Cove to_offer"
    offer_and_pass(manager, 1)
    expect whose_turn(manager, 1) == "Ace to_offer"
  })
}

test "a yes or a pass from before the offer was overtaken still counts" {
  play(() => {
    manager = town()
    offer(manager, 1)
    seen = turn(manager, 1)
    manager.send(Server.wishes.add(business_id(manager, "Cove"), 1))
    (answer, expected) = each(
      (Server.offers.record_yes(seen), "Ace accepted"),
      (Server.offers.record_pass(seen), "Cove to_offer"),
    )

    manager.send(answer)
    expect whose_turn(manager, 1) == expected
  })
}

test "an offer ends if its sponsor drops the wish or leaves" {
  play(() => {
    manager = town()
    offer(manager, 1)
    manager.send(Server.wishes.remove(business_id(manager, "Ace"), 1))
    expect whose_turn(manager, 1) == "Bolt to_offer"
    offer(manager, 1)
    leave(manager, "Bolt")
    expect whose_turn(manager, 1) == "Zed to_offer"
  })
}
