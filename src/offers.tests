import calls { Edit }
import server/scenarios
import ./entries
import ./main { play }
import ./moves
import ./wishes
import ./testing/accounts { invited }
import ./testing/actions { leave, making_planned, offer, offer_and_pass, offer_and_yes }
import ./testing/books { four_leavers, sample_without, town, without_millers_and_dunn }
import ./testing/lookups {
  business_id, credited, file_of, history_of, next_up, panels_on_offer, plan_of, turn, who_is_where,
  whose_turn,
}
import ./testing/mishaps { crash_and_send_again, race }

with scenarios

test "a panel goes down the line one at a time, and reaches a newcomer last" {
  play(() => {
    (_, (val, _)) = (town(), invited("val"))
    for name in ["Ace", "Bolt", "Zed"] {
      expect whose_turn(val, 1) == "{name} to_offer"
      offer(val, 1)
      expect whose_turn(val, 1) == "{name} offered"
      val.send(Server.offers.record_pass(turn(val, 1)))
    }

    expect whose_turn(val, 1) == "nobody"
  })
}

test "a made-up call can't offer out of turn, or pass for someone who hasn't been asked" {
  play(() => {
    manager = town()
    for_bolt = Turn { ..turn(manager, 1).value, sponsor_id: business_id(manager, "Bolt"), from: 6 }
    expect manager.send(Server.offers.make(Seen.of(for_bolt))) fails e
      and e.message == "Someone got there first. Ace is now first in line for panel 1."
    expect manager.send(Server.offers.record_pass(turn(manager, 1))) fails e
      and e.message == "Panel 1 hasn't been offered to Ace yet."
    expect manager.send(Server.offers.make(Seen.of(Turn { ..for_bolt, panel: 2 }))) fails e
      and e.message == "Cove has panel 2 now."
    offer(manager, 1)
    expect offer(manager, 1) fails e and e.message == "Panel 1 is already on offer to Ace."
  })
}

test "a pass from a screen that's out of date skips nobody, and doesn't undo a yes" {
  play(() => {
    manager = town()
    offer(manager, 1)
    stale_pass = Server.offers.record_pass(turn(manager, 1))
    manager.send(Server.offers.record_yes(turn(manager, 1)))
    expect manager.send(stale_pass) fails e and e.message.contains("Ace has said yes to panel 1.")
    manager.send(Server.offers.record_pass(turn(manager, 1)))
    offer(manager, 1)
    expect manager.send(stale_pass) fails e and e.message.contains("now on offer to Bolt.")
  })
}

test "of three volunteers who offer a panel at once, one does" {
  play(() => {
    offering = Server.offers.make(turn(town(), 1))
    volunteers = ["val", "vic", "viv"].map(name => invited(name).0)
    _ = race(volunteers, [offering, offering, offering])
  })
}

test "an offer stands when someone senior asks late or is put back in line, and they're next" {
  play(() => {
    manager = town()
    offer_and_pass(manager, 1)
    offer(manager, 1)
    manager.send(Server.offers.undo_pass(1, business_id(manager, "Ace")))
    manager.send(Server.wishes.add(business_id(manager, "Cove"), 1))
    expect whose_turn(manager, 1) == "Bolt offered"
    manager.send(Server.offers.record_pass(turn(manager, 1)))
    expect whose_turn(manager, 1) == "Cove to_offer"
    offer_and_pass(manager, 1)
    expect whose_turn(manager, 1) == "Ace to_offer"
  })
}

test "a yes or a pass from before the offer was overtaken still counts" {
  play(() => {
    manager = town()
    offer(manager, 1)
    seen = turn(manager, 1)
    manager.send(Server.wishes.add(business_id(manager, "Cove"), 1))
    (answer, expected) = each(
      (Server.offers.record_yes(seen), "Ace accepted"),
      (Server.offers.record_pass(seen), "Cove to_offer"),
    )

    manager.send(answer)
    expect whose_turn(manager, 1) == expected
  })
}

test "an offer ends if its sponsor drops the wish or leaves" {
  play(() => {
    manager = town()
    offer(manager, 1)
    manager.send(Server.wishes.remove(business_id(manager, "Ace"), 1))
    expect whose_turn(manager, 1) == "Bolt to_offer"
    offer(manager, 1)
    leave(manager, "Bolt")
    expect whose_turn(manager, 1) == "Zed to_offer"
  })
}

// ## The plan's offers

pub const offers_changed = "The plan's offers have changed, so none was made. Have another look."

test "the plan's offers are made once, just as they would be singly" {
  play(() => {
    (_, (val, _)) = (without_millers_and_dunn(), invited("val"))
    (before, places, decision) = (credited(val), who_is_where(val), making_planned(val))
    if each(true, false) {
      val.send(decision)
    } else {
      for panel in [6, 7] { offer(val, panel) }
    }

    lines: List<Text> = [
      "val: Panel 7 was offered to Pine Ridge Motors.",
      "val: Panel 6 was offered to Eastside Grocery.",
    ]
    expect credited(val)[..3] == lines + before[..1] and who_is_where(val) == places
    expect credited(val, panel: 7)[0] == lines[0]
    expect credited(val, sponsor_id: business_id(val, "Eastside Grocery"))[0] == lines[1]
    expect whose_turn(val, 6) == "Eastside Grocery offered" and next_up(val, 7)?.offer?.by == "val"

    expect val.send(decision) fails e and e.message == offers_changed
    expect val.send(making_planned(val)) fails e and e.message == "The plan has no offer to make."
  })
}

test "the plan's offers never go round the line, and a panel that's left out is offered later" {
  play(() => {
    manager = sample_without(["Miller's Feed & Seed", "Halvorsen Hardware"])
    offer_and_pass(manager, 6)
    manager.send(making_planned(manager))
    expect panels_on_offer(manager) == [6] and whose_turn(manager, 5) == "Gino's Pizza to_offer"

    manager.send(Server.moves.record(turn(manager, 6)))
    manager.send(making_planned(manager))
    expect whose_turn(manager, 5) == "Lakeside Dental offered"
  })
}

test "the plan's offers are refused if their list has changed, or a panel has had a decision" {
  play(() => {
    manager = without_millers_and_dunn()
    decision = making_planned(manager)
    (eastside, pine_ridge) =
      (business_id(manager, "Eastside Grocery"), business_id(manager, "Pine Ridge Motors"))
    match each(0..6) {
      0 => offer(manager, 7)
      1 => manager.send(Server.wishes.remove(pine_ridge, 7))
      2 => leave(manager, "Halvorsen Hardware")
      3 => _ = manager.send(Server.entries.correct_first_year(pine_ridge, Edit.of(2004, 1990)))
      4 => {
        offer_and_pass(manager, 6)
        manager.send(Server.offers.undo_pass(6, eastside))
      }
      else => {
        manager.send(Server.moves.undo_departure(Seen.of(file_of(manager, "Dunn Fuel").standing)))
        leave(manager, "Dunn Fuel")
      }
    }

    (before, offered) = (history_of(manager), panels_on_offer(manager))
    expect manager.send(decision) fails e and e.message == offers_changed
    expect history_of(manager) == before and panels_on_offer(manager) == offered
  })
}

test "the plan's offers aren't stopped by a change to its other steps, or a wish that ranks lower" {
  play(() => {
    manager = without_millers_and_dunn()
    decision = making_planned(manager)
    manager.send(Server.wishes.add(business_id(manager, "Harbor Physio"), 7))
    leave(manager, "Big Al's Towing")
    offer_and_yes(manager, 26)
    manager.send(decision)
    expect panels_on_offer(manager) == [6, 7, 26]
  })
}

test "a made-up list of offers is refused" {
  play(() => {
    manager = sample_without(four_leavers)
    real = plan_of(manager).to_offer
    out_of_turn = PlannedOffer {
      panel: 20,
      sponsor_id: business_id(manager, "Summit Solar"),
      name: "Summit Solar",
      revision: turn(manager, 20).value.revision,
    }

    made_up = each(copy real[..1], real.reversed(), real + [out_of_turn], real + real)
    expect manager.send(Server.offers.make_planned(Seen.of(made_up))) fails e
      and e.message == offers_changed
    expect panels_on_offer(manager) == []
  })
}

test "the plan's offers race another press and a single offer, and are whole or absent" {
  play(() => {
    people = [without_millers_and_dunn(), invited("val").0, invited("vic").0]
    together = making_planned(people[0])
    winner = race(people, [together, together, Server.offers.make(turn(people[2], 7))])
    outcomes: List<List<Int>> = [[6, 7], [6, 7], [7]]
    expect panels_on_offer(people[0]) == outcomes[winner]
    expect history_of(people[0]).count(it => it.contains("was offered")) == outcomes[winner].size
  })
}

test "the plan's offers are whole or absent after a crash, and are made once if they're sent again" {
  play(() => {
    manager = town()
    leave(manager, "Cove")
    offering = making_planned(manager)
    crash_and_send_again(manager, offering, absent: [], whole: [1, 2], look: panels_on_offer)
    expect history_of(manager).count(it => it.contains("was offered")) == 2
  })
}
