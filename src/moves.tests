import calls
import tasks
import server/scenarios { TestClient }
import ./directory
import ./main { play }
import ./panel_setup
import ./renewals
import ./wishes
import ./testing/accounts { invited }
import ./testing/actions { add_waiting, leave, offer, offer_and_move, offer_and_pass }
import ./testing/books { sample_rink, town }
import ./testing/lookups {
  business_id, file_of, history_of, turn, who_is_where, whose_turn, wishes_of,
}
import ./testing/mishaps { crash_and_send_again, race }

with scenarios

fn undoing(person: TestClient, name: Str) -> calls.ExportCall<()> {
  Server.moves.undo_departure(Seen.of(file_of(person, name).standing))
}

test "each move takes the new panel and opens the old one, down to a newcomer" {
  play(() => {
    manager = town()
    offer_and_move(manager, 1)
    expect who_is_where(manager) == "1 Ace, 2 Cove, 4 open, 6 Bolt"
    offer_and_move(manager, 4)
    expect who_is_where(manager) == "1 Ace, 2 Cove, 4 Bolt, 6 open"
    offer_and_move(manager, 6)
    expect who_is_where(manager) == "1 Ace, 2 Cove, 4 Bolt, 6 Zed"
    expect wishes_of(manager, "Bolt") == [1] and file_of(manager, "Zed").first_year == 2027
  })
}

test "a move needs an offer and the manager, and so does withdrawing one" {
  play(() => {
    (manager, (val, _)) = (town(), invited("val"))
    expect manager.send(Server.moves.record(turn(manager, 1))) fails e
      and e.message == "Panel 1 hasn't been offered to Ace yet."
    offer(val, 1)
    expect val.send(Server.moves.record(turn(val, 1))) fails e and e.kind is :forbidden
    expect val.send(Server.moves.withdraw_offer(turn(val, 1))) fails e and e.kind is :forbidden
    manager.send(Server.moves.withdraw_offer(turn(manager, 1)))
    expect whose_turn(val, 1) == "Ace to_offer"
  })
}

test "a pass lasts for one opening, so the sponsor is asked the next time" {
  play(() => {
    manager = town()
    offer_and_pass(manager, 1)
    offer_and_move(manager, 1)
    leave(manager, "Bolt")
    expect whose_turn(manager, 1) == "Ace to_offer"
  })
}

test "a sponsor with two offers keeps the other only if they like it better" {
  play(() => {
    manager = town()
    leave(manager, "Ace")
    offer(manager, 1)
    offer(manager, 4)
    (taken, other, expected) = each((1, 4, "Zed to_offer"), (4, 1, "Bolt offered"))
    manager.send(Server.moves.record(turn(manager, taken)))
    expect whose_turn(manager, other) == expected
  })
}

test "a move and a departure at the same moment don't both happen" {
  play(() => {
    (manager, (val, _)) = (town(), invited("val"))
    offer(val, 1)
    moving = Server.moves.record(turn(manager, 1))
    leaving = Server.renewals.record_departure(Seen.of(file_of(val, "Ace").standing))
    first = ["1 Ace", "1 open"][race([manager, val], [moving, leaving])]
    expect who_is_where(val) == "{first}, 2 Cove, 4 open, 6 Bolt"
  })
}

test "a wish that arrives with a move stops it, or comes after it" {
  play(() => {
    people = [town(), invited("val").0]
    offer(people[0], 1)
    cove = business_id(people[0], "Cove")
    (moving, asking) = (Server.moves.record(turn(people[0], 1)), Server.wishes.add(cove, 1))
    replies = simulate(only: [], () => {
      tasks.map_index(2, i => people[i].post_call(if i == 0 { moving } else { asking }))
    })

    latest = people[0].send(Server.history.list(none, 1, none)).lines
    expect latest[0].text == "Cove asked for panel 1."
    expect (replies[0].status(), latest[1].text) is (200, "Ace moved from panel 4 to panel 1.")
      | (400, "Panel 1 was offered to Ace.")
  })
}

test "two managers and a volunteer who act on one offer at once get one outcome" {
  play(() => {
    people = [town(), invited("max", :manager).0, invited("val").0]
    offer(people[0], 1)
    seen = turn(people[0], 1)
    winner = race(people, [
      Server.moves.record(seen),
      Server.moves.record(seen),
      Server.offers.record_pass(seen),
    ])
    expect who_is_where(people[0])
      == if winner == 2 { "1 open, 2 Cove, 4 Ace, 6 Bolt" } else { "1 Ace, 2 Cove, 4 open, 6 Bolt" }
  })
}

test "an open panel that's offered, given back and removed at once gets just one of those" {
  play(() => {
    people = [town(), invited("max", :manager).0, invited("val").0]
    for _ in ["Ace", "Bolt"] { offer_and_pass(people[0], 1) }  // so that it can be removed
    winner = race(people, [
      undoing(people[0], "Old Mill"),
      Server.panel_setup.remove(1),
      Server.offers.make(turn(people[2], 1)),
    ])

    expect who_is_where(people[0])
      == ["1 Old Mill, ", "", "1 open, "][winner] + "2 Cove, 4 Ace, 6 Bolt"
    expect whose_turn(people[0], 1) == if winner == 2 { "Zed offered" } else { "nobody" }
  })
}

test "a move is whole or absent after a crash, and is made once if it's sent again" {
  play(() => {
    manager = town()
    offer(manager, 1)
    crash_and_send_again(
      manager,
      Server.moves.record(turn(manager, 1)),
      absent: "1 open, 2 Cove, 4 Ace, 6 Bolt",
      whole: "1 Ace, 2 Cove, 4 open, 6 Bolt",
      look: who_is_where,
    )
  })
}

test "the manager undoes a departure, with its first year and wishes" {
  play(() => {
    (manager, (val, _)) = (town(), invited("val"))
    leave(val, "Ace")
    expect val.send(undoing(val, "Ace")) fails e and e.kind is :forbidden
    manager.send(undoing(manager, "Ace"))
    expect who_is_where(val) == "1 open, 2 Cove, 4 Ace, 6 Bolt"
    expect whose_turn(val, 1) == "Ace to_offer"
    expect manager.send(undoing(manager, "Ace")) fails e and e.message == "Ace hasn't left."
  })
}

test "undoing a newcomer's departure gives back their place, ahead of those who joined since" {
  play(() => {
    manager = sample_rink()
    leave(manager, "Ironwood Brewing")
    _ = add_waiting(manager, "Zenith Glass")
    manager.send(undoing(manager, "Ironwood Brewing"))
    expect history_of(manager)[0] == "Ironwood Brewing got their place on the waiting list back."
    waiting = manager.send(Server.directory.list()).rows.filter(row => row.status is :waiting)
    expect waiting.map(row => row.name)
      == ["Ironwood Brewing", "Paws & Claws Grooming", "Summit Solar", "Zenith Glass"]
  })
}

test "a departure that arrives late doesn't undo the manager's correction" {
  play(() => {
    (manager, (val, _)) = (town(), invited("val"))
    late = Server.renewals.record_departure(Seen.of(file_of(val, "Ace").standing))
    leave(manager, "Ace")
    manager.send(undoing(manager, "Ace"))
    expect val.send(late) fails e and e.kind is :invalid
    expect who_is_where(val) == "1 open, 2 Cove, 4 Ace, 6 Bolt"
  })
}

test "a departure isn't undone once its panel has been offered or taken" {
  play(() => {
    manager = town()
    offer(manager, 1)
    expect manager.send(undoing(manager, "Old Mill")) fails e
      and e.message.contains("Panel 1 is on offer to someone else.")
    manager.send(Server.moves.record(turn(manager, 1)))
    expect manager.send(undoing(manager, "Old Mill")) fails e
      and e.message == "Ace has panel 1 now."
  })
}
