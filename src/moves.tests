import calls { Edit }
import tasks
import server/scenarios { TestClient }
import ./boards
import ./entries
import ./main { play }
import ./panel_setup
import ./plan
import ./renewals
import ./wishes
import ./testing/accounts { invited }
import ./testing/actions {
  leave, offer, offer_and_move, offer_and_pass, offer_and_yes, recording_agreed,
}
import ./testing/books {
  four_leavers, sample_without, town, with_four_yeses, with_yes_to_second_wish,
}
import ./testing/lookups {
  business_id, file_of, history_of, open_panels, plan_of, turn, who_is_where, whose_turn, wishes_of,
}
import ./testing/mishaps { crash_and_send_again, race }

with scenarios

fn undoing(person: TestClient, name: Str) -> calls.ExportCall<()> {
  Server.moves.undo_departure(Seen.of(file_of(person, name).standing))
}

test "each move takes the new panel and opens the old one, down to a newcomer" {
  play(() => {
    manager = town()
    offer_and_move(manager, 1)
    expect who_is_where(manager) == "1 Ace, 2 Cove, 4 open, 6 Bolt"
    offer_and_move(manager, 4)
    expect who_is_where(manager) == "1 Ace, 2 Cove, 4 Bolt, 6 open"
    offer_and_move(manager, 6)
    expect who_is_where(manager) == "1 Ace, 2 Cove, 4 Bolt, 6 Zed"
    expect wishes_of(manager, "Bolt") == [1] and file_of(manager, "Zed").first_year == 2027
  })
}

test "a move needs an offer and the manager, and so does withdrawing one" {
  play(() => {
    (manager, (val, _)) = (town(), invited("val"))
    expect manager.send(Server.moves.record(turn(manager, 1))) fails e
      and e.message == "Panel 1 hasn't been offered to Ace yet."
    offer(val, 1)
    expect val.send(Server.moves.record(turn(val, 1))) fails e and e.kind is :forbidden
    expect val.send(Server.moves.withdraw_offer(turn(val, 1))) fails e and e.kind is :forbidden
    manager.send(Server.moves.withdraw_offer(turn(manager, 1)))
    expect whose_turn(val, 1) == "Ace to_offer"
  })
}

test "a pass lasts for one opening, so the sponsor is asked the next time" {
  play(() => {
    manager = town()
    offer_and_pass(manager, 1)
    offer_and_move(manager, 1)
    leave(manager, "Bolt")
    expect whose_turn(manager, 1) == "Ace to_offer"
  })
}

test "a sponsor with two offers keeps the other only if they like it better" {
  play(() => {
    manager = town()
    leave(manager, "Ace")
    offer(manager, 1)
    offer(manager, 4)
    (taken, other, expected) = each((1, 4, "Zed to_offer"), (4, 1, "Bolt offered"))
    manager.send(Server.moves.record(turn(manager, taken)))
    expect whose_turn(manager, other) == expected
  })
}

test "a move and a departure at the same moment don't both happen" {
  play(() => {
    (manager, (val, _)) = (town(), invited("val"))
    offer(val, 1)
    moving = Server.moves.record(turn(manager, 1))
    leaving = Server.renewals.record_departure(Seen.of(file_of(val, "Ace").standing))
    first = ["1 Ace", "1 open"][race([manager, val], [moving, leaving])]
    expect who_is_where(val) == "{first}, 2 Cove, 4 open, 6 Bolt"
  })
}

test "a wish that arrives with a move stops it, or comes after it" {
  play(() => {
    people = [town(), invited("val").0]
    offer(people[0], 1)
    cove = business_id(people[0], "Cove")
    (moving, asking) = (Server.moves.record(turn(people[0], 1)), Server.wishes.add(cove, 1))
    replies = simulate(only: [], () => {
      tasks.map_index(2, i => people[i].post_call(if i == 0 { moving } else { asking }))
    })

    latest = people[0].send(Server.history.list(none, 1, none)).lines
    expect latest[0].text == "Cove asked for panel 1."
    expect (replies[0].status(), latest[1].text) is (200, "Ace moved from panel 4 to panel 1.")
      | (400, "Panel 1 was offered to Ace.")
  })
}

test "two managers and a volunteer who act on one offer at once get one outcome" {
  play(() => {
    people = [town(), invited("max", :manager).0, invited("val").0]
    offer(people[0], 1)
    seen = turn(people[0], 1)
    winner = race(people, [
      Server.moves.record(seen),
      Server.moves.record(seen),
      Server.offers.record_pass(seen),
    ])
    expect who_is_where(people[0])
      == if winner == 2 { "1 open, 2 Cove, 4 Ace, 6 Bolt" } else { "1 Ace, 2 Cove, 4 open, 6 Bolt" }
  })
}

test "an open panel that's offered, given back and removed at once gets just one of those" {
  play(() => {
    people = [town(), invited("max", :manager).0, invited("val").0]
    for _ in ["Ace", "Bolt"] { offer_and_pass(people[0], 1) }  // so that it can be removed
    winner = race(people, [
      undoing(people[0], "Old Mill"),
      Server.panel_setup.remove(1),
      Server.offers.make(turn(people[2], 1)),
    ])

    expect who_is_where(people[0])
      == ["1 Old Mill, ", "", "1 open, "][winner] + "2 Cove, 4 Ace, 6 Bolt"
    expect whose_turn(people[0], 1) == if winner == 2 { "Zed offered" } else { "nobody" }
  })
}

test "a move is whole or absent after a crash, and is made once if it's sent again" {
  play(() => {
    manager = town()
    offer(manager, 1)
    crash_and_send_again(
      manager,
      Server.moves.record(turn(manager, 1)),
      absent: "1 open, 2 Cove, 4 Ace, 6 Bolt",
      whole: "1 Ace, 2 Cove, 4 open, 6 Bolt",
      look: who_is_where,
    )
  })
}

test "the manager undoes a departure, with its first year and wishes" {
  play(() => {
    (manager, (val, _)) = (town(), invited("val"))
    leave(val, "Ace")
    expect val.send(undoing(val, "Ace")) fails e and e.kind is :forbidden
    manager.send(undoing(manager, "Ace"))
    expect who_is_where(val) == "1 open, 2 Cove, 4 Ace, 6 Bolt"
    expect whose_turn(val, 1) == "Ace to_offer"
    expect manager.send(undoing(manager, "Ace")) fails e and e.message == "Ace hasn't left."
  })
}

test "a departure that arrives late doesn't undo the manager's correction" {
  play(() => {
    (manager, (val, _)) = (town(), invited("val"))
    late = Server.renewals.record_departure(Seen.of(file_of(val, "Ace").standing))
    leave(manager, "Ace")
    manager.send(undoing(manager, "Ace"))
    expect val.send(late) fails e and e.kind is :invalid
    expect who_is_where(val) == "1 open, 2 Cove, 4 Ace, 6 Bolt"
  })
}

test "a departure isn't undone once its panel has been offered or taken" {
  play(() => {
    manager = town()
    offer(manager, 1)
    expect manager.send(undoing(manager, "Old Mill")) fails e
      and e.message.contains("Panel 1 is on offer to someone else.")
    manager.send(Server.moves.record(turn(manager, 1)))
    expect manager.send(undoing(manager, "Old Mill")) fails e
      and e.message == "Ace has panel 1 now."
  })
}

// ## The agreed moves

// Newest first, as the history has them.
const lines_after_recording: List<Text> = [
  "The offer of panel 22 to Ironwood Brewing ended.",
  "Ironwood Brewing joined the boards on panel 20.",
  "Pine Ridge Motors moved from panel 9 to panel 7.",
  "Eastside Grocery moved from panel 27 to panel 6.",
  "Kowalski Funeral Home asked for panel 7.",
]

const changed = "The agreed moves have changed, so none was recorded. Have another look."

test "a yes that the plan doesn't take up isn't recorded" {
  play(() => {
    manager = with_yes_to_second_wish()
    expect manager.send(recording_agreed(manager)) fails e
      and e.message == "No move has been agreed."
    offer_and_yes(manager, 6)
    manager.send(recording_agreed(manager))
    expect history_of(manager)[..3] == [
      "The offer of panel 5 to Gino's Pizza ended.",
      "Gino's Pizza moved from panel 12 to panel 6.",
      "Gino's Pizza said yes to panel 6.",
    ]
    expect whose_turn(manager, 5) == "Lakeside Dental to_offer"
  })
}

test "the agreed moves are recorded once, just as they would be singly" {
  play(() => {
    (manager, (val, _)) = (with_four_yeses(), invited("val"))
    expect val.send(recording_agreed(val)) fails e and e.kind is :forbidden
    decision = recording_agreed(manager)
    if each(true, false) {
      manager.send(decision)
    } else {
      for panel in [6, 7, 20] {
        manager.send(Server.moves.record(turn(manager, panel), "Kowalski Funeral Home"))
      }
    }

    expect history_of(manager)[..5] == lines_after_recording and open_panels(manager) == [9, 22, 27]
    expect manager.send(Server.boards.all()).tiles.all(tile => tile.state is not :on_offer)
    expect manager.send(decision) fails e and e.message == changed
  })
}

test "the agreed moves are refused if their list, a warning or one of their offers has changed" {
  play(() => {
    manager = with_four_yeses()
    decision = recording_agreed(manager)
    match each(0..7) {
      0 => manager.send(Server.wishes.add(business_id(manager, "Halvorsen Hardware"), 6))
      1 => manager.send(Server.wishes.add(business_id(manager, "Halvorsen Hardware"), 7))
      2 => manager.send(Server.wishes.remove(business_id(manager, "Kowalski Funeral Home"), 7))
      3 => manager.send(Server.wishes.add(business_id(manager, "Ironwood Brewing"), 22))
      4 => _ = manager.send(
        Server.entries.correct_first_year(
          business_id(manager, "Eastside Grocery"),
          Edit.of(1996, 2005),
        )
      )
      5 => {
        leave(manager, "Halvorsen Hardware")
        offer_and_yes(manager, 5)
      }
      else => {
        manager.send(Server.moves.withdraw_offer(turn(manager, 6)))
        offer_and_yes(manager, 6)
      }
    }

    before = history_of(manager)
    expect manager.send(decision) fails e and e.message == changed
    expect history_of(manager) == before
  })
}

test "the agreed moves aren't stopped by a change to the plan's other steps" {
  play(() => {
    manager = with_four_yeses()
    decision = recording_agreed(manager)
    leave(manager, "Halvorsen Hardware")
    offer(manager, 5)
    manager.send(decision)
    expect open_panels(manager) == [5, 9, 22, 27]
    expect whose_turn(manager, 5) == "Gino's Pizza offered"
  })
}

test "an agreed move goes ahead when an earlier one has taken away the business that overtook it" {
  play(() => {
    manager = sample_without(four_leavers)
    for panel in [6, 7] { offer_and_yes(manager, panel) }
    for name in ["Eastside Grocery", "Gino's Pizza"] {
      manager.send(Server.wishes.add(business_id(manager, name), 7))
    }

    expect plan_of(manager).to_record[1].overtaken_by == "Eastside Grocery"
    manager.send(recording_agreed(manager))
    expect open_panels(manager) == [9, 20, 22, 27]
  })
}

test "a made-up list of agreed moves is refused" {
  play(() => {
    manager = with_four_yeses()
    real = plan_of(manager).to_record
    spare = plan.AgreedMove { ..real[2], turn: turn(manager, 22).value }
    made_up = each(copy real[..2], real.reversed(), real + [spare], real + real)
    expect manager.send(Server.moves.record_agreed(Seen.of(made_up))) fails e
      and e.message == changed
  })
}

test "the agreed moves race another manager, a single move and a pass, and are whole or absent" {
  play(() => {
    people = [
      with_four_yeses(),
      invited("max", :manager).0,
      invited("mo", :manager).0,
      invited("val").0,
    ]
    (together, seen) = (recording_agreed(people[0]), turn(people[0], 20))
    winner =
      race(people, [together, together, Server.moves.record(seen), Server.offers.record_pass(seen)])
    outcomes: List<List<Int>> = [[9, 22, 27], [9, 22, 27], [6, 7, 22], [6, 7, 20, 22]]
    expect open_panels(people[0]) == outcomes[winner]
  })
}

test "the agreed moves are whole or absent after a crash, and are made once if they're sent again" {
  play(() => {
    manager = town()
    leave(manager, "Cove")
    for panel in [1, 2] { offer_and_yes(manager, panel) }
    crash_and_send_again(
      manager,
      recording_agreed(manager),
      absent: "1 open, 2 open, 4 Ace, 6 Bolt",
      whole: "1 Ace, 2 Zed, 4 open, 6 Bolt",
      look: who_is_where,
    )
  })
}
