// The manager's "Record the agreed moves", as a call and then on the Plan page.
import calls { Edit, Seen }
import test_tabs { css }
import server/scenarios { becomes_true, wait }
import ./boards
import ./entries
import ./main { play }
import ./moves
import ./offers
import ./plan { AgreedMove }
import ./wishes
import ./testing/accounts { invited, signed_in }
import ./testing/actions { leave, offer, offer_and_yes, recording_agreed }
import ./testing/books {
  four_leavers, sample_without, town, with_four_yeses, with_yes_to_second_wish,
}
import ./testing/lookups {
  business_id, history_of, open_panels, plan_of, turn, who_is_where, whose_turn,
}
import ./testing/mishaps { crash_and_send_again, race }
import ./testing/plan_page { question, steps_shown }

with scenarios

// Newest first, as the history has them.
const lines_after_recording: List<Text> = [
  "The offer of panel 22 to Ironwood Brewing ended.",
  "Ironwood Brewing joined the boards on panel 20.",
  "Pine Ridge Motors moved from panel 9 to panel 7.",
  "Eastside Grocery moved from panel 27 to panel 6.",
  "Kowalski Funeral Home asked for panel 7.",
]

const changed = "The agreed moves have changed, so none was recorded. Have another look."

test "a yes that the plan doesn't take up isn't recorded" {
  play(() => {
    manager = with_yes_to_second_wish()
    expect manager.send(recording_agreed(manager)) fails e
      and e.message == "No move has been agreed."
    offer_and_yes(manager, 6)
    manager.send(recording_agreed(manager))
    expect history_of(manager)[..3] == [
      "The offer of panel 5 to Gino's Pizza ended.",
      "Gino's Pizza moved from panel 12 to panel 6.",
      "Gino's Pizza said yes to panel 6.",
    ]
    expect whose_turn(manager, 5) == "Lakeside Dental to_offer"
  })
}

test "the agreed moves are recorded once, just as they would be singly" {
  play(() => {
    (manager, (val, _)) = (with_four_yeses(), invited("val"))
    expect val.send(recording_agreed(val)) fails e and e.kind is :forbidden
    decision = recording_agreed(manager)
    if each(true, false) {
      manager.send(decision)
    } else {
      for panel in [6, 7, 20] {
        manager.send(Server.moves.record(turn(manager, panel), "Kowalski Funeral Home"))
      }
    }

    expect history_of(manager)[..5] == lines_after_recording and open_panels(manager) == [9, 22, 27]
    expect manager.send(Server.boards.all()).tiles.all(tile => tile.state is not :on_offer)
    expect manager.send(decision) fails e and e.message == changed
  })
}

test "the agreed moves are refused if their list, a warning or one of their offers has changed" {
  play(() => {
    manager = with_four_yeses()
    decision = recording_agreed(manager)
    match each(0..7) {
      0 => manager.send(Server.wishes.add(business_id(manager, "Halvorsen Hardware"), 6))
      1 => manager.send(Server.wishes.add(business_id(manager, "Halvorsen Hardware"), 7))
      2 => manager.send(Server.wishes.remove(business_id(manager, "Kowalski Funeral Home"), 7))
      3 => manager.send(Server.wishes.add(business_id(manager, "Ironwood Brewing"), 22))
      4 => _ = manager.send(
        Server.entries.correct_first_year(
          business_id(manager, "Eastside Grocery"),
          Edit.of(1996, 2005),
        )
      )
      5 => {
        leave(manager, "Halvorsen Hardware")
        offer_and_yes(manager, 5)
      }
      else => {
        manager.send(Server.moves.withdraw_offer(turn(manager, 6)))
        offer_and_yes(manager, 6)
      }
    }

    before = history_of(manager)
    expect manager.send(decision) fails e and e.message == changed
    expect history_of(manager) == before
  })
}

test "the agreed moves aren't stopped by a change to the plan's other steps" {
  play(() => {
    manager = with_four_yeses()
    decision = recording_agreed(manager)
    leave(manager, "Halvorsen Hardware")
    offer(manager, 5)
    manager.send(decision)
    expect open_panels(manager) == [5, 9, 22, 27]
    expect whose_turn(manager, 5) == "Gino's Pizza offered"
  })
}

test "an agreed move goes ahead when an earlier one has taken away the business that overtook it" {
  play(() => {
    manager = sample_without(four_leavers)
    for panel in [6, 7] { offer_and_yes(manager, panel) }
    for name in ["Eastside Grocery", "Gino's Pizza"] {
      manager.send(Server.wishes.add(business_id(manager, name), 7))
    }

    expect plan_of(manager).to_record[1].overtaken_by == "Eastside Grocery"
    manager.send(recording_agreed(manager))
    expect open_panels(manager) == [9, 20, 22, 27]
  })
}

test "a made-up list of agreed moves is refused" {
  play(() => {
    manager = with_four_yeses()
    real = plan_of(manager).to_record
    spare = AgreedMove { ..real[2], turn: turn(manager, 22).value }
    made_up = each(copy real[..2], real.reversed(), real + [spare], real + real)
    expect manager.send(Server.moves.record_agreed(Seen.of(made_up))) fails e
      and e.message == changed
  })
}

test "the agreed moves race another manager, a single move and a pass, and are whole or absent" {
  play(() => {
    people = [
      with_four_yeses(),
      invited("max", :manager).0,
      invited("mo", :manager).0,
      invited("val").0,
    ]
    (together, seen) = (recording_agreed(people[0]), turn(people[0], 20))
    winner =
      race(people, [together, together, Server.moves.record(seen), Server.offers.record_pass(seen)])
    outcomes: List<List<Int>> = [[9, 22, 27], [9, 22, 27], [6, 7, 22], [6, 7, 20, 22]]
    expect open_panels(people[0]) == outcomes[winner]
  })
}

test "the agreed moves are whole or absent after a crash, and are made once if they're sent again" {
  play(() => {
    manager = town()
    leave(manager, "Cove")
    for panel in [1, 2] { offer_and_yes(manager, panel) }
    crash_and_send_again(
      manager,
      recording_agreed(manager),
      absent: "1 open, 2 open, 4 Ace, 6 Bolt",
      whole: "1 Ace, 2 Zed, 4 open, 6 Bolt",
      look: who_is_where,
    )
  })
}

// ## On the page

const record = "Record the agreed moves"

const after_eastside: List<Text> = [
  "Pine Ridge Motors moves from panel 9 to panel 7.",
  "Kowalski Funeral Home is now first in line, but Pine Ridge Motors has the offer.",
  "Ironwood Brewing takes panel 20 as a newcomer.",
]

test "there's no button until a step is agreed" with test_tabs {
  play(() => {
    manager = with_yes_to_second_wish()
    tab = manager.open_tab("/plan")
    expect not tab.is_visible(record) and not tab.is_visible("Agreed")
    offer_and_yes(manager, 6)
    expect becomes_true(15s, () => tab.is_visible(record))
    tab.click(record)
    expect question(tab) == ["Gino's Pizza moves from panel 12 to panel 6."]
    tab.click("Record them")
    expect steps_shown(tab)[0] == "Lakeside Dental 1 5" and not tab.is_visible(record)
  })
}

test "the manager records the listed moves, and a second screen is then refused" with test_tabs {
  play(() => {
    manager = with_four_yeses()
    expect not invited("val").0.open_tab("/plan").is_visible(record)
    (office, home) = (manager.open_tab("/plan"), signed_in("manager").open_tab("/plan"))
    for tab in [office, home] { tab.click(record) }
    expect question(office)
      == [Text("Eastside Grocery moves from panel 27 to panel 6.")] + after_eastside
    office.click("Record them")
    expect office.has_text(css("body"), "3 moves were recorded.")
    expect office.texts(css(".is-open .tile-number")) == ["9", "22", "27"]

    recorded = history_of(manager)
    wait(each(0s, 15s))  // The page may or may not have heard.
    home.click("Record them")
    expect home.has_text(css("body"), "The agreed moves have changed, so none was recorded.")
    expect history_of(manager) == recorded
  })
}

test "a pass while the question is open stops every move, until it's asked again" with test_tabs {
  play(() => {
    (manager, (val, _)) = (with_four_yeses(), invited("val"))
    (before, tab) = (who_is_where(manager), manager.open_tab("/plan"))
    tab.click(record)
    val.send(Server.offers.record_pass(turn(val, 6)))
    wait(each(0s, 15s))
    tab.click("Record them")
    expect tab.has_text(css("body"), "The agreed moves have changed, so none was recorded.")
    expect who_is_where(manager) == before

    tab.click(record)
    expect question(tab) == after_eastside
    tab.click("Record them")
    expect tab.texts(css(".is-open .tile-number")) == ["6", "9", "22"]
  })
}

test "nothing is recorded if the question is canceled, and there's no button while supposing"
    with test_tabs {
  play(() => {
    manager = with_four_yeses()
    (before, tab) = (history_of(manager), manager.open_tab("/plan"))
    tab.click(record)
    tab.click("Cancel")
    tab.click("What if they leave?")
    tab.click("Keller Law Office (28)")
    expect tab.count(css(".chain .badge")) == 3 and not tab.is_visible(record)
    expect history_of(manager) == before
  })
}

test "one move is asked about in the singular, and Escape records none" with test_tabs {
  play(() => {
    manager = sample_without(["Miller's Feed & Seed"])
    offer_and_yes(manager, 6)
    (before, tab) = (history_of(manager), manager.open_tab("/plan"))
    tab.click(record)
    expect tab.texts(css("dialog h2")) == ["Record 1 agreed move?"]
    tab.press("escape")
    expect not tab.is_visible("Record them") and history_of(manager) == before

    tab.click(record)
    tab.click("Record them")
    expect tab.is_visible("1 move was recorded.") and open_panels(manager) == [27]
  })
}
