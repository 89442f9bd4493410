import calls { Edit, ExportCall, Seen }
import server/access_test { Customer }
import server/scenarios { TestClient, anonymous }
import server/two_worlds
import ../share/rink { Prices }
import ./account
import ./entries { NewEntry }
import ./main { play }
import ./moves
import ./offers
import ./panel_setup { NewPanel, PanelDetails }
import ./people
import ./plan
import ./setup
import ./sheet
import ./sponsors
import ./typed_details { Details }
import ./testing/accounts { invited, signed_in }
import ./testing/actions {
  add_waiting, details, leave, making_planned, offer, offer_and_yes, recording_agreed,
}
import ./testing/books { town, usual_prices }
import ./testing/lookups { business_id, file_of, turn }

// This fails if a volunteer can use what's only for the manager, or if someone who has been signed
// out or disabled can use anything. It finds each export by itself. Everyone keeps the same book,
// so every route is shared.
test "each route refuses those who may not use it" with scenarios {
  set_time_limit(5m)
  access_test.run(play, set_up_users, [:shared("/*")])
}

// The test above only tries the calls that it can make up, so this sends ones that would work.
test "a volunteer and a visitor are refused each thing that only the manager does" with scenarios {
  play(() => {
    (manager, (val, val_id)) = (signed_in("manager"), invited("val"))
    crew = Crew { manager: copy manager, volunteer: val }
    crew.manager_only(Server.setup.lay_out(2027, 3, 1, usual_prices))
    crew.manager_only(
      Server.sheet.paste("Panel,Business,First year,Would rather have\n2,Ace,1990,1")
    )
    crew.manager_only(Server.entries.add(3, NewEntry {
      details: details("Bolt"),
      first_year: 2000,
    }))

    crew.manager_only(
      Server.entries.correct_first_year(business_id(manager, "Bolt"), Edit.of(2000, 2001))
    )
    crew.manager_only(Server.entries.open_panel(1))
    offer(manager, 1)
    crew.manager_only(Server.moves.withdraw_offer(turn(manager, 1)))
    offer(manager, 1)
    crew.manager_only(Server.moves.record(turn(manager, 1)))
    _ = add_waiting(manager, "Zed")
    offer_and_yes(manager, 2)
    crew.manager_only(recording_agreed(manager))
    leave(manager, "Bolt")
    crew.manager_only(Server.moves.undo_departure(Seen.of(file_of(manager, "Bolt").standing)))
    crew.manager_only(Server.entries.strike_out(Seen.of(file_of(manager, "Bolt").standing)))

    panel = PanelDetails { wall: :benches, grade: :prime }
    crew.manager_only(Server.panel_setup.add(NewPanel { number: 9, details: panel }))
    crew.manager_only(Server.panel_setup.update(9, Edit.of(panel, PanelDetails {
      ..panel,
      grade: :budget,
    })))

    crew.manager_only(Server.panel_setup.remove(9))
    crew.manager_only(Server.setup.settings())
    crew.manager_only(Server.setup.set_prices(Edit.of(usual_prices, Prices { prime: 1 })))
    crew.manager_only(Server.setup.start_next_season(Seen.of(2027)))
    crew.manager_only(Server.account.rename(Edit.of("Rink manager", "Marge")))
    crew.manager_only(Server.people.rename(val_id, Edit.of("val", "Valerie")))
  })
}

data Crew { manager: TestClient, volunteer: TestClient }

// Expects the call to be refused for a visitor and the volunteer, and then to work for the manager.
fn Crew.manager_only<T: Owned>(self, call: ExportCall<T>) {
  expect anonymous().post_call(call).status() == 401
  expect @volunteer.post_call(call).status() == 403
  expect @manager.post_call(call).status() == 200
}

// This plays a scene twice, changing only a secret, and fails if any route then sends an outsider
// something different.
test "only the manager can tell what a volunteer's email address is" with scenarios {
  set_time_limit(5m)
  two_worlds.run(play, worlds => {
    (manager, (bo, _)) = (town(), invited("bo"))
    _ = worlds.secretly_either(
      owner: manager,
      outsiders: [bo, anonymous()],
      () => manager.post_call(Server.people.invite("Ann", "ann@example.com", :volunteer)),
      () => manager.post_call(Server.people.invite("Ann", "amy@example.com", :volunteer)),
    )

    // two_worlds can't make these calls up, since each needs the turn as it stands, or a sheet.
    offer(bo, 1)
    _ = bo.post_call(Server.offers.record_yes(turn(bo, 1)))
    _ = bo.post_call(Server.moves.record(turn(bo, 1)))
    _ = bo.post_call(recording_agreed(bo))
    _ = bo.post_call(Server.moves.withdraw_offer(turn(bo, 1)))
    _ = bo.post_call(Server.offers.record_pass(turn(bo, 1)))
    _ = bo.post_call(making_planned(bo))
    _ = bo.post_call(Server.moves.undo_departure(Seen.of(file_of(bo, "Old Mill").standing)))
    _ = bo.post_call(Server.sheet.paste("Panel,Business,Email\n,Cafe,ann@example.com"))
    _ = bo.post_call(Server.plan.show([business_id(bo, "Ace")]))
  })
}

test "a visitor can't tell anything about what's in the book" with scenarios {
  set_time_limit(5m)
  two_worlds.run(play, worlds => {
    manager = town()
    cafe = Details { name: "Cafe", person: "Jo", phone: "555-0100" }
    _ = worlds.secretly(owner: manager, outsiders: [anonymous()], () => {
      offer(manager, 1)
      manager.post_call(Server.sponsors.add_newcomer(cafe))
    })

    _ = invited("val")  // A visitor then uses a real link, which two_worlds can't make up.
  })
}

// What others may use is listed after `except`, so that a route that's added later is refused too.
const only_for_the_manager = """
  /_calls/* except /_calls/account/me /_calls/account/sign_in /_calls/account/change_password
  /_calls/boards/* /_calls/directory/* /_calls/download/* /_calls/history/* /_calls/offers/*
  /_calls/panels/* /_calls/plan/* /_calls/renewals/* /_calls/reset/* /_calls/sponsors/*
  /_calls/wishes/* /_calls/session /_calls/sign_out
  """

const only_when_signed_in =
  "/_calls/* except /_calls/account/sign_in /_calls/reset/* /_calls/sign_out"

// This is called for each of two users, on one server. If the test can't make an export work, it
// prints a line to add here.
fn set_up_users(name: Str) -> Customer {
  ((volunteer, _), (signed_out, _)) = (invited(name), invited("old-{name}"))
  expect signed_out.post("/_calls/sign_out", "").status() == 204
  (manager, (leaver, leaver_id)) = (signed_in("manager"), invited("left-{name}"))
  Customer {
    people: [volunteer],
    staff: [copy manager],
    staff_only: [only_for_the_manager],
    refused: [(signed_out, only_when_signed_in)],
    leavers: [(leaver, manager.new_call(Server.people.set_disabled(leaver_id, true)))],
  }
}
