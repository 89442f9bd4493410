import server/access_test { Customer }
import server/scenarios { anonymous }
import server/two_worlds
import ./account { signed_in }
import ./main { play }
import ./offers { offer, town }
import ./people { invited }
import ./sponsors { Details }

// This fails if a volunteer can use what's only for the manager, or if someone who has been signed
// out or disabled can use anything. It finds each export by itself. Everyone keeps the same book,
// so every route is shared.
test "each route refuses those who may not use it" with scenarios {
  set_time_limit(5m)
  access_test.run(play, set_up_users, [:shared("/*")])
}

// This plays a scene twice, changing only a secret, and fails if any route then sends an outsider
// something different.
test "only the manager can tell what a volunteer's email address is" with scenarios {
  set_time_limit(5m)
  two_worlds.run(play, worlds => {
    (manager, (bo, _)) = (town(), invited("bo"))
    _ = worlds.secretly_either(
      owner: manager,
      outsiders: [bo, anonymous()],
      () => manager.post_call(Server.people.invite("Ann", "ann@example.com", :volunteer)),
      () => manager.post_call(Server.people.invite("Ann", "amy@example.com", :volunteer)),
    )
  })
}

test "a visitor can't tell anything about what's in the book" with scenarios {
  set_time_limit(5m)
  two_worlds.run(play, worlds => {
    manager = town()
    details = Details { name: "Cafe", person: "Jo", phone: "555-0100" }
    _ = worlds.secretly(owner: manager, outsiders: [anonymous()], () => {
      offer(manager, 1)
      manager.post_call(Server.sponsors.add_newcomer(details))
    })
  })
}

// What others may use is listed after `except`, so that a route that's added later is refused too.
const only_for_the_manager = """
  /_calls/* except /_calls/account/* /_calls/boards/* /_calls/directory/* /_calls/download/*
  /_calls/history/* /_calls/offers/* /_calls/panels/* /_calls/renewals/* /_calls/reset/*
  /_calls/sponsors/* /_calls/wishes/* /_calls/session /_calls/sign_out
  """

const only_when_signed_in =
  "/_calls/* except /_calls/account/sign_in /_calls/reset/* /_calls/sign_out"

// This is called for each of two users, on one server. If the test can't make an export work, it
// prints a line to add here.
fn set_up_users(name: Str) -> Customer {
  ((volunteer, _), (signed_out, _)) = (invited(name), invited("old-{name}"))
  expect signed_out.post("/_calls/sign_out", "").status() == 204
  (manager, (leaver, leaver_id)) = (signed_in("manager"), invited("left-{name}"))
  Customer {
    people: [volunteer],
    staff: [copy manager],
    staff_only: [only_for_the_manager],
    refused: [(signed_out, only_when_signed_in)],
    leavers: [(leaver, manager.new_call(Server.people.set_disabled(leaver_id, true)))],
  }
}
