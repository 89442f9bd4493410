import server/scenarios
import ./account { signed_in }
import ./main { play }
import ./setup { small_rink }

with scenarios

pub fn details(name: BusinessName) -> Details { Details { name } }

test "a name is only in the book once, however it's typed" {
  play(() => {
    manager = small_rink()
    _ = manager.send(Server.sponsors.add_newcomer(details(" Café Rouge ")))
    expect manager.send(
      Server.sponsors.add_newcomer(details(each("cafe rouge", "Café Rouge\u{a0}")))
    ) fails e and e.message == "Café Rouge is already in the book."
  })
}

test "nobody is added before the boards are laid out" {
  play(() => {
    expect signed_in("manager").send(Server.sponsors.add_newcomer(details("Zed"))) fails e
      and e.message == "The boards haven't been laid out yet."
  })
}
