import tasks
import server/scenarios
import ./main { play }
import ./people { invited }
import ./sponsors { details }
import ./setup { small_rink }

with scenarios

test "a sponsor is only entered on a panel that exists and is free, with a first year that has come" {
  play(() => {
    manager = small_rink()
    _ = manager.send(Server.entries.add(1, 1990, details("Ace")))
    expect manager.send(Server.entries.add(1, 1980, details("Bolt"))) fails e
      and e.message == "Ace already has panel 1."
    expect manager.send(Server.entries.add(9, 1980, details("Bolt"))) fails e
      and e.message == "There's no panel 9."
    expect manager.send(Server.entries.add(2, 2028, details("Bolt"))) fails e
      and e.message == "A first year can't be after the 2027–28 season."
    _ = manager.send(Server.entries.add(2, 2027, details("Bolt")))
  })
}

test "of two managers who enter a sponsor on one panel at once, one succeeds" {
  play(() => {
    simulate(only: [], () => {
      managers = [small_rink(), invited("max", :manager).0]
      replies = tasks.map_index(
        2,
        i => managers[i].post_call(Server.entries.add(1, 1990, details("Shop {i}"))),
      )
      expect replies.count(reply => reply.status() == 200) == 1
    })
  })
}
