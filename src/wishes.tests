import tasks
import server/scenarios
import ./main { play }
import ./people { invited }
import ./renewals { leave }
import ./setup { small_rink }
import ./sponsors { enter, file_of }

with scenarios

test "wishes are added at the bottom, once each, and can be reordered and removed" {
  play(() => {
    (ace, (val, _)) = (enter(small_rink(), "Ace", 1990, 5), invited("val"))
    for panel in [3, 1, 3, 2] { val.send(Server.wishes.add(ace, panel)) }
    expect file_of(val, "Ace").wishes == [3, 1, 2]
    val.send(Server.wishes.reorder(ace, 2, 3))
    val.send(Server.wishes.remove(ace, 3))
    expect file_of(val, "Ace").wishes == [2, 1]
    expect val.send(Server.wishes.reorder(ace, 1, 3)) fails e and e.message.contains("just changed")
  })
}

test "nobody wishes for their own panel, for one that doesn't exist, or after leaving" {
  play(() => {
    manager = small_rink()
    ace = enter(manager, "Ace", 1990, 5)
    expect manager.send(Server.wishes.add(ace, 5)) fails e
      and e.message == "Ace already has panel 5."
    expect manager.send(Server.wishes.add(ace, 9)) fails e and e.message == "There's no panel 9."
    leave(manager, "Ace")
    expect manager.send(Server.wishes.add(ace, 1)) fails e and e.message == "Ace has left."
  })
}

test "two volunteers who add wishes at once both keep theirs" {
  play(() => {
    simulate(only: [], () => {
      ace = enter(small_rink(), "Ace", 1990, 5)
      volunteers = [invited("val").0, invited("vic").0]
      _ = tasks.map_index(2, i => volunteers[i].post_call(Server.wishes.add(ace, i + 1)))
      expect file_of(volunteers[0], "Ace").wishes.sorted() == [1, 2]
    })
  })
}
