import test_tabs { css }
import server/scenarios { wait }
import ./main { play }
import ./testing/accounts { invited }
import ./testing/actions { leave }
import ./testing/books { small_rink, town }
import ./testing/lookups { file_of }

with scenarios, test_tabs

test "sponsors are listed by first year, with their panels and wishes, and leavers last" {
  play(() => {
    manager = town()
    tab = manager.open_tab("/sponsors")
    expect tab.texts(css("tbody td:nth-child(1)")) == ["Cove", "Ace", "Bolt", "Old Mill"]
    expect tab.texts(css("tbody td:nth-child(2)")) == ["1980", "1990", "2000", "1975"]
    expect tab.texts(css("tbody td:nth-child(3)")) == ["2", "4", "6", ""]
    expect tab.texts(css("tbody .chips a")) == ["1", "1", "4"]
    leave(manager, "Bolt")
    tab.visit("/sponsors?filter=status:left")
    expect tab.texts(css("tbody td:nth-child(1)")) == ["Old Mill", "Bolt"]
    expect tab.count(css("tbody .chips a")) == 0
  })
}

test "a volunteer ticks off a renewal, and can take it back" {
  play(() => {
    (manager, tab) = (town(), invited("val").0.open_tab("/sponsors"))
    tab.click("Renew Ace")
    expect tab.texts(css("tbody .badge")) == ["To renew", "Renewed", "To renew", "Left"]
    tab.click("Undo")
    expect file_of(manager, "Ace").status is :to_renew
  })
}

test "newcomers are listed in the order that they asked, and each is added once" {
  play(() => {
    (_, tab) = (small_rink(), invited("val").0.open_tab("/waiting"))
    expect tab.is_visible("Nobody is waiting for a panel.")
    tab.set_network(:lost_reply(1), only: "add_newcomer")
    for name in ["Zed", "Acme", "zed"] {
      tab.type("Business", name)
      tab.click("Add to the waiting list")
      wait(10s)
    }

    expect tab.texts(css(".line li > div > a")) == ["Zed", "Acme"]
    expect tab.texts(css(".line time")) == ["Asked Mar 1, 2027", "Asked Mar 1, 2027"]
    expect tab.is_visible("Zed is already in the book.") and tab.value("Business") == "zed"
  })
}
