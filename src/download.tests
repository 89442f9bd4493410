import test_tabs
import server/scenarios
import ./main { play }
import ./renewals
import ./sheet_rows
import ./sponsors
import ./typed_details { Details }
import ./testing/accounts { invited }
import ./testing/actions { add_waiting }
import ./testing/books { town }
import ./testing/lookups { business_id }

with scenarios

test "a volunteer downloads the book, without those who have left" with test_tabs {
  play(() => {
    manager = town()
    manager.send(Server.renewals.set_renewed(business_id(manager, "Ace"), true, 2027))
    tab = invited("val").0.open_tab("/sponsors")
    tab.click("Download")
    file = copy tab.downloads()[0]
    expect file.name == "sponsors-2027.csv"
    expect file.text().lines()[1..] == [
      "2,Cove,1980,,,,,,900,",
      "4,Ace,1990,1,,,,,600,yes",
      "6,Bolt,2000,1 4,,,,,400,",
      ",Zed,,,,,,,,",
    ]
  })
}

// Without a byte-order mark, Excel reads the file in the computer's own encoding.
test "the downloaded file says that it's UTF-8, and can be pasted back" with test_tabs {
  play(() => {
    manager = town()
    _ = add_waiting(manager, "Café Rouge")
    tab = manager.open_tab("/sponsors")
    tab.click("Download")
    text = tab.downloads()[0].text()
    expect text.starts_with("\u{feff}Panel,Business,")
    expect sheet_rows.read(text).last()?.details.name == "Café Rouge"
  })
}

test "odd details aren't formulas in the download, and read back as they were" {
  play(() => {
    manager = town()
    details = Details {
      name: "=Éclair, \"Inc\"",
      person: "@Jo",
      phone: "+1 555 0100",
      email: "jo@x.example",
      notes: "a, b\tc\nd",
    }

    _ = manager.send(Server.sponsors.add_newcomer(details))
    text = manager.send(Server.download.sheet())
    expect text.contains("'=Éclair")
    expect sheet_rows.read(text).last()?.details == details
  })
}
