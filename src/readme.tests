import test_tabs { css, open_tab }
import server/scenarios
import ./main { play }
import ./testing/accounts { sign_in_by_form }
import ./testing/books { sample }
import ./testing/plan_page { steps_shown }

test "README.md's example goes as it says" with scenarios, test_tabs {
  play(() => {
    tab = open_tab("/")
    sign_in_by_form(tab, "manager", "a-password")
    for label in ["Lay out the boards", "Paste from a spreadsheet"] { tab.click(label) }
    tab.type("Your rows", sample.utf8_lossy())
    tab.click("Enter them all")
    expect tab.is_visible("Entered 31 businesses.")

    for label in ["Sponsors", "Miller's Feed & Seed", "Record a departure", "They're leaving"] {
      tab.click(label)
    }

    tab.click("Boards")
    card = css(".vacancy :is(.panel-plate, h3, .contact li)")
    expect tab.texts(card)[..4] == ["6", "Eastside Grocery", "Maria Santos", "555-0137"]
    tab.click("Plan")
    expect steps_shown(tab)
      == ["Eastside Grocery 27 6", "Maple Leaf Bakery 15 27", "Ironwood Brewing New 15"]

    tab.click("Boards")
    tab.click("Offer panel 6 to Eastside Grocery")
    for label in ["They said yes", "Record the move", "Move them"] { tab.click(label) }
    expect tab.texts(card)[..2] == ["27", "Maple Leaf Bakery"]
  })
}
