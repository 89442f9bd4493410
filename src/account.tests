import test_tabs { open_tab }
import server/scenarios
import ./main { play }
import ./testing/accounts { invited, sign_in_by_form }
import ./testing/books { small_rink }

test "signing in takes the right password, which its owner can change" with scenarios, test_tabs {
  play(() => {
    (_, tab) = (invited("ann"), open_tab("/"))
    sign_in_by_form(tab, "ann", "a-wrong-one")
    expect tab.is_visible("Those details don't match an account.")
    sign_in_by_form(tab, "ann", "a-password")
    tab.visit("/account")
    tab.type("Current password", "a-password")
    tab.type("New password", "another-password")
    tab.click("Change password")
    expect tab.is_visible("Your password has been changed.")
  })
}

test "the manager gives their own name, and the history then credits them by it"
    with scenarios, test_tabs {
  play(() => {
    tab = small_rink().open_tab("/account")
    tab.type("Your name", "Marge Gunderson")
    tab.click("Save your name")
    tab.click("History")
    expect tab.texts(test_tabs.css(".history small"))[0].ends_with("· Marge Gunderson")
  })
}
