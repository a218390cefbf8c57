import test_tabs { open_tab }
import server/scenarios
import ./helpers { invited, sign_in_by_form }
import ./main { play }

test "signing in takes the right password, which its owner can change" with scenarios, test_tabs {
  play(() => {
    (_, tab) = (invited("ann"), open_tab("/sign-in"))
    sign_in_by_form(tab, "ann", "a-wrong-one")
    expect tab.is_visible("Those details don't match an account.")
    sign_in_by_form(tab, "ann", "a-password")
    tab.click("ann")
    tab.type("Current password", "a-password")
    tab.type("New password", "another-password")
    tab.click("Change password")
    expect tab.is_visible("Your password has been changed.")
  })
}

test "signing in leads to each person's own work, and signing out to the visitor's screen"
    with scenarios, test_tabs {
  play(() => {
    (name, home) = each(("ann", "/offices"), ("coordinator", "/ramadan"))
    (_, tab) = (invited("ann"), open_tab("/sign-in"))
    sign_in_by_form(tab, name, "a-password")
    expect tab.address() == home
    tab.visit("/account")
    tab.click("Sign out")
    expect tab.address() == "/" and tab.is_visible("Staff sign-in")
  })
}
