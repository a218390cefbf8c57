import test_tabs { open_tab }
import server/scenarios { anonymous, checkpoint }
import ./account
import ./helpers { invited, mailed_code, sign_in_by_form, signed_in }
import ./main { play }
import ./people

test "a mailed link replaces a forgotten password, and works once" with scenarios, test_tabs {
  play(() => {
    (old_session, tab, since) = (invited("ann").0, open_tab("/sign-in"), checkpoint())
    tab.click("Forgot your password?")
    tab.type("Email", "ann@example.com")
    tab.click("Send a link")
    code = mailed_code("ann", since)

    tab.visit("/reset#{code}")
    tab.type("Password", "another-password")
    tab.click("Set password")
    tab.click("Sign in with it")
    sign_in_by_form(tab, "ann", "another-password")
    expect tab.is_visible("ann") and not tab.is_visible("Staff sign-in")
    expect old_session.send(Server.people.list()) fails e and e.kind is :signed_out
    expect anonymous().send(Server.reset.set_password(code, "a-third-password")) fails _
  })
}

test "an invitation still works after a switch of language" with scenarios, test_tabs {
  play(() => {
    since = checkpoint()
    signed_in("coordinator").send(Server.people.invite("ann", "ann@example.com", :editor))
    tab = open_tab("/reset#{mailed_code("ann", since)}")
    tab.click("العربية")
    tab.type("كلمة المرور", "a-password")
    tab.click("تعيين كلمة المرور")
    expect signed_in("ann").send(Server.account.me())?.name == "ann"
  })
}
