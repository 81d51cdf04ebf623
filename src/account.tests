import test_tabs { BrowserTab, open_tab }
import server/scenarios { Checkpoint, TestClient, anonymous, as_user, becomes_true, last_as_reply }
import ./main { play }
import ./people
import ./testing/accounts { invited, sign_in_by_form, signed_in }

test "signing in takes the right password, which its owner can change" with scenarios, test_tabs {
  play(() => {
    (_, tab) = (invited("ann"), open_tab("/"))
    sign_in_by_form(tab, "ann", "a-wrong-one")
    expect tab.is_visible("Those details don't match an account.")
    sign_in_by_form(tab, "ann", "a-password")
    tab.visit("/account")
    tab.type("Current password", "a-password")
    tab.type("New password", "another-password")
    tab.click("Change password")
    expect tab.is_visible("Your password has been changed.")
  })
}

test "nobody signs in without accepting an invitation" with scenarios {
  play(() => {
    signed_in("admin").send(Server.people.invite("Ann", "ann@example.com", :editor))
    for email in ["ann@example.com", "stranger@example.com"] {
      expect anonymous().send(Server.account.sign_in(email, "a-password")) fails e
        and e.message == "Those details don't match an account."
    }
  })
}

test "a sign-out clears every tab" with scenarios, test_tabs {
  play(() => {
    tab = open_tab("/account")
    sign_in_by_form(tab, "admin", "a-password")
    expect tab.is_visible("Change password")
    open_tab("/account").click("Sign out")
    expect tab.is_visible("Sign in") and not tab.is_visible("Change password")
  })
}
