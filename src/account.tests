import test_tabs { open_tab }
import server/scenarios
import ./main { play }
import ./scenes { landlord, sign_in_by_form, tenant }

test "signing in takes the right password, which its owner can change" with scenarios, test_tabs {
  play(() => {
    (_, tab) = (tenant("ann", 1), open_tab("/"))
    sign_in_by_form(tab, "ann", "a-wrong-one")
    expect tab.is_visible("Those details don't match an account.")
    sign_in_by_form(tab, "ann", "a-password")
    tab.click("Account")
    tab.type("Current password", "a-password")
    tab.type("New password", "another-password")
    tab.click("Change password")
    expect tab.is_visible("Your password has been changed.")
  })
}

test "the landlord changes the name that tenants see" with scenarios, test_tabs {
  play(() => {
    tab = landlord().open_tab("/account")
    tab.type("Your name", "Marian Okafor")
    tab.click("Change name")
    expect landlord().send(Server.account.me()).name == "Marian Okafor"
  })
}
