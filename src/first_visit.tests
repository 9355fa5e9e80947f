// The example in README.md, step by step. Change the two together.
import test_tabs { BrowserTab, css, open_tab }
import server/scenarios { checkpoint }
import ./main { play }
import ./scenes { letters_to, mailed_code, once_mail_has_gone, sign_in_by_form }

with scenarios, test_tabs

test "three people get from a new server to a confirmed visit, in one browser" {
  play(() => {
    (tab, invited) = (open_tab("/"), checkpoint())
    sign_in_by_form(tab, "landlord", "a-password")
    tab.click("Flats")
    for (flat, name) in [(1, "Ann"), (2, "Bo")] {
      tab.click("Invite a tenant to flat {flat}")
      tab.type("Their name", name)
      tab.type("Their email", "{name.lower_ascii()}@example.com")
      tab.click("Send invitation")
    }

    join(tab, "ann", mailed_code("ann", invited))
    offer_next_monday(tab, "09:00", "13:00", "Someone will be home")
    join(tab, "bo", mailed_code("bo", invited))
    offer_next_monday(tab, "10:00", "17:00", "They may use the key")

    tab.click("Sign out")
    sign_in_by_form(tab, "landlord", "a-password")
    tab.click("New repair")
    tab.type("What needs doing", "Leaking ceiling")
    for flat in ["Flat 1", "Flat 2"] { tab.click(flat) }
    tab.type("How long it takes", "2 hours")
    tab.click("Find a time")
    since = once_mail_has_gone()
    tab.click("Reserve in Mon 8 Mar, 10:00–13:00")

    expect tab.texts(css(".visit .badge")) == ["Confirmed"]
    expect tab.texts(css(".ways-in li > span"))
      == ["Flat 1", "someone will be home", "Flat 2", "use the key"]
    for name in ["ann", "bo"] {
      expect letters_to(name, since) is [letter]
        and letter.subject == "Confirmed: Leaking ceiling, Mon 8 Mar, 10:00–12:00"
    }
  })
}

fn join(tab: BrowserTab, name: Str, code: Str) {
  tab.visit("/reset#{code}")
  tab.type("Password", "their-own-password")
  tab.click("Set password")
  tab.click("Sign in with it")
  sign_in_by_form(tab, name, "their-own-password")
}

fn offer_next_monday(tab: BrowserTab, from: Str, to: Str, way_in: Str) {
  tab.click("My times")
  tab.click("Offer a time")
  tab.type("Day", "2027-03-08")
  tab.type("From", from)
  tab.type("Until", to)
  tab.click(way_in)
  tab.click("Offer this time")
}
