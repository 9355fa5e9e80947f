import test_tabs { css }
import server/scenarios
import ./main { play }
import ./scenes {
  Leak, add_repair, history, landlord, letters_to, offer, once_mail_has_gone, reserve_at,
  reserved_leak, set_clock, set_flats, tenant,
}

test "the landlord enters a repair, edits it and closes it" with scenarios, test_tabs {
  play(() => {
    tab = landlord().open_tab("/")
    expect tab.is_visible("No repair is waiting for a time.")
    tab.click("New repair")
    tab.type("What needs doing", "Leaking ceiling")
    tab.type("How long it takes", "2½ hours")
    tab.click("Find a time")
    expect tab.has_text(css("form"), "Tick each flat that this repair needs.")
    tab.click("Flat 2")
    tab.click("Flat 1")
    tab.click("Find a time")
    expect tab.texts(css("hgroup .facts > span")) == ["Flat 1", "Flat 2", "2½ hours"]

    tab.click("Edit")
    tab.click("Flat 1")
    tab.type("Who's coming", "Dev the plumber")
    tab.click("Save")
    expect tab.texts(css("hgroup .facts > span")) == ["Flat 2", "2½ hours", "Dev the plumber"]

    tab.click("Close repair")
    tab.click("Repairs")
    expect tab.is_visible("No repair is waiting for a time.")
  })
}

test "a visit under way takes no more flats, and its repair is then closed and reopened"
    with scenarios, test_tabs {
  play(() => {
    Leak { ann, leak, .. } = reserved_leak()
    set_clock(4, 11)
    expect set_flats(leak, [1, 2]) fails e
      and e.message
        == "Flat 2 can't be added to the visit on Thu 4 Mar, 10:00–12:00. That's too soon. The notice for Flat 2 is 24 hours."

    set_clock(4, 13)
    tab = landlord().open_tab("/")
    expect tab.texts(css(".waiting h2 + .repair h3")) == ["Leak"]
    expect tab.is_visible("Visited, and still open")
      and tab.is_visible("No repair is waiting for a time.")
    tab.click("Leak")
    tab.click("Close repair")
    expect tab.is_visible("This repair is closed.")

    since = once_mail_has_gone()
    tab.click("Reopen")
    expect letters_to("ann", since) is [letter] and letter.subject == "Times wanted: Leak"
    offer(ann, 8, 9, 17)
    _ = reserve_at(leak, 8, 10)
    expect history(leak) == ["Thu 4 Mar, 10:00–12:00 over", "Mon 8 Mar, 10:00–12:00 unconfirmed"]
  })
}

test "a tenant sees just the repairs that need their flat, and can't add one"
    with scenarios, test_tabs {
  play(() => {
    _ = (add_repair("Ceiling", [1, 2]), add_repair("Tap", [3]), add_repair("Wiring", [1, 2, 3]))
    bo = tenant("bo", 2)
    expect bo.open_tab("/").texts(css(".waiting h3")) == ["Ceiling", "Wiring"]
    expect bo.send(Server.repairs.add(Job { title: "Gold taps", flats: [2] })) fails e
      and e.kind is :forbidden
  })
}
