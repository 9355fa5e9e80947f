import test_tabs { css }
import server/scenarios
import ./main { play }
import ./scenes { add_repair, landlord, tenant }

test "the landlord enters a repair, edits it and closes it" with scenarios, test_tabs {
  play(() => {
    tab = landlord().open_tab("/")
    expect tab.is_visible("No repair is waiting for a time.")
    tab.click("New repair")
    tab.type("What needs doing", "Leaking ceiling")
    tab.type("How long it takes", "2½ hours")
    tab.click("Find a time")
    expect tab.has_text(css("form"), "Tick each flat that this repair needs.")
    tab.click("Flat 2")
    tab.click("Flat 1")
    tab.click("Find a time")
    expect tab.texts(css("hgroup .facts > span")) == ["Flat 1", "Flat 2", "2½ hours"]

    tab.click("Edit")
    tab.click("Flat 1")
    tab.type("Who's coming", "Dev the plumber")
    tab.click("Save")
    expect tab.texts(css("hgroup .facts > span")) == ["Flat 2", "2½ hours", "Dev the plumber"]

    tab.click("Close repair")
    tab.click("Repairs")
    expect tab.is_visible("No repair is waiting for a time.")
  })
}

test "a tenant sees just the repairs that need their flat, and can't add one"
    with scenarios, test_tabs {
  play(() => {
    _ = (add_repair("Ceiling", [1, 2]), add_repair("Tap", [3]), add_repair("Wiring", [1, 2, 3]))
    bo = tenant("bo", 2)
    expect bo.open_tab("/").texts(css(".waiting h3")) == ["Ceiling", "Wiring"]
    expect bo.send(Server.repairs.add(Job { title: "Gold taps", flats: [2] })) fails e
      and e.kind is :forbidden
  })
}
