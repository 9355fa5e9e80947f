import test_tabs { css }
import server/scenarios { wait }
import ./main { play }
import ./scenes { landlord, offer, offered, tenant }

fn set_time_zone(time_zone: Str) {
  saved = landlord().send(Server.house_settings.details())
  _ = landlord().send(Server.house_settings.update(Edit.of(saved, House { ..saved, time_zone })))
}

test "times are on the house's clock, which can't change under an offer" with scenarios {
  play(() => {
    ann = tenant("ann", 1)
    expect set_time_zone("Mars/Olympus") fails e
      and e.message == "Choose a time zone from the list."

    // It's just after 18:00 in Tokyo.
    set_time_zone("Asia/Tokyo")
    expect offer(ann, 1, 16, 18) fails e and e.message == "That time has already passed."
    offer(ann, 1, 19, 20)
    expect offered(ann) == ["Mon 1 Mar, 19:00–20:00 home"]
    expect set_time_zone("Europe/Paris") fails e and e.message.contains("have times on offer")
    wait(2h)
    set_time_zone("Europe/Paris")
  })
}

test "the landlord names the flats, and a tenant sees their own" with scenarios, test_tabs {
  play(() => {
    tab = landlord().open_tab("/flats")
    tab.type("Name of flat 2", "First floor")
    tab.click("Save details")
    expect tab.texts(css(".flat-card h2")) == ["Flat 1", "First floor", "Flat 3"]
    expect tenant("bo", 2).open_tab("/flats").texts(css(".flat-card h2")) == ["First floor"]
  })
}

test "the landlord finds their time zone by typing a city" with scenarios, test_tabs {
  play(() => {
    tab = landlord().open_tab("/flats")
    tab.type("Time zone", "dublin")
    tab.click(css("[role=option]", text: "Europe/Dublin"))
    tab.click("Save details")
    expect landlord().send(Server.house_settings.details()).time_zone == "Europe/Dublin"
  })
}
