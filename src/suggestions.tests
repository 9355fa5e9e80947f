import calls { Seen }
import test_tabs { css }
import server/scenarios { becomes_true }
import ./main { play }
import ./offers
import ./scenes {
  add_repair, agree_notice, history, landlord, leaking_ceiling, offer, offered_times, reserve_at,
  tenant,
}

with scenarios, test_tabs

test "the landlord is shown the times that fit, reserves one, and then changes it" {
  play(() => {
    (_, _, ceiling) = leaking_ceiling()
    tab = landlord().open_tab("/repairs/{ceiling}")
    expect tab.texts(css(".stretch b")) == ["Wed 3 Mar", "Thu 4 Mar"]
    expect tab.texts(css(".stretches li:first-child option"))
      == ["10:00–12:00", "10:30–12:30", "11:00–13:00"]
    expect tab.attribute(css(`[data-day="2027-03-04"] .fit`), "data-tip")
      == "14:00–17:00 suits every flat"
    expect tab.count(css(".lane.flat-3")) == 0

    tab.type("Time in Wed 3 Mar, 10:00–13:00", "11:00–13:00")
    tab.set_network(each(:ok, :lost_reply(1)))
    tab.click("Reserve in Wed 3 Mar, 10:00–13:00")
    expect becomes_true(45s, () => tab.texts(css(".visit h3")) == ["Wed 3 Mar, 11:00–13:00"])
    expect tab.texts(css(`[data-day="2027-03-03"] .booked`)) == ["Ceiling", "Ceiling"]
    expect tab.texts(css(".stretches li:first-child option")) == ["10:00–12:00", "10:30–12:30"]

    tab.click("Reserve in Thu 4 Mar, 14:00–17:00")
    tab.click("Change the time")
    expect tab.texts(css(".visit .badge")) == ["Not confirmed yet"]
    expect tab.texts(css(".earlier b")) == ["Wed 3 Mar, 11:00–13:00"]
    expect history(ceiling).size == 2
  })
}

test "times inside a flat's notice or another visit aren't suggested" {
  play(() => {
    (ann, _, ceiling) = leaking_ceiling()
    _ = reserve_at(add_repair("Tap", [2], minutes: 30), 4, 14)
    agree_notice(ann, 1, 72)
    tab = landlord().open_tab("/repairs/{ceiling}")
    expect tab.texts(css(".stretch b")) == ["Thu 4 Mar"]
    expect tab.texts(css(".stretch option")) == ["14:30–16:30", "15:00–17:00"]
  })
}

test "with no time that fits, the landlord is told whom to ask" {
  play(() => {
    (_, _, _) = leaking_ceiling()
    tab = landlord().open_tab("/repairs/{add_repair("Wiring", [1, 2, 3])}")
    expect tab.texts(css(".hints small")) == [
      "Has offered enough time.",
      "Has offered enough time.",
      "Has no stretch of 2 hours to spare. Ask them about Wed 3 Mar, 10:00–12:00, which would work.",
    ]
  })
}

test "the chart opens on the first time that fits, and links to the next" {
  play(() => {
    ann = tenant("ann", 1)
    for day in [8, 15] { offer(ann, day, 9, 11) }
    tab = landlord().open_tab("/repairs/{add_repair("Tap", [1])}")
    expect tab.is_visible("Mon 8 Mar to Sun 14 Mar")
      and tab.texts(css(".stretch b")) == ["Mon 8 Mar"]
    tab.click("More from Mon 15 Mar")
    expect tab.texts(css(".stretch b")) == ["Mon 15 Mar"]
  })
}

test "a time that's taken back while the landlord reserves it is refused, and they're told why" {
  play(() => {
    (ann, _, ceiling) = leaking_ceiling()
    tab = landlord().open_tab("/repairs/{ceiling}")
    tab.set_network(:late_request(2s))
    tab.click("Reserve in Wed 3 Mar, 10:00–13:00")
    ann.send(Server.offers.take_back(Seen.of(offered_times(ann)[0])))
    expect becomes_true(
      10s,
      () => tab.has_text(css("body"), "That time isn't on offer from Flat 1."),
    )
    expect history(ceiling).is_empty()
  })
}

test "a gap splits a day's times, and the week's last day has its own" {
  play(() => {
    ann = tenant("ann", 1)
    offer(ann, 7, 9, 11)
    offer(ann, 7, 12, 15)
    tab = landlord().open_tab("/repairs/{add_repair("Tap", [1])}")
    expect tab.texts(css(`[data-day="2027-03-07"] .fit`)) == ["09:00–11:00", "12:00–15:00"]
    expect tab.texts(css(".stretch option"))
      == ["09:00–11:00", "12:00–14:00", "12:30–14:30", "13:00–15:00"]
  })
}
