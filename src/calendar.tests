import test_tabs { css, open_blank_tab }
import server/scenarios { wait }
import ./main { play }
import ./scenes {
  history, landlord, leaking_ceiling, offer, offered, reserve_at, sign_in_by_form, tenant,
}

with scenarios, test_tabs

test "a tenant offers a time each week, and takes one of them back" {
  play(() => {
    tab = tenant("ann", 1).open_tab("/calendar")
    expect tab.has_text(css(".empty"), "Nothing yet")
    tab.click("Offer a time")
    tab.type("Day", "2027-03-04")
    tab.type("From", "13:30")
    tab.type("Until", "12:00")
    tab.click("They may use the key")
    tab.type("Repeat", "Weekly, for 2 weeks")
    tab.click("Offer this time")
    expect tab.is_visible("The end has to be after the start.")
    tab.type("Until", "17:00")
    tab.click("Offer this time")
    expect tab.texts(css(".offers b")) == ["Thu 4 Mar, 13:30–17:00"]

    tab.click("Later week")
    expect tab.is_visible("Mon 8 Mar to Sun 14 Mar")
    tab.click("Take back Thu 11 Mar, 13:30–17:00")
    expect offered(landlord(), day: 8).is_empty()
    expect offered(landlord()) == ["Thu 4 Mar, 13:30–17:00 key"]
  })
}

test "the landlord's chart has each offer in its own day and lane, wherever they read it" {
  play(() => {
    offer(tenant("ann", 1), 2, 7, 14)
    offer(tenant("cy", 3), 3, 14, 21, entry: :key)
    tab = open_blank_tab()
    tab.set_time_zone("America/Los_Angeles")
    tab.visit("/calendar")
    sign_in_by_form(tab, "landlord", "a-password")
    expect tab.count(css(".bar")) == 2 and not tab.is_visible("Offer a time")

    (anns, cys) =
      (css(`[data-day="2027-03-02"] .flat-1 .bar`), css(`[data-day="2027-03-03"] .flat-3 .bar`))
    expect tab.attribute(anns, "data-tip") == "07:00–14:00, someone will be home"
    expect tab.attribute(anns, "style") == "left: 0%; right: 50%;"
    expect tab.attribute(cys, "data-tip") == "14:00–21:00, use the key"
    expect tab.attribute(cys, "style") == "left: 50%; right: 0%;"
  })
}

test "dragging along a day, even backwards, fills in the form" {
  play(() => {
    tab = tenant("ann", 1).open_tab("/calendar")
    lane = css(`[data-day="2027-03-03"] .lane`)
    hour = tab.bounding_box(lane).width / 14.0
    tab.point_at(lane, hour * 5.75, 10.0)
    tab.pointer_down()
    tab.point_at(lane, hour * 2.25, 10.0)
    tab.pointer_up()
    tab.click("Offer this time")
    expect offered(landlord()) == ["Wed 3 Mar, 09:00–13:00 home"]
  })
}

test "a tenant is asked before they take back a time that has a visit in it" {
  play(() => {
    (ann, _, ceiling) = leaking_ceiling()
    _ = reserve_at(ceiling, 3, 10)
    tab = ann.open_tab("/calendar")
    expect tab.attribute(css(".bar.booked"), "data-tip") == "Ceiling, 10:00–12:00, confirmed"
    tab.click("Take back Wed 3 Mar, 09:00–13:00")
    expect tab.is_visible("This withdraws your permission for Ceiling (10:00–12:00).")
    tab.click("Keep it")
    expect history(ceiling) == ["Wed 3 Mar, 10:00–12:00 confirmed"]
    tab.click("Take back Wed 3 Mar, 09:00–13:00")
    tab.click("Take it back")
    expect history(ceiling) == ["Wed 3 Mar, 10:00–12:00 called_off"]
  })
}

test "the chart marks the time now and an unconfirmed visit, and turns a week at a time" {
  play(() => {
    (_, _, ceiling) = leaking_ceiling()
    _ = (reserve_at(ceiling, 3, 10), reserve_at(ceiling, 4, 14))
    wait(5h)
    tab = landlord().open_tab("/calendar")
    expect tab.attribute(css(".today .past"), "style") == "width: 50%;"
    expect tab.attribute(css(".flat-2 .booked"), "data-tip")
      == "Ceiling, 14:00–16:00, not confirmed yet"
    expect tab.is_disabled("Earlier week")
    for button in ["Later week", "Later week", "Earlier week"] { tab.click(button) }
    expect tab.is_visible("Mon 8 Mar to Sun 14 Mar")
  })
}
