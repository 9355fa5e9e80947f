// The landlord's side of a request, on the repair's screen.
import test_tabs { css }
import server/scenarios { becomes_true }
import ./main { play }
import ./scenes { ask_about, asked, at, cast, history, landlord, offer, reply, reserve_at }

with scenarios, test_tabs

test "the landlord asks about a hint and a time of their own, sees the answers, and reserves" {
  play(() => {
    house = cast()
    offer(house.ann, 4, 9, 17)
    tab = landlord().open_tab("/repairs/{house.ceiling}")
    tab.click("Ask the flats")
    expect tab.has_text(css(".ask"), "Choose a day for at least one time.")
    for _ in 0..2 { tab.click("Fill in Thu 4 Mar, 09:00–11:00 for Flat 2") }
    expect [tab.value("First day"), tab.value("Second day")] == ["2027-03-04", ""]
    expect tab.is_focused("First day")

    tab.type("Third day", "2027-03-04")
    tab.type("Third time", "10:30–12:30")
    tab.click("Ask the flats")
    expect tab.has_text(css(".ask"), "The times can't overlap.")
    tab.type("Third day", "2027-03-05")
    tab.click("Ask the flats")
    expect tab.texts(css(".asked-time h3")) == ["Thu 4 Mar, 09:00–11:00", "Fri 5 Mar, 10:30–12:30"]
    expect tab.texts(css(".answer"))
      == ["offered, no answer", "no answer yet", "no answer yet", "no answer yet"]
    expect tab.value("First day") == ""

    reply(house.bo, house.ceiling, :key)
    reply(house.ann, house.ceiling, :no, index: 1)
    expect becomes_true(
      15s,
      () => tab.texts(css(".asked-time .status")) == ["Ready", "A flat has said no"],
    )
    expect tab.texts(css(".answer"))
      == ["offered, no answer", "yes, use the key", "no", "no answer yet"]
    expect tab.texts(css(".stretch option")) == ["09:00–11:00"]

    tab.click("Reserve Thu 4 Mar, 09:00–11:00")
    expect tab.texts(css(".visit .badge")) == ["Confirmed"] and tab.count(css(".progress")) == 0
  })
}

test "the landlord is told what rules a time out, and can drop the request" {
  play(() => {
    house = cast()
    offer(house.ann, 4, 9, 17)
    ask_about(house.ceiling, [at(10), at(14)])
    _ = reserve_at(house.tap, 4, 11)
    tab = landlord().open_tab("/repairs/{house.ceiling}")
    expect tab.texts(css(".asked-time .status"))
      == ["Flat 1 has another visit then.", "Waiting for an answer"]
    tab.click("Drop request")
    tab.click("Drop it")
    expect tab.count(css(".progress")) == 0 and asked(house.ann).is_empty()
  })
}

test "moving a visit to an asked time is confirmed first, and needs no second yes" {
  play(() => {
    house = cast()
    offer(house.ann, 4, 9, 12)
    _ = reserve_at(house.tap, 4, 10)
    ask_about(house.tap, [at(14)])
    reply(house.ann, house.tap, :home)
    tab = landlord().open_tab("/repairs/{house.tap}")
    tab.click("Reserve Thu 4 Mar, 14:00–16:00")
    expect history(house.tap).size == 1
    tab.click("Change the time")
    expect history(house.tap)
      == ["Thu 4 Mar, 10:00–12:00 called_off", "Thu 4 Mar, 14:00–16:00 confirmed"]
  })
}
