import test_tabs { css }
import server/scenarios { becomes_true, move_clock }
import ./main { play }
import ./scenes { answered, ask_about, at, cast, landlord, set_details }

with scenarios, test_tabs

test "a tenant answers on their first screen, and can change that until it's too late" {
  play(() => {
    house = cast()
    set_details(house.ceiling, "Sam", note: "Water off")
    ask_about(house.ceiling, [at(10), at(14, day: 5)])
    tab = house.bo.open_tab("/")
    expect tab.texts(css(".request h3")) == ["Ceiling"]
    expect tab.texts(css(".request .facts > span")) == ["Flat 1", "Flat 2", "2 hours", "Sam"]
    expect tab.texts(css(".asked b")) == ["Thu 4 Mar, 10:00–12:00", "Fri 5 Mar, 14:00–16:00"]
    expect tab.count(css(`.asked [aria-pressed="true"]`)) == 0

    tab.click("I'll be home: Ceiling, Thu 4 Mar, 10:00–12:00")
    tab.click("No: Ceiling, Fri 5 Mar, 14:00–16:00")
    tab.set_network(each(:ok, :lost_reply(1)))
    tab.click("Use the key: Ceiling, Thu 4 Mar, 10:00–12:00")
    expect becomes_true(
      45s,
      () => tab.texts(css(`.asked [aria-pressed="true"]`)) == ["Use the key", "No"],
    )
    expect answered(house.bo, house.ceiling) == "key no"
    expect house.ann.open_tab("/").count(css(`.asked [aria-pressed="true"]`)) == 0
    for other in [house.cy, landlord()] { expect other.open_tab("/").count(css(".request")) == 0 }

    move_clock(50h)
    tab.reload()
    expect tab.is_disabled("No: Ceiling, Thu 4 Mar, 10:00–12:00")
    expect tab.texts(css(".asked small")) == ["It's too late to answer, given your notice."]
    expect not tab.is_disabled("No: Ceiling, Fri 5 Mar, 14:00–16:00")
  })
}

test "an answer that crosses with a new request is refused, and the tenant is told why" {
  play(() => {
    house = cast()
    ask_about(house.tap, [at(10)])
    tab = house.ann.open_tab("/")
    tab.set_network(:late_request(2s))
    tab.click("Use the key: Tap, Thu 4 Mar, 10:00–12:00")
    ask_about(house.tap, [at(14)])
    expect becomes_true(10s, () => tab.has_text(css("body"), "That request has ended."))
    expect answered(house.ann, house.tap) == "-"
  })
}
