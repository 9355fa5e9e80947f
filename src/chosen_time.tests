// The time that the landlord has chosen on a repair's page, while things change around it.
import test_tabs { BrowserTab, css }
import server/scenarios { TestClient, wait }
import ./account { landlord }
import ./added_flats { reserved_leak }
import ./booking { history, reserve_at }
import ./main { play }
import ./offers { offer }
import ./repairs { add_repair }

with scenarios, test_tabs

// Bo has offered Thursday from 9 to 17, and on the tap's page the landlord has chosen 14:00.
fn tap_chosen() -> (TestClient, Text, BrowserTab) {
  (bo, tap) = (reserved_leak().bo, add_repair("Tap", [2]))
  tab = landlord().open_tab("/repairs/{tap}")
  tab.type("Time in Thu 4 Mar, 09:00–17:00", "14:00–16:00")
  (bo, tap, tab)
}

fn warnings(tab: BrowserTab) -> List<Text> { tab.texts(css(".choices .alert")) }

test "the chosen time stays chosen when its stretch grows and splits" {
  play(() => {
    (bo, tap, tab) = tap_chosen()
    offer(bo, 4, 17, 18, entry: :key)
    _ = reserve_at(add_repair("Window", [2]), 4, 11)
    wait(3s)
    expect tab.value("Time in Thu 4 Mar, 13:00–18:00") == "840" and warnings(tab).is_empty()
    tab.click("Reserve in Thu 4 Mar, 13:00–18:00")
    expect history(tap) == ["Thu 4 Mar, 14:00–16:00 confirmed"]
  })
}

test "a chosen time that stops suiting is named, and nothing is reserved until another is chosen" {
  play(() => {
    (bo, tap, tab) = tap_chosen()
    offer(bo, 4, 17, 18, entry: :key)
    _ = reserve_at(add_repair("Window", [2]), 4, 15)
    wait(3s)
    tab.click("Reserve in Thu 4 Mar, 09:00–15:00")
    expect history(tap).is_empty()
    expect warnings(tab) == ["Thu 4 Mar, 14:00–16:00 no longer suits. Choose another time."]

    tab.type("Time in Thu 4 Mar, 09:00–15:00", "09:00–11:00")
    expect warnings(tab).is_empty()
    tab.click("Reserve in Thu 4 Mar, 09:00–15:00")
    expect history(tap) == ["Thu 4 Mar, 09:00–11:00 confirmed"] and warnings(tab).is_empty()
  })
}

test "the chosen time stays chosen when the notice rules out the day's first" {
  play(() => {
    (bo, tap) = (reserved_leak().bo, add_repair("Tap", [2]))
    offer(bo, 2, 9, 17, entry: :key)
    tab = landlord().open_tab("/repairs/{tap}")
    tab.type("Time in Tue 2 Mar, 09:30–17:00", "14:00–16:00")
    wait(35m)
    tab.click("Reserve in Tue 2 Mar, 10:00–17:00")
    expect history(tap) == ["Tue 2 Mar, 14:00–16:00 confirmed"]
  })
}
