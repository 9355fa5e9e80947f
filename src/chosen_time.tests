// The time that the landlord has chosen on a repair's page, while things change around it.
import calls { Seen }
import test_tabs { BrowserTab, css }
import server/scenarios { TestClient, wait }
import ../share/entry { Entry }
import ../share/slot { Slot }
import ./main { play }
import ./offers
import ./suggestions
import ./scenes {
  Leak, add_repair, answered, ask_about, at, cancel, edit_job, history, landlord, march, offer,
  offered_times, reply, reserve_at, reserved_leak, reserving, set_clock, set_details, tenant,
  visits_of, ways_in,
}

with scenarios, test_tabs

// Bo has offered Thursday from 9 to 17, and on the tap's page the landlord has chosen 14:00.
fn tap_chosen() -> (TestClient, Text, BrowserTab) {
  (bo, tap) = (reserved_leak().bo, add_repair("Tap", [2]))
  tab = landlord().open_tab("/repairs/{tap}")
  tab.type("Time in Thu 4 Mar, 09:00–17:00", "14:00–16:00")
  (bo, tap, tab)
}

fn warnings(tab: BrowserTab) -> List<Text> { tab.texts(css(".choices .alert")) }

test "the chosen time stays chosen when its stretch grows and splits" {
  play(() => {
    (bo, tap, tab) = tap_chosen()
    offer(bo, 4, 17, 18, entry: :key)
    _ = reserve_at(add_repair("Window", [2]), 4, 11)
    wait(3s)
    expect tab.value("Time in Thu 4 Mar, 13:00–18:00") == "840" and warnings(tab).is_empty()
    tab.click("Reserve in Thu 4 Mar, 13:00–18:00")
    expect history(tap) == ["Thu 4 Mar, 14:00–16:00 confirmed"]
  })
}

test "a chosen time that stops suiting is named, and nothing is reserved until another is chosen" {
  play(() => {
    (bo, tap, tab) = tap_chosen()
    offer(bo, 4, 17, 18, entry: :key)
    _ = reserve_at(add_repair("Window", [2]), 4, 15)
    wait(3s)
    tab.click("Reserve in Thu 4 Mar, 09:00–15:00")
    expect history(tap).is_empty()
    expect warnings(tab) == ["Thu 4 Mar, 14:00–16:00 no longer suits. Choose another time."]

    tab.type("Time in Thu 4 Mar, 09:00–15:00", "09:00–11:00")
    expect warnings(tab).is_empty()
    tab.click("Reserve in Thu 4 Mar, 09:00–15:00")
    expect history(tap) == ["Thu 4 Mar, 09:00–11:00 confirmed"] and warnings(tab).is_empty()
  })
}

test "the chosen time stays chosen when the notice rules out the day's first" {
  play(() => {
    (bo, tap) = (reserved_leak().bo, add_repair("Tap", [2]))
    offer(bo, 2, 9, 17, entry: :key)
    tab = landlord().open_tab("/repairs/{tap}")
    tab.type("Time in Tue 2 Mar, 09:30–17:00", "14:00–16:00")
    wait(35m)
    tab.click("Reserve in Tue 2 Mar, 10:00–17:00")
    expect history(tap) == ["Tue 2 Mar, 14:00–16:00 confirmed"]
  })
}

test "of two stretches that join, the later choice stays, and each keeps its own until then" {
  play(() => {
    (bo, tap, window) = (reserved_leak().bo, add_repair("Tap", [2]), add_repair("Window", [2]))
    offer(bo, 5, 9, 17)
    visit = reserve_at(window, 4, 12)
    tab = landlord().open_tab("/repairs/{tap}")
    tab.type("Time in Thu 4 Mar, 14:00–17:00", "15:00–17:00")
    expect selections(tab) == ["", "900", "540"]
    tab.type("Time in Thu 4 Mar, 09:00–12:00", "10:00–12:00")
    tab.type("Time in Fri 5 Mar, 09:00–17:00", "11:00–13:00")
    expect selections(tab) == ["600", "900", "660"]
    cancel(visit)
    wait(3s)
    expect selections(tab) == ["600", "660"]

    // The choice that it outlasted doesn't step in, and a later one on another day stays.
    _ = reserve_at(window, 4, 10)
    wait(3s)
    expect selections(tab) == ["", "660"]
    expect warnings(tab) == ["Thu 4 Mar, 10:00–12:00 no longer suits. Choose another time."]
  })
}

// What each stretch's list shows, in minutes since midnight.
fn selections(tab: BrowserTab) -> List<Text> {
  rows = tab.count(css(".stretch"))
  List.filled_by(rows, i => tab.value(css(".stretches li:nth-child({i + 1}) select")))
}

test "a list's first time is chosen by picking it, or by a Reserve that's refused" {
  is_pressed = each(false, true)
  play(() => {
    (tap, window) = (add_repair("Tap", [2]), add_repair("Window", [2]))
    _ = reserved_leak()
    tab = landlord().open_tab("/repairs/{tap}")
    if is_pressed { tab.set_network(:late_request(2s)) }
    tab.click("{if is_pressed { "Reserve" } else { "Time" }} in Thu 4 Mar, 09:00–17:00")
    _ = reserve_at(window, 4, 9)
    tab.set_network(:ok)
    wait(10s)
    tab.click("Reserve in Thu 4 Mar, 11:00–17:00")
    expect tab.is_visible("Choose a time first.") and history(tap).is_empty()
    expect warnings(tab) == ["Thu 4 Mar, 09:00–11:00 no longer suits. Choose another time."]
  })
}

test "the chosen time is kept, and watched, while another week is shown" {
  play(() => {
    (_, _, tab) = tap_chosen()
    tab.click("Later week")
    expect warnings(tab).is_empty()
    tab.click("Earlier week")
    expect selections(tab) == ["840"]
    tab.click("Later week")
    _ = reserve_at(add_repair("Window", [2]), 4, 15)
    wait(3s)
    expect warnings(tab) == ["Thu 4 Mar, 14:00–16:00 no longer suits. Choose another time."]
  })
}

test "a longer job, or a reservation in another tab, isn't taken for the chosen time" {
  is_reserved = each(false, true)
  play(() => {
    (_, tap, tab) = tap_chosen()
    if is_reserved {
      _ = reserve_at(tap, 4, 14)
    } else {
      edit_job(tap, job => { job.minutes = 180 })
    }

    wait(3s)
    why = if is_reserved {
      "is now the visit's time."
    } else {
      "no longer suits. Choose another time."
    }

    expect warnings(tab) == ["Thu 4 Mar, 14:00–16:00 {why}"] and selections(tab) == [""]
  })
}

test "a visit is moved to the chosen time, even if its stretch changes while that's confirmed" {
  play(() => {
    (bo, tap, tab) = tap_chosen()
    tab.click("Reserve in Thu 4 Mar, 09:00–17:00")
    tab.type("Time in Thu 4 Mar, 09:00–17:00", "11:00–13:00")
    tab.click("Reserve in Thu 4 Mar, 09:00–17:00")
    offer(bo, 4, 7, 9, entry: :key)
    wait(3s)
    tab.click("Change the time")
    expect history(tap)[1] == "Thu 4 Mar, 11:00–13:00 unconfirmed" and warnings(tab).is_empty()
  })
}

test "the chosen time outlasts a Reserve that's cancelled, and an asked time that's reserved" {
  play(() => {
    Leak { ann, leak, .. } = reserved_leak()
    ask_about(leak, [at(14)])
    reply(ann, leak, :key)
    tab = landlord().open_tab("/repairs/{leak}")
    tab.type("Time in Thu 4 Mar, 09:00–17:00", "12:00–14:00")
    for button in ["Reserve in Thu 4 Mar, 09:00–17:00", "Reserve Thu 4 Mar, 14:00–16:00"] {
      tab.click(button)
      tab.click("Cancel")
    }

    expect history(leak) == ["Thu 4 Mar, 10:00–12:00 confirmed"]
    expect answered(ann, leak) == "key" and selections(tab) == ["720"]

    tab.click("Reserve Thu 4 Mar, 14:00–16:00")
    tab.click("Change the time")
    expect tab.is_visible("Reserved. The tenants will be told.")
    expect history(leak)[1] == "Thu 4 Mar, 14:00–16:00 confirmed"
    expect ways_in(leak) == ["use the key, for this visit only"]
    expect selections(tab) == ["720"] and warnings(tab).is_empty()
  })
}

test "either Reserve is stopped once if the repair is edited while the landlord is being asked" {
  button = each("Reserve in Thu 4 Mar, 09:00–17:00", "Reserve Thu 4 Mar, 14:00–16:00")
  play(() => {
    leak = reserved_leak().leak
    ask_about(leak, [at(14)])
    tab = landlord().open_tab("/repairs/{leak}")
    tab.click(button)
    set_details(leak, "Lee")
    wait(3s)
    tab.click("Change the time")
    expect history(leak).size == 1

    tab.click(button)
    tab.click("Change the time")
    expect history(leak).size == 2 and tab.is_visible("Reserved. The tenants will be told.")
  })
}

type Hour = Int where 9 <= it <= 15

// What others may do meanwhile, on the chosen day unless it says otherwise.
type Change =
  | offer(first: Hour, last: Hour, Entry)
  | offer_day_before
  | offer_this_week
  | take_back_first
  | reserve_window(Hour)
  | cancel_window
  | notice_reaches(Hour)

type Changes = List<Change> where it.size <= 4

// The page opens on the week of the first time that suits, so a far day's week may change too.
test "whatever changes, Reserve books the chosen time while it suits, and otherwise nothing" (
  hour: Hour,
  changes: Changes,
  is_far: Bool,
  has_visit: Bool,
) {
  set_time_limit(5m)
  play(() => {
    (bo, tap, window) = (tenant("bo", 2), add_repair("Tap", [2]), add_repair("Window", [2]))
    day = if is_far { 15 } else { 4 }
    if has_visit {
      offer(bo, 25, 9, 11)
      _ = reserve_at(tap, 25, 9)
    }

    offer(bo, day, 9, 17, entry: :key)
    (chosen, earlier) =
      (Slot { day: march(day), from: hour * 60, to: hour * 60 + 120 }, history(tap))
    tab = landlord().open_tab("/repairs/{tap}")
    tab.type(css(".stretch select"), chosen.hours_text())
    for change in changes {
      make(change, bo, window, day)
      wait(1m)
      lost: List<Text> = ["{chosen.text()} no longer suits. Choose another time."]
      expect warnings(tab) == if stretch_with(tap, chosen) is none { lost } else { [] }
    }

    if stretch_with(tap, chosen) is some(stretch) {
      expect tab.value("Time in {stretch.text()}") == "{chosen.from}"
      tab.click("Reserve in {stretch.text()}")
      if has_visit { tab.click("Change the time") }
      expect visits_of(tap).last()?.slot == chosen
    } else {
      for row in 1..=tab.count(css(".stretch")) {
        tab.click(css(".stretches li:nth-child({row}) button"))
        expect tab.count(css("dialog[open]")) == 0
      }

      expect history(tap) == earlier
    }
  })
}

// One that's refused changes nothing.
fn make(change: Change, bo: TestClient, window: Str, day: Int) {
  _ = {
    match change {
      :offer(first, last, entry) =>
        offer(bo, day, min(first, last) - 1, max(first, last) + 3, entry: entry)
      :offer_day_before => offer(bo, day - 1, 9, 17)
      :offer_this_week => offer(bo, 5, 9, 17)
      :take_back_first => if offered_times(bo, day: day).first() is some(first) {
        bo.send(Server.offers.take_back(Seen.of(first)))
      }
      :reserve_window(hour) => landlord().send(reserving(window, day, hour))
      :cancel_window => if visits_of(window).last() is some(visit) { cancel(visit.id) }
      :notice_reaches(hour) => set_clock(day - 1, hour)
    }
  } catch e {
    expect e.kind is :invalid
  }
}

// The stretch that has this time, if the server says that it suits.
fn stretch_with(repair_id: Str, chosen: Slot) -> Slot? {
  found = landlord().send(Server.suggestions.for_repair(repair_id, chosen.day))
  found.stretches.first_where(it => it.slot.day == chosen.day and it.starts.has(chosen.from))?.slot
}
