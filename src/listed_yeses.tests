// "My times" lists a flat's yeses to asked times.
import calls { Seen }
import test_tabs { BrowserTab, css }
import server/scenarios { TestClient, wait }
import ../share/answer { Answer }
import ./main { play }
import ./offers
import ./repairs
import ./replies
import ./requests
import ./suggestions
import ./scenes {
  Leak, add_repair, ask_about, at, drop_request, landlord, march, offer, offered_times, reply,
  reserve_at, reserved_leak, set_clock, tenant, ways_in,
}

with scenarios, test_tabs

// Bo has allowed the key for the tap on Friday at 14:00, and has taken back his only offer.
fn only_a_yes() -> (Leak, Text) {
  (house, tap) = (reserved_leak(), add_repair("Tap", [2]))
  ask_about(tap, [at(14, day: 5)])
  reply(house.bo, tap, :key)
  house.bo.send(Server.offers.take_back(Seen.of(offered_times(house.bo)[0])))
  (house, tap)
}

fn says_none_can_be_reserved(tab: BrowserTab) -> Bool {
  tab.has_text(css("main"), "no visit can be reserved")
}

test "a yes is listed for its own flat, with a link to where it's changed" {
  play(() => {
    (house, _) = only_a_yes()
    tab = house.bo.open_tab("/calendar")
    expect not says_none_can_be_reserved(tab)
    expect tab.texts(css(".yeses b")) == ["Fri 5 Mar, 14:00–16:00"]
    expect tab.texts(css(".yeses small")) == ["use the key, for Tap alone. It's not reserved yet"]
    expect not house.ann.open_tab("/calendar").has_text(css("main"), "Tap")

    tab.click("Change your answer for Tap, Fri 5 Mar, 14:00–16:00")
    tab.click("No: Tap, Fri 5 Mar, 14:00–16:00")
    tab.click("My times")
    expect tab.count(css(".yeses li")) == 0 and says_none_can_be_reserved(tab)
  })
}

test "it goes when its request is dropped, and its hours are listed once if it's reserved" {
  is_reserved = each(false, true)
  play(() => {
    (house, tap) = only_a_yes()
    tab = house.bo.open_tab("/calendar")
    if is_reserved { _ = reserve_at(tap, 5, 14) } else { drop_request(house.bo, tap) }
    wait(3s)
    expect tab.texts(css("section li b"))
      == if is_reserved { ["Fri 5 Mar, 14:00–16:00"] } else { [] }
    expect tab.count(css(".yeses li")) == 0 and says_none_can_be_reserved(tab) != is_reserved
  })
}

test "a day's yeses are listed by time, and one that's reserved outranks a later offer" {
  play(() => {
    (bo, tap, window) = (reserved_leak().bo, add_repair("Tap", [2]), add_repair("Window", [2]))
    ask_about(tap, [at(14, day: 5)])
    ask_about(window, [at(9, day: 5)])
    reply(bo, tap, :key)
    reply(bo, window, :home)
    tab = bo.open_tab("/calendar")
    yeses: List<Text> = [
      "Fri 5 Mar, 09:00–11:00 someone will be home, for Window alone. It's not reserved yet",
      "Fri 5 Mar, 14:00–16:00 use the key, for Tap alone. It's not reserved yet",
    ]
    expect tab.texts(css(".yeses li > div")) == yeses

    offer(bo, 5, 9, 17)
    _ = reserve_at(tap, 5, 14)
    wait(3s)
    expect ways_in(tap) == ["use the key, for this visit only"]
    expect tab.texts(css(".yeses li > div")) == yeses[..1]
  })
}

// Two of these are on either side of the first week's end.
table Day | number: Int {
  tuesday | 2
  sunday  | 7
  monday  | 8
}

// Each repair is asked about 14:00 on Tuesday, Sunday and Monday. `reach` sets the clock to the
// start of that day's time, or to its end.
type Act =
  | answer(is_window: Bool, Day, Answer)
  | drop(is_window: Bool)
  | reserve(is_window: Bool, Day)
  | offer(Day)
  | reach(Day, is_end: Bool)

type Acts = List<Act> where it.size <= 6

test "whatever has happened, the page agrees with what the landlord is shown of the flat" (
  first: Day,
  acts: Acts,
) {
  set_time_limit(5m)
  play(() => {
    (bo, repairs) = (tenant("bo", 2), [add_repair("Tap", [2]), add_repair("Window", [2])])
    for id in repairs {
      ask_about(id, [at(14, day: 2), at(14, day: 7), at(14, day: 8)])
    }

    reply(bo, repairs[1], :home, index: Int(first))
    for act in acts {
      _ = perform(act, bo, repairs) catch e { expect e.kind is :invalid | :not_found }
    }

    for from in [1, 8] { expect_to_agree(bo, repairs, from) }
  })
}

fn perform(act: Act, bo: TestClient, repairs: [Text]) {
  match act {
    :answer(is_window, day, answer) => {
      (id, request_id) = request_of(repairs, is_window)
      bo.send(Server.replies.give(id, request_id, Int(day), answer))
    }
    :drop(is_window) => {
      (id, request_id) = request_of(repairs, is_window)
      landlord().send(Server.requests.drop(id, request_id))
    }
    :reserve(is_window, day) => {
      _ = reserve_at(request_of(repairs, is_window).0, day.number, 14)
    }
    :offer(day) => offer(bo, day.number, 9, 17)
    :reach(day, is_end) => set_clock(day.number, if is_end { 16 } else { 14 })
  }
}

fn request_of(repairs: [Text], is_window: Bool) -> (Text, Text) {
  id = repairs[if is_window { 1 } else { 0 }]
  (id, landlord().send(Server.repairs.one(id)).request?.request_id else "none")
}

fn expect_to_agree(bo: TestClient, repairs: [Text], from: Int) {
  tab = bo.open_tab("/calendar?from={march(from)}")
  var yeses = List<(Int, Text)>()
  for id in repairs {
    details = landlord().send(Server.repairs.one(id))
    found = landlord().send(Server.suggestions.for_repair(id, march(from)))
    expect found.stretches.is_empty() or not says_none_can_be_reserved(tab)
    for asked in details.request?.times else [] {
      entry = asked.flats[0].answer?.entry() else continue
      is_past = asked.slot.day == found.week.today and found.week.minutes_now >= 16 * 60
      if is_past or not found.week.days.any(it => it.date == asked.slot.day) { continue }
      way_in = "{entry.label()}, for {details.plan.job.title} alone. It's not reserved yet"
      yeses.push((asked.slot.day.day, "{asked.slot.text()} {way_in}"))
    }
  }

  expect tab.texts(css(".yeses li > div")) == yeses.sorted_by(it => it.0).map(it => copy it.1)
  expect says_none_can_be_reserved(tab) == (tab.count(css("section li")) == 0)
}
