// What "I'll be home instead" leaves on offer. Times are on Thursday 4 March, unless they say.
import test_tabs { css }
import server/scenarios { TestClient, kill, start }
import ../share/entry { Entry }
import ./answers
import ./agenda
import ./main { play }
import ./scenes {
  Leak, add_repair, ask_about, at, cancel, drop_request, history, hours_offered, is_not_on_offer,
  mails_to, offer, offered, offered_times, once_mail_has_gone, reply, reserve_at, reserved_leak,
  tenant, ways_in,
}

with scenarios, test_tabs

fn switch(resident: TestClient, visit: Str, entries: [Entry]) {
  for entry in entries { resident.send(Server.answers.set_entry(visit, entry)) }
}

test "hours with a no to one repair stay off offer when another's visit in them is switched" {
  play(() => {
    (bo, tap, window) = (reserved_leak().bo, add_repair("Tap", [2]), add_repair("Window", [2]))
    for repair_id in [tap, window] { ask_about(repair_id, [at(14)]) }
    reply(bo, tap, :no)
    reply(bo, window, :key)
    (visit, since) = (reserve_at(window, 4, 14), once_mail_has_gone())
    switch(bo, visit, [:home])
    expect history(window) == ["Thu 4 Mar, 14:00–16:00 confirmed"]
    expect ways_in(window) == ["someone will be home, for this visit only"]
    expect mails_to("landlord", since) is [letter]
      and letter.contains("Flat 2: someone will be home")

    cancel(visit)
    drop_request(bo, tap)
    expect hours_offered(bo) == ["09:00–14:00 key", "16:00–17:00 key"]
    expect is_not_on_offer(tap, 14)
  })
}

test "they stay off offer when the no is changed to a yes, and that visit is switched" {
  play(() => {
    (bo, tap) = (reserved_leak().bo, add_repair("Tap", [2]))
    ask_about(tap, [at(14)])
    reply(bo, tap, :no)
    reply(bo, tap, :key)
    visit = reserve_at(tap, 4, 14)
    switch(bo, visit, [:home])
    cancel(visit)
    expect hours_offered(bo) == ["09:00–14:00 key", "16:00–17:00 key"]
  })
}

test "a yes's hours go with its visit however often it's switched, apart from any offered afresh" {
  is_offered = each(false, true)
  play(() => {
    (bo, tap, window) = (reserved_leak().bo, add_repair("Tap", [2]), add_repair("Window", [2]))
    ask_about(tap, [at(14, day: 5)])
    reply(bo, tap, :key)
    visit = reserve_at(tap, 5, 14)
    switch(bo, visit, [:home, :key, :home])
    if is_offered { offer(bo, 5, 14, 15) }
    kill()
    start([])
    cancel(visit)
    expect offered(bo, day: 5) == if is_offered { ["Fri 5 Mar, 14:00–15:00 home"] } else { [] }
    expect reserve_at(window, 5, 14) fails e and e.message.contains("isn't on offer")
  })
}

test "only the hours that were on offer, or were until the key was lent, are offered as home" {
  play(() => {
    Leak { ann, bo, visit: leak_visit, .. } = reserved_leak()
    tap = add_repair("Tap", [2])
    ask_about(tap, [at(16)])
    reply(bo, tap, :key)
    visit = reserve_at(tap, 4, 16)
    switch(bo, visit, [:home])
    if each(false, true) { switch(bo, visit, [:key, :home]) }
    tab = bo.open_tab("/")
    expect tab.texts(css(".way-in")) == ["Getting in: someone will be home, for this visit only"]
    tab.visit("/calendar")
    expect tab.texts(css(".offers small")) == [
      "use the key",
      "someone will be home. Reserved for Tap (16:00–18:00)",
      "someone will be home, for this visit only. Reserved for Tap (16:00–18:00)",
    ]

    cancel(visit)
    expect hours_offered(bo) == ["09:00–16:00 key", "16:00–17:00 home"]
    switch(ann, leak_visit, [:key, :home])
    cancel(leak_visit)
    expect hours_offered(ann) == ["09:00–17:00 home"]
  })
}

type Hour = Int where 9 <= it <= 13

// Bo offers two hours, says no to the window, or switches the tap's visit.
type Move = offer(Hour, Entry) | no_to_window | switch(Entry)
type Moves = List<Move> where it.size <= 6

// This goes by what Bo has said, and knows nothing of how a switch works.
test "no run of switches offers an hour that the flat hadn't offered, or has since refused" (
  before: Moves,
  yes: Entry?,
  after: Moves,
  window_hour: Hour,
) {
  set_time_limit(5m)
  play(() => {
    (bo, tap, window) = (tenant("bo", 2), add_repair("Tap", [2]), add_repair("Window", [2]))
    ask_about(tap, [at(11)])
    ask_about(window, [at(window_hour)])
    var willing = Set<Int>()
    for move in before { make(move, bo, window, window_hour, edit willing) }
    if yes is some(entry) {
      reply(bo, tap, if entry is :home { :home } else { :key })
    } else {
      make(:offer(11, :home), bo, window, window_hour, edit willing)
    }

    visit = reserve_at(tap, 4, 11)
    for move in after {
      make(move, bo, window, window_hour, edit willing)
      expect open_hours(bo).all(hour => willing.has(hour))
    }

    // Nor are any lost, as long as someone ends up being home.
    switch(bo, visit, [:home])
    cancel(visit)
    expect open_hours(bo) == willing.keys().sorted()
  })
}

fn make(move: Move, bo: TestClient, window: Str, window_hour: Int, edit willing: Set<Int>) {
  match move {
    :offer(from, entry) => {
      offer(bo, 4, from, from + 2, entry: entry) catch e {
        expect e.message.contains("partway through")
        return
      }

      for hour in from..from + 2 { willing.add(hour) }
    }
    :no_to_window => {
      reply(bo, window, :no)
      for hour in window_hour..window_hour + 2 { willing.swap_remove(hour) }
    }
    :switch(entry) => for card in bo.send(Server.agenda.mine()).coming {
      switch(bo, card.id, [entry])
    }
  }
}

// The hours that any repair could use.
fn open_hours(resident: TestClient) -> List<Int> {
  offered_times(resident)
    .filter(it => not it.is_for_one_visit)
    .flat_map(it => List.filled_by((it.slot.to - it.slot.from) / 60, i => it.slot.from / 60 + i))
}
