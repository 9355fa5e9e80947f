// All of these are on Thursday 4 March.
import calls { Edit, Seen }
import test_tabs { css }
import server/scenarios { TestClient, kill, start }
import ../share/house { House }
import ./agenda
import ./answers
import ./house_settings
import ./main { play }
import ./offers
import ./scenes {
  add_repair, cancel, history, hours_offered, landlord, mails_to, offer, offered_times,
  once_mail_has_gone, reserve_at, tenant,
}
import ./suggestions

with scenarios, test_tabs

// Ann is home from 9 to 17, but has pressed "Use the key instead" for this repair's visit at 10.
fn lent_at_ten(repair_id: Str) -> (TestClient, Text) {
  ann = tenant("ann", 1)
  offer(ann, 4, 9, 17)
  visit = reserve_at(repair_id, 4, 10)
  ann.send(Server.answers.set_entry(visit, :key))
  (ann, visit)
}

test "the key's hours leave the offers when its visit is cancelled, even after a restart" {
  play(() => {
    (ann, visit) = lent_at_ten(add_repair("Tap", [1]))
    kill()
    start([])
    cancel(visit)

    window = add_repair("Window", [1])
    expect reserve_at(window, 4, 10) fails e
      and e.message == "That time isn't on offer from Flat 1."
    expect hours_offered(ann) == ["09:00–10:00 home", "12:00–17:00 home"]
    waiting = landlord().send(Server.agenda.mine()).waiting
    expect waiting.first_where(it => it.id == window)?.earliest?.hours_text() == "12:00–14:00"
  })
}

test "a changed time can't use the key's hours, even beside an offer of the key" {
  play(() => {
    (ann, tap) = (tenant("ann", 1), add_repair("Tap", [1]))
    offer(ann, 4, 7, 10, entry: :key)
    offer(ann, 4, 10, 17)
    ann.send(Server.answers.set_entry(reserve_at(tap, 4, 10), :key))

    suggested = landlord().send(Server.suggestions.for_repair(tap, none)).stretches
    expect suggested.map(it => it.slot.hours_text()) == ["07:00–10:00", "12:00–17:00"]
    expect reserve_at(tap, 4, 9) fails e and e.message.contains("isn't on offer")
    expect history(tap) == ["Thu 4 Mar, 10:00–12:00 confirmed"]
    _ = reserve_at(tap, 4, 8)
    expect history(tap)[1] == "Thu 4 Mar, 08:00–10:00 unconfirmed"
    expect hours_offered(ann) == ["07:00–10:00 key", "12:00–17:00 home"]
  })
}

test "the key's hours leave the offers when a neighbour withdraws" {
  play(() => {
    bo = tenant("bo", 2)
    offer(bo, 4, 9, 17)
    (ann, visit) = lent_at_ten(add_repair("Ceiling", [1, 2]))
    bo.send(Server.answers.withdraw(visit, ""))
    expect hours_offered(ann) == ["09:00–10:00 home", "12:00–17:00 home"]
    expect hours_offered(bo) == hours_offered(ann)
  })
}

test "the hours are an ordinary offer again once the flat says that it will be home" {
  play(() => {
    (ann, visit) = lent_at_ten(add_repair("Tap", [1]))
    ann.send(Server.answers.set_entry(visit, :home))
    cancel(visit)
    expect hours_offered(ann) == ["09:00–17:00 home"]
  })
}

test "a part that's offered afresh outlasts the visit" {
  play(() => {
    tap = add_repair("Tap", [1])
    (ann, visit) = lent_at_ten(tap)
    expect offer(ann, 4, 10, 11) fails e and e.message.contains("partway through “Tap”")
    offer(ann, 4, 10, 11, entry: :key)
    expect history(tap) == ["Thu 4 Mar, 10:00–12:00 confirmed"]

    // A second press, from an old screen, doesn't undo that.
    if each(false, true) { ann.send(Server.answers.set_entry(visit, :key)) }
    cancel(visit)
    expect hours_offered(ann) == ["09:00–10:00 home", "10:00–11:00 key", "12:00–17:00 home"]
  })
}

test "asking for the key changes nothing if it's the way in already" {
  play(() => {
    (ann, window) = (tenant("ann", 1), add_repair("Window", [1]))
    offer(ann, 4, 9, 17, entry: :key)
    visit = reserve_at(add_repair("Tap", [1]), 4, 10)
    since = once_mail_has_gone()
    ann.send(Server.answers.set_entry(visit, :key))
    expect mails_to("landlord", since).is_empty()

    cancel(visit)
    expect hours_offered(ann) == ["09:00–17:00 key"]
    _ = reserve_at(window, 4, 10)
    expect history(window) == ["Thu 4 Mar, 10:00–12:00 confirmed"]
  })
}

test "taking back either part of the visit's hours withdraws from it" {
  play(() => {
    tap = add_repair("Tap", [1])
    (ann, _) = lent_at_ten(tap)
    offer(ann, 4, 10, 11, entry: :key)
    shown = copy offered_times(ann)[each(1, 2)]
    expect shown.visits is [visit] and visit.title == "Tap"
    ann.send(Server.offers.take_back(Seen.of(shown)))
    expect history(tap) == ["Thu 4 Mar, 10:00–12:00 called_off"]
  })
}

test "the time zone can't change when the key's hours are all that's on offer" {
  play(() => {
    ann = tenant("ann", 1)
    offer(ann, 4, 10, 12)
    ann.send(Server.answers.set_entry(reserve_at(add_repair("Tap", [1]), 4, 10), :key))
    change = Edit.of(House {}, House { time_zone: "Europe/Paris" })
    expect landlord().send(Server.house_settings.update(change)) fails e
      and e.message.contains("times on offer")
  })
}

test "the tenant's screens say that the key is for this visit only, until that's no longer so" {
  play(() => {
    ann = tenant("ann", 1)
    offer(ann, 4, 9, 17)
    _ = reserve_at(add_repair("Tap", [1]), 4, 10)
    tab = ann.open_tab("/")
    tab.click("Use the key instead")
    expect tab.texts(css(".way-in")) == ["Getting in: use the key, for this visit only"]

    offer(ann, 4, 10, 11, entry: :key)
    tab.visit("/calendar")
    expect tab.texts(css(".offers small")) == [
      "someone will be home",
      "use the key. Reserved for Tap (10:00–12:00)",
      "use the key, for this visit only. Reserved for Tap (10:00–12:00)",
      "someone will be home",
    ]
    expect tab.count(css(`[data-tip="11:00–12:00, use the key, for this visit only"]`)) == 1
    expect tab.texts(css(".bar.booked")) == ["Tap"]

    offer(ann, 4, 11, 12, entry: :key)
    tab.visit("/")
    expect tab.texts(css(".way-in")) == ["Getting in: use the key"]
  })
}

test "the landlord isn't told to ask for the key's hours" {
  play(() => {
    offer(tenant("bo", 2), 4, 10, 13)
    ceiling = add_repair("Ceiling", [1, 2])
    _ = lent_at_ten(ceiling)
    hints = landlord().send(Server.suggestions.for_repair(ceiling, none)).hints
    expect hints[0].if_offered is none and hints[1].if_offered?.hours_text() == "12:00–14:00"
  })
}
