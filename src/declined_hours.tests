// Hours that a flat says no to while a visit is in them. Times are on Thursday 4 March.
import test_tabs { css }
import server/scenarios { kill, start, wait }
import ./answers
import ./main { play }
import ./scenes {
  Leak, add_repair, answered, ask_about, at, cancel, drop_request, history, hours_offered,
  is_not_on_offer, mails_to, offer, once_mail_has_gone, reply, reserve_at, reserved_leak, ways_in,
}

with scenarios, test_tabs

// Ann has said no to 11 to 13, which has the second hour of the leak's visit.
fn declined_at_eleven() -> Leak {
  house = reserved_leak()
  ask_about(house.leak, [at(11)])
  reply(house.ann, house.leak, :no)
  house
}

test "the hours go when their visit is off, whatever has become of the request or the answer" {
  play(() => {
    Leak { ann, leak, visit, .. } = declined_at_eleven()
    expect history(leak) == ["Thu 4 Mar, 10:00–12:00 confirmed"]
    expect ways_in(leak) == ["someone will be home, for this visit only"]
    if each(false, true) { reply(ann, leak, :home) }
    drop_request(ann, leak)
    kill()
    start([])
    cancel(visit)
    expect hours_offered(ann) == ["09:00–11:00 home", "13:00–17:00 home"]
  })
}

test "a part that's offered afresh outlasts the visit, if it has the same way in" {
  play(() => {
    Leak { ann, leak, visit, .. } = declined_at_eleven()
    drop_request(ann, leak)
    expect offer(ann, 4, 11, 12, entry: :key) fails e and e.message.contains("partway through")
    offer(ann, 4, 11, 12)
    expect ways_in(leak) == ["someone will be home"]
    cancel(visit)
    expect hours_offered(ann) == ["09:00–12:00 home", "13:00–17:00 home"]
  })
}

test "the hours don't let in the same repair at a changed time" {
  play(() => {
    Leak { ann, leak, .. } = reserved_leak()
    ask_about(leak, [at(9)])
    reply(ann, leak, :no)
    drop_request(ann, leak)
    offer(ann, 4, 9, 10)
    expect is_not_on_offer(leak, 9)
    _ = reserve_at(leak, 4, 11)
    expect hours_offered(ann) == ["09:00–10:00 home", "11:00–17:00 home"]
  })
}

test "a no can't be got round by cancelling another repair's visit, and dropping the request" {
  play(() => {
    (bo, tap, window) = (reserved_leak().bo, add_repair("Tap", [2]), add_repair("Window", [2]))
    ask_about(tap, [at(14)])
    (visit, since) = (reserve_at(window, 4, 14), once_mail_has_gone())
    reply(bo, tap, :no)
    expect history(window) == ["Thu 4 Mar, 14:00–16:00 confirmed"]
    expect ways_in(window) == ["use the key, for this visit only"]
    expect mails_to("landlord", since) is [letter] and letter.contains("has a no")
    cancel(visit)
    drop_request(bo, tap)
    expect is_not_on_offer(tap, 14)
    expect hours_offered(bo) == ["09:00–14:00 key", "16:00–17:00 key"]
  })
}

test "switching the way in doesn't offer the hours again, unless they've been offered since the no" {
  (is_via_key, is_offered) = each((false, false), (true, false), (true, true))
  play(() => {
    Leak { ann, leak, visit, .. } = declined_at_eleven()
    if is_via_key { ann.send(Server.answers.set_entry(visit, :key)) }
    if is_offered { offer(ann, 4, 11, 12, entry: :key) }
    ann.send(Server.answers.set_entry(visit, :home))
    expect ways_in(leak)[0].starts_with("someone will be home")
    cancel(visit)
    expect hours_offered(ann)
      == ["09:00–{if is_offered { 12 } else { 11 }}:00 home", "13:00–17:00 home"]
  })
}

test "a visit on a yes keeps that way in, and the offer under it goes" {
  switches = each(false, true)
  play(() => {
    (ann, tap, lock) = (reserved_leak().ann, add_repair("Tap", [1]), add_repair("Lock", [1]))
    ask_about(tap, [at(13)])
    ask_about(lock, [at(14)])
    reply(ann, tap, :key)
    visit = reserve_at(tap, 4, 13)
    reply(ann, lock, :no)
    expect ways_in(tap) == ["use the key, for this visit only"]
    if switches { ann.send(Server.answers.set_entry(visit, :home)) }
    cancel(visit)
    expect hours_offered(ann) == ["09:00–14:00 home", "16:00–17:00 home"]
  })
}

test "a no drops the flat's earlier yeses that overlap it, and a later yes stands" {
  play(() => {
    (bo, tap, window) = (reserved_leak().bo, add_repair("Tap", [2]), add_repair("Window", [2]))
    ask_about(tap, [at(12), at(14)])
    ask_about(window, [at(15), at(18)])
    for index in 0..2 { reply(bo, tap, :key, index: index) }
    reply(bo, window, :home, index: 1)
    reply(bo, window, :no)
    expect answered(bo, tap) == "key -" and answered(bo, window) == "no home"
    expect is_not_on_offer(tap, 14)
    reply(bo, tap, :key, index: 1)
    _ = reserve_at(tap, 4, 14)
  })
}

test "the tenant's calendar shows which hours are for this visit only" {
  play(() => {
    tab = declined_at_eleven().ann.open_tab("/calendar")
    expect tab.texts(css(".offers b"))
      == ["Thu 4 Mar, 09:00–11:00", "Thu 4 Mar, 11:00–12:00", "Thu 4 Mar, 13:00–17:00"]
    expect tab.texts(css(".offers small")) == [
      "someone will be home. Reserved for Leak (10:00–12:00)",
      "someone will be home, for this visit only. Reserved for Leak (10:00–12:00)",
      "someone will be home",
    ]
    expect tab.texts(css(".bar.booked")) == ["Leak"]
  })
}

test "a no between two switches leaves its hour to the visit, and taking that back withdraws" {
  play(() => {
    Leak { ann, leak, .. } = reserved_leak()
    tab = ann.open_tab("/")
    tab.click("Use the key instead")
    ask_about(leak, [at(11)])
    wait(3s)
    tab.click("No: Leak, Thu 4 Mar, 11:00–13:00")
    tab.click("I'll be home instead")
    expect hours_offered(ann) == ["09:00–11:00 home", "11:00–12:00 home", "13:00–17:00 home"]

    tab.click("My times")
    tab.click("Take back Thu 4 Mar, 11:00–12:00")
    tab.click("Take it back")
    expect history(leak) == ["Thu 4 Mar, 10:00–12:00 called_off"]
    expect hours_offered(ann) == ["09:00–11:00 home", "13:00–17:00 home"]
  })
}
