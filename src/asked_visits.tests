// Visits that are reserved on a yes to an asked time. Times are on Thursday 4 March.
import calls { Seen }
import test_tabs { css }
import server/scenarios { TestClient, kill, move_clock, start }
import ../share/entry { Entry }
import ./answers
import ./booking
import ./main { play }
import ./offers
import ./record
import ./repairs
import ./scenes {
  Cast, End, agree_notice, answered, ask_about, asked, at, cancel, card_of, cast, edit_job,
  end_request, history, hours_offered, is_not_on_offer, landlord, mails_to, offer, offered_times,
  once_mail_has_gone, reply, reserve_at, suggested, ways_in,
}

with scenarios, test_tabs

test "a yes makes up for a missing offer, for one visit alone" {
  play(() => {
    house = cast()
    (ann, bo, ceiling) = (copy house.ann, copy house.bo, copy house.ceiling)
    offer(ann, 4, 9, 17)
    ask_about(ceiling, [at(10), at(14, day: 5)])
    reply(bo, ceiling, :key)
    kill()
    start([])
    expect suggested(ceiling) == ["Thu 4 Mar 10:00"]

    visit = reserve_at(ceiling, 4, 10)
    expect history(ceiling) == ["Thu 4 Mar, 10:00–12:00 confirmed"] and asked(bo).is_empty()
    expect ways_in(ceiling) == ["someone will be home", "use the key, for this visit only"]
    expect hours_offered(bo) == ["10:00–12:00 key"]

    cancel(visit)
    expect hours_offered(bo).is_empty() and hours_offered(ann) == ["09:00–17:00 home"]
    expect is_not_on_offer(ceiling, 10)
  })
}

test "a yes lets in no other repair, at no other time, and under no later request" {
  play(() => {
    house = cast()
    ask_about(house.ceiling, [at(10)])
    for resident in [house.ann, house.bo] { reply(resident, house.ceiling, :key) }
    expect is_not_on_offer(house.tap, 10)
    plan = landlord().send(Server.repairs.one(house.ceiling)).plan
    expect landlord().send(Server.booking.reserve(Seen.of(plan), at(10).day, 630)) fails e
      and e.message.contains("isn't on offer")
    ask_about(house.ceiling, [at(10)])
    expect is_not_on_offer(house.ceiling, 10)
  })
}

test "the yeses go with their request, even if the repair is put back as it was" {
  play(() => {
    house = cast()
    ask_about(house.ceiling, [at(10)])
    for resident in [house.ann, house.bo] { reply(resident, house.ceiling, :home) }
    end_request(each(End.all), house.ceiling, card_of(house.ann, house.ceiling).id)
    landlord().send(Server.repairs.set_closed(house.ceiling, false))
    edit_job(house.ceiling, job => {
      (job.title, job.flats, job.minutes) = ("Ceiling", [1, 2], 120)
    })

    expect reserve_at(house.ceiling, 4, 10) fails e
      and e.message == "That time isn't on offer from Flat 1."
  })
}

fn recorded(person: TestClient) -> Text { copy person.send(Server.record.mine()).visits[1].details }

test "a yes is the fresh one that a later visit needs, and outranks the way in that was offered" {
  play(() => {
    house = cast()
    (ann, bo, ceiling) = (copy house.ann, copy house.bo, copy house.ceiling)
    for resident in [ann, bo] { offer(resident, 4, 9, 17) }
    _ = reserve_at(ceiling, 4, 10)
    ask_about(ceiling, [at(11)])
    reply(bo, ceiling, :no)
    expect history(ceiling) == ["Thu 4 Mar, 10:00–12:00 confirmed"]
    expect hours_offered(bo) == ["09:00–11:00 home", "11:00–12:00 home", "13:00–17:00 home"]
    move_clock(1h)
    reply(bo, ceiling, :key)
    move_clock(1h)

    visit = reserve_at(ceiling, 4, 11)
    expect history(ceiling)
      == ["Thu 4 Mar, 10:00–12:00 called_off", "Thu 4 Mar, 11:00–13:00 unconfirmed"]
    expect ways_in(ceiling) == ["awaited", "use the key, for this visit only"]
    expect recorded(landlord()) == "Mon 1 Mar, 10:00: bo said yes."
    expect recorded(bo) == recorded(landlord()) and recorded(ann) == ""
    ann.send(Server.answers.say_yes(visit))
    expect history(ceiling)[1] == "Thu 4 Mar, 11:00–13:00 confirmed"
  })
}

test "notice counts from the reservation, and not from the asking or the yes" {
  play(() => {
    house = cast()
    agree_notice(house.bo, 2, 48)
    ask_about(house.ceiling, [at(10)])
    for resident in [house.ann, house.bo] { reply(resident, house.ceiling, :home) }
    move_clock(26h)
    expect suggested(house.ceiling).is_empty()
    expect reserve_at(house.ceiling, 4, 10) fails e and e.message.contains("too soon")
  })
}

test "of two repairs with a yes to one time, the second gets it after a cancellation but not a withdrawal" {
  withdraws = each(false, true)
  play(() => {
    house = cast()
    (ann, tap, ceiling) = (copy house.ann, copy house.tap, copy house.ceiling)
    for repair_id in [tap, ceiling] {
      ask_about(repair_id, [at(10)])
      reply(ann, repair_id, :home)
    }

    reply(house.bo, ceiling, :home)
    visit = reserve_at(tap, 4, 10)
    expect history(tap) == ["Thu 4 Mar, 10:00–12:00 confirmed"]
    expect reserve_at(ceiling, 4, 10) fails e and e.message == "Flat 1 has another visit then."
    if withdraws {
      ann.send(Server.answers.withdraw(visit, ""))
      expect answered(ann, ceiling) == "-" and is_not_on_offer(ceiling, 10)
    } else {
      cancel(visit)
      expect suggested(ceiling) == ["Thu 4 Mar 10:00"]
    }
  })
}

// Ann offered to be home from 9 to 17, but the tap's visit at 10 has her yes to the key.
fn key_over_home() -> (TestClient, Text, Text) {
  Cast { ann, tap, .. } = cast()
  offer(ann, 4, 9, 17)
  ask_about(tap, [at(10)])
  reply(ann, tap, :key)
  (ann, copy tap, reserve_at(tap, 4, 10))
}

test "the way in that a yes gave outlasts other offers, and leaves the ordinary ones as they were" {
  play(() => {
    (ann, tap, visit) = key_over_home()
    offer(ann, 4, 12, 18)
    expect offer(ann, 4, 9, 11) fails e and e.message.contains("partway through “Tap”")
    ann.send(Server.answers.set_entry(visit, :key))
    expect ways_in(tap) == ["use the key, for this visit only"]
    expect hours_offered(ann) == ["09:00–18:00 home", "10:00–12:00 key"]
    cancel(visit)
    expect hours_offered(ann) == ["09:00–18:00 home"]
  })
}

test "a flat can switch or offer afresh after a yes, and the landlord is told" {
  play(() => {
    (ann, tap, visit) = key_over_home()
    since = once_mail_has_gone()
    if each(false, true) {
      offer(ann, 4, 10, 13)
    } else {
      ann.send(Server.answers.set_entry(visit, :home))
    }

    expect ways_in(tap) == ["someone will be home"] and hours_offered(ann) == ["09:00–17:00 home"]
    expect mails_to("landlord", since) is [letter] and letter.contains("someone will be home")
  })
}

test "a yes to being home can be switched to the key, and neither outlasts the visit" {
  play(() => {
    Cast { ann, tap, .. } = cast()
    ask_about(tap, [at(10)])
    reply(ann, tap, :home)
    (visit, entry) = (reserve_at(tap, 4, 10), each(Entry.all))
    ann.send(Server.answers.set_entry(visit, entry))
    expect ways_in(tap) == ["{entry.label()}, for this visit only"]
    cancel(visit)
    expect hours_offered(ann).is_empty()
  })
}

test "taking back the yes's hours, or the offer around them, withdraws from the visit" {
  play(() => {
    (ann, tap, _) = key_over_home()
    offer(ann, 4, 7, 10, entry: :key)
    offer(ann, 4, 12, 17, entry: :key)
    expect hours_offered(ann)[1..3].list() == ["10:00–12:00 home", "10:00–12:00 key"]
    ann.send(Server.offers.take_back(Seen.of(offered_times(ann)[each(1, 2)])))
    expect history(tap) == ["Thu 4 Mar, 10:00–12:00 called_off"]
    expect hours_offered(ann) == ["07:00–10:00 key", "12:00–17:00 key"]
  })
}

test "a visit on a yes comes back after a fast clock, unless the flat has since said otherwise" {
  from = each(11, 12)
  play(() => {
    (ann, tap, _) = key_over_home()
    move_clock(75h)
    offer(ann, 4, from, 14)
    move_clock(-75h)
    expect ways_in(tap) == if from == 12 { ["use the key, for this visit only"] } else { [] }
  })
}

test "the tenant's screens show a yes's way in beside the offer that it outranks" {
  play(() => {
    (ann, _, _) = key_over_home()
    tab = ann.open_tab("/")
    expect tab.texts(css(".way-in")) == ["Getting in: use the key, for this visit only"]
    for (from, to) in [(9, 10), (12, 17)] { offer(ann, 4, from, to, entry: :key) }
    tab.visit("/calendar")
    expect tab.texts(css(".offers small")) == [
      "use the key",
      "someone will be home. Reserved for Tap (10:00–12:00)",
      "use the key, for this visit only. Reserved for Tap (10:00–12:00)",
      "use the key",
    ]
    expect tab.texts(css(".bar.booked")) == ["Tap"]
  })
}
