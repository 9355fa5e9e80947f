// Times are on Thursday 4 March, unless a test gives a day.
import calls { Edit }
import server/scenarios { move_clock }
import ../share/house { House }
import ./main { play }
import ./people
import ./repairs
import ./house_settings
import ./scenes {
  Cast, End, agree_notice, ask_about, asked, asking, at, cancel, card_of, cast, drop_request,
  end_request, history, id_of, landlord, move_out, offer, reserve_at, set_details,
}

with scenarios

test "a repair's flats are asked, in order of time, until the landlord asks again or drops it" {
  play(() => {
    Cast { ann, bo, cy, ceiling, .. } = cast()
    ask_about(ceiling, [at(14, day: 5), at(10)])
    expect asked(ann) == ["Ceiling Thu 4 Mar, 10:00–12:00", "Ceiling Fri 5 Mar, 14:00–16:00"]
    expect asked(bo) == asked(ann) and asked(cy).is_empty()

    from_an_old_screen = Server.requests.drop(ceiling, card_of(ann, ceiling).id)
    ask_about(ceiling, [at(7), at(9), at(19)])
    expect landlord().send(from_an_old_screen) fails e and e.message == "That request has ended."
    expect asked(ann).size == 3
    drop_request(ann, ceiling)
    expect asked(ann).is_empty()
  })
}

test "a request is refused whole if one time won't do, and the last request stays" {
  play(() => {
    Cast { ann, bo, tap, ceiling, .. } = cast()
    for resident in [ann, bo] { offer(resident, 5, 9, 17) }
    _ = (reserve_at(tap, 5, 9), reserve_at(ceiling, 5, 14))
    agree_notice(bo, 2, 48)
    ask_about(ceiling, [at(9)])
    before = card_of(ann, ceiling)

    too_far = Start { day: time.Date { year: 2027, month: 8, day: 31 }, from: 600 }
    for (start, reason) in [
      (at(11), "The times can't overlap."),
      (at(10), "The times can't overlap."),
      (at(20), "A visit has to end by 21:00."),
      (too_far, "You can ask about times up to 26 weeks ahead."),
      (
        at(14, day: 2),
        "Tue 2 Mar, 14:00–16:00: That's too soon. The notice for Flat 2 is 48 hours.",
      ),
      (
        at(7, day: 1),
        "Mon 1 Mar, 07:00–09:00: That's too soon. The notice for Flat 1 is 24 hours.",
      ),
      (at(10, day: 5), "Fri 5 Mar, 10:00–12:00: Flat 1 has another visit then."),
      (at(14, day: 5), "Fri 5 Mar, 14:00–16:00: The visit is at that time already."),
    ] {
      expect ask_about(ceiling, [at(10), start]) fails e and e.message == reason
    }

    expect ann.send(asking(ceiling, [at(10)])) fails e and e.kind is :forbidden
    expect card_of(ann, ceiling) == before

    // These only just fit, and leave the visit standing.
    last_day = Start { day: time.Date { year: 2027, month: 8, day: 30 }, from: 19 * 60 }
    ask_about(ceiling, [at(11, day: 5), at(15, day: 5), last_day])
    expect history(ceiling) == ["Fri 5 Mar, 14:00–16:00 confirmed"]
  })
}

// The page can't send these, so they're written out.
test "a request has one to three times" {
  hours = List.filled_by(each(0, 1, 3, 4), i => 7 + 2 * i)
  play(() => {
    Cast { ann, tap, .. } = cast()
    job = `{"title":"Tap","flats":[1],"minutes":120,"worker":"","note":""}`
    plan = "\{\"repair_id\":\"{tap}\",\"job\":{job},\"visits_so_far\":0}"
    starts = hours.map(hour => Text("\{\"day\":\"2027-03-04\",\"from\":{hour * 60}}")).join(",")
    reply = landlord()
      .with_header("idempotency-key", "once")
      .post("/_calls/requests/ask", "\{\"seen\":{plan},\"starts\":[{starts}]}")
    is_allowed = hours.size is 1 | 3
    expect reply.status() == if is_allowed { 200 } else { 400 }
    expect asked(ann).size == if is_allowed { hours.size } else { 0 }
  })
}

test "a closed repair's flats can't be asked, nor from a screen that's out of date" {
  play(() => {
    Cast { ann, tap, .. } = cast()
    from_an_old_screen = asking(tap, [at(10)])
    offer(ann, 5, 9, 17)
    cancel(reserve_at(tap, 5, 9))
    expect landlord().send(from_an_old_screen) fails e and e.code == "changed_elsewhere"
    landlord().send(Server.repairs.set_closed(tap, true))
    expect ask_about(tap, [at(10)]) fails e and e.message == "This repair has been closed."
  })
}

test "asking holds no hours" {
  play(() => {
    Cast { ann, tap, ceiling, .. } = cast()
    offer(ann, 4, 9, 17)
    ask_about(ceiling, [at(10)])
    _ = reserve_at(tap, 4, 10)
    expect history(tap) == ["Thu 4 Mar, 10:00–12:00 confirmed"] and asked(ann).size == 1
  })
}

test "a request ends with a change of job or a move out, and another repair's goes on" {
  play(() => {
    house = cast()
    for repair_id in [house.tap, house.ceiling] { ask_about(repair_id, [at(10)]) }
    end_request(each(End.all), house.ceiling, card_of(house.ann, house.ceiling).id)
    landlord().send(Server.repairs.set_closed(house.ceiling, false))
    expect asked(house.ann) == ["Tap Thu 4 Mar, 10:00–12:00"] and asked(house.cy).is_empty()
  })
}

test "a request outlasts new details and other flats' changes, and ends with any reservation" {
  play(() => {
    Cast { ann, tap, .. } = cast()
    ask_about(tap, [at(10)])
    set_details(tap, "Lee", note: "Water off")
    landlord().send(Server.repairs.set_closed(tap, false))
    move_out("bo")
    landlord().send(Server.people.invite(1, "di", "di@example.com"))
    landlord().send(Server.people.cancel_invitation(id_of("di")))
    expect card_of(ann, tap).job.worker == "Lee"

    offer(ann, 5, 9, 17)
    _ = reserve_at(tap, 5, 9)
    expect asked(ann).is_empty()
  })
}

test "a request is shown, and holds the time zone, until its last time has passed" {
  play(() => {
    Cast { ann, tap, .. } = cast()
    ask_about(tap, [at(10, day: 3), at(10)])
    to_paris = Server.house_settings.update(Edit.of(House {}, House { time_zone: "Europe/Paris" }))
    move_clock(74h)
    expect landlord().send(to_paris) fails e and e.message.contains("asked about is to come")
    expect asked(ann).size == 2
    move_clock(1h)
    _ = landlord().send(to_paris)
    expect asked(ann).is_empty()
  })
}
