import server/scenarios { wait }
import ../share/house { House }
import ./main { play }
import ./scenes { landlord, march, move_out, offer, offered, offered_times, tenant }

test "flatmates share their offers, which the landlord sees and a neighbour doesn't"
    with scenarios {
  play(() => {
    (ann, al, bo) = (tenant("ann", 1), tenant("al", 1), tenant("bo", 2))
    offer(ann, 3, 9, 12)
    offer(al, 3, 12, 14)
    offer(al, 2, 8, 10, entry: :key)
    expect offered(ann) == ["Tue 2 Mar, 08:00–10:00 key", "Wed 3 Mar, 09:00–14:00 home"]
    expect offered(landlord()) == offered(ann)
    expect offered(bo).is_empty()
    expect offer(landlord(), 3, 9, 12) fails e and e.kind is :forbidden
  })
}

test "an offer that's passed, backwards or too far off is refused" with scenarios {
  play(() => {
    ann = tenant("ann", 1)
    expect offer(ann, 1, 7, 9) fails e and e.message == "That time has already passed."
    expect offer(ann, 2, 12, 12) fails e and e.message == "The end has to be after the start."
    for day in [
      time.Date { year: 2027, month: 8, day: 24 },
      time.Date { year: 9999, month: 12, day: 31 },
    ] {
      too_far = NewOffer { day, from: 540, to: 600, entry: :home, weeks: 2 }
      expect ann.send(Server.offers.add(too_far)) fails e and e.message.contains("26 weeks ahead")
    }
  })
}

test "a weekly offer keeps its hours when the clocks go forward" with scenarios {
  play(() => {
    ann = tenant("ann", 1)
    ann.send(Server.offers.add(NewOffer {
      day: march(24),
      from: 540,
      to: 600,
      entry: :key,
      weeks: 2,
    }))

    expect offered(ann, day: 24) == ["Wed 24 Mar, 09:00–10:00 key"]
    expect offered(ann, day: 31) == ["Wed 31 Mar, 09:00–10:00 key"]
  })
}

test "an offer is taken back only as it was seen, and only by its flat" with scenarios {
  play(() => {
    (ann, bo) = (tenant("ann", 1), tenant("bo", 2))
    offer(ann, 3, 9, 12)
    taking_back = Server.offers.take_back(Seen.of(offered_times(ann)[0]))
    expect bo.send(taking_back) fails e and e.kind is :not_found
    offer(ann, 3, 12, 14)
    expect ann.send(taking_back) fails e and e.message.contains("has been changed")
    ann.send(Server.offers.take_back(Seen.of(offered_times(ann)[0])))
    expect offered(ann).is_empty()
  })
}

test "an offer goes when it's over, or when a tenant moves out" with scenarios {
  play(() => {
    ann = tenant("ann", 1)
    offer(ann, 1, 9, 10)
    offer(ann, 2, 9, 10)
    wait(1h)
    expect offered(ann) == ["Tue 2 Mar, 09:00–10:00 home"]
    move_out("ann")
    expect offered(tenant("di", 1)).is_empty()
  })
}

test "a weekly offer has just the hours that were entered, once for each week" (
  weeks: Weeks,
  entry: Entry,
) {
  clock = HouseClock(House {})
  entered = NewOffer { day: march(3), from: 540, to: 690, entry, weeks }
  offers = weekly_offers(clock, entered, march(1).start_of_day())
  expect offers.size == weeks
  for week, made in offers {
    slot = clock.slot(made.period)
    expect time.days_between(march(3), slot.day) == 7 * week
    expect (slot.from, slot.to, made.entry) == (540, 690, entry)
  }
}
