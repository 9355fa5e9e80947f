import calls { Seen }
import tasks
import server/scenarios { move_clock, wait }
import ./main { play }
import ./offers
import ./agenda
import ./scenes {
  add_repair, history, landlord, leaking_ceiling, move_out, offer, offered, offered_times,
  reserve_at, reserving, tenant, visits_of,
}

with scenarios

test "one withdrawal calls the visit off, and that time can't be reserved again" {
  play(() => {
    (ann, bo, ceiling) = leaking_ceiling()
    visit = reserve_at(ceiling, 3, 11)
    tenant("bea", 2).send(Server.answers.withdraw(visit, "I'm on nights."))
    expect history(ceiling) == ["Wed 3 Mar, 11:00–13:00 called_off"]
    expect offered(bo)[..2] == ["Wed 3 Mar, 10:00–11:00 key", "Wed 3 Mar, 13:00–17:00 key"]
    expect offered(ann)[0] == "Wed 3 Mar, 09:00–13:00 home"
    expect reserve_at(ceiling, 3, 11) fails e and e.message.contains("isn't on offer from Flat 2")

    // Offering the time again doesn't bring the visit back.
    offer(bo, 3, 10, 17)
    expect bo.send(Server.answers.say_yes(visit)) fails e and e.message.contains("called off")
    _ = reserve_at(ceiling, 3, 11)
    expect visits_of(ceiling).map(it => it.status) == [:called_off, :unconfirmed]
  })
}

test "a changed time needs every flat's yes, and a yes to one time doesn't count for the next" {
  play(() => {
    (ann, bo, ceiling) = leaking_ceiling()
    _ = reserve_at(ceiling, 3, 10)
    second = reserve_at(ceiling, 4, 14)
    ann.send(Server.answers.say_yes(second))
    tenant("al", 1).send(Server.answers.say_yes(second))
    expect visits_of(ceiling)[1].status is :unconfirmed

    third = reserve_at(ceiling, 4, 15)
    expect bo.send(Server.answers.say_yes(second)) fails e
      and e.message.contains("time has been changed")
    bo.send(Server.answers.say_yes(third))
    expect visits_of(ceiling)[2].ways_in.map(it => it.is_awaited) == [true, false]
    ann.send(Server.answers.say_yes(third))
    expect visits_of(ceiling).map(it => it.status) == [:called_off, :called_off, :confirmed]
  })
}

test "the landlord and a neighbour can't answer for a flat, and a tenant can't cancel" {
  play(() => {
    (ann, _, ceiling) = leaking_ceiling()
    _ = reserve_at(ceiling, 3, 10)
    (visit, cy) = (reserve_at(ceiling, 4, 14), tenant("cy", 3))
    for call in [
      Server.answers.say_yes(visit),
      Server.answers.withdraw(visit, ""),
      Server.answers.set_entry(visit, :key),
    ] {
      expect landlord().send(call) fails e and e.kind is :forbidden
      expect cy.send(call) fails e and e.kind is :not_found
    }

    expect ann.send(Server.answers.cancel(visit, "")) fails e and e.kind is :forbidden
    landlord().send(Server.answers.cancel(visit, "The plumber is ill."))
    expect visits_of(ceiling)[1].status is :called_off
  })
}

test "a tenant can withdraw during a visit, but not once it's over" {
  play(() => {
    (ann, _, ceiling) = leaking_ceiling()
    (early, late) =
      (reserve_at(add_repair("Tap", [1], minutes: 60), 3, 9), reserve_at(ceiling, 3, 10))
    wait(50h)
    expect ann.send(Server.answers.withdraw(early, "")) fails e
      and e.message == "That visit is over."
    ann.send(Server.answers.withdraw(late, ""))
    expect visits_of(ceiling)[0].status is :called_off
  })
}

test "taking back an offer withdraws from the visits that the tenant was shown in it" {
  play(() => {
    (ann, _, ceiling) = leaking_ceiling()
    before_any_visit = Server.offers.take_back(Seen.of(offered_times(ann)[0]))
    tap = add_repair("Tap", [1])
    _ = (reserve_at(ceiling, 3, 10), reserve_at(tap, 4, 14))
    expect ann.send(before_any_visit) fails e and e.code == "changed_elsewhere"
    ann.send(Server.offers.take_back(Seen.of(offered_times(ann)[0])))
    expect visits_of(ceiling)[0].status is :called_off and visits_of(tap)[0].status is :confirmed
  })
}

test "the way in can change for a whole visit, but not for half of one" {
  play(() => {
    (ann, _, ceiling) = leaking_ceiling()
    visit = reserve_at(ceiling, 3, 10)
    expect offer(ann, 3, 11, 13, entry: :key) fails e
      and e.message.contains("partway through “Ceiling”")
    ann.send(Server.answers.set_entry(visit, :key))
    card = copy visits_of(ceiling)[0]
    expect card.status is :confirmed and card.ways_in[0].entry is :key
    expect offered(ann)[..3] == [
      "Wed 3 Mar, 09:00–10:00 home",
      "Wed 3 Mar, 10:00–12:00 key",
      "Wed 3 Mar, 12:00–13:00 home",
    ]
  })
}

test "a move out calls off that flat's visits, and no others" {
  play(() => {
    (_, _, ceiling) = leaking_ceiling()
    tap = add_repair("Tap", [1])
    _ = (reserve_at(ceiling, 3, 10), reserve_at(tap, 4, 14))
    move_out("bo")
    expect visits_of(ceiling)[0].status is :called_off and visits_of(tap)[0].status is :confirmed
  })
}

test "if a time is taken back as it's reserved, one of the two is refused" {
  play(() => {
    (ann, _, ceiling) = leaking_ceiling()
    people = [landlord(), copy ann]
    attempts = [reserving(ceiling, 3, 10), Server.offers.take_back(Seen.of(offered_times(ann)[0]))]
    wait(30s)  // so that the set-up's mail isn't part of the race
    succeeded = simulate(
      only: [],
      () => tasks.map_index(2, i => people[i].post_call(attempts[i]).status() == 200),
    )
    expect succeeded[0] != succeeded[1]
    expect visits_of(ceiling).is_empty() == succeeded[1]
  })
}

test "a withdrawal wins over a yes that's sent at the same time" {
  play(() => {
    (ann, bo, ceiling) = leaking_ceiling()
    _ = reserve_at(ceiling, 3, 10)
    visit = reserve_at(ceiling, 4, 14)
    ann.send(Server.answers.say_yes(visit))
    people = [bo, ann]
    attempts = [Server.answers.say_yes(visit), Server.answers.withdraw(visit, "")]
    wait(30s)
    _ = simulate(only: [], () => tasks.map_index(2, i => people[i].post_call(attempts[i])))
    expect visits_of(ceiling)[1].status is :called_off
  })
}

test "a tenant who was invited while the server's clock was fast still sees a visit, and can withdraw" {
  play(() => {
    move_clock(240h)
    ann = tenant("ann", 1)
    move_clock(-240h)
    offer(ann, 3, 9, 12)
    tap = add_repair("Tap", [1])
    visit = reserve_at(tap, 3, 9)
    expect ann.send(Server.agenda.mine()).coming.map(card => copy card.id) == [copy visit]
    ann.send(Server.answers.withdraw(visit, ""))
    expect history(tap) == ["Wed 3 Mar, 09:00–11:00 called_off"]
  })
}
