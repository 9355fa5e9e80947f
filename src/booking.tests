import calls { Edit }
import tasks
import server/scenarios { kill, start, wait }
import ./main { play }
import ./repairs
import ./scenes {
  add_repair, agree_notice, history, landlord, leaking_ceiling, offer, reserve_at, reserving,
  tenant,
}

with scenarios

test "a visit has to be wholly inside every flat's offer" {
  play(() => {
    (ann, _, ceiling) = leaking_ceiling()
    expect reserve_at(ceiling, 3, 9) fails e
      and e.message == "That time isn't on offer from Flat 2."
    expect reserve_at(ceiling, 3, 12) fails e
      and e.message == "That time isn't on offer from Flat 1."
    expect ann.send(reserving(ceiling, 3, 11)) fails e and e.kind is :forbidden
    _ = reserve_at(ceiling, 3, 11)
    expect history(ceiling) == ["Wed 3 Mar, 11:00–13:00 confirmed"]
  })
}

test "notice counts from when the visit is reserved, and not from when the screen was drawn" {
  play(() => {
    (_, bo, ceiling) = leaking_ceiling()
    agree_notice(bo, 2, 48)
    at_ten = reserving(ceiling, 3, 10)
    wait(1h)
    expect landlord().send(at_ten) fails e
      and e.message == "That's too soon. The notice for Flat 2 is 48 hours."
    _ = reserve_at(ceiling, 3, 11)
    wait(96h)
    expect reserve_at(ceiling, 4, 14) fails e and e.message.contains("too soon")
    expect history(ceiling) == ["Wed 3 Mar, 11:00–13:00 over"]
  })
}

test "of two repairs that race for a flat, one gets it, and other flats stay free" {
  play(() => {
    (_, _, ceiling) = leaking_ceiling()
    (owner, tap) = (landlord(), add_repair("Tap", [2]))
    attempts = [reserving(ceiling, 3, 10), reserving(tap, 3, 11)]
    replies = tasks.map_index(2, i => owner.post_call(attempts[i]))
    expect replies.count(reply => reply.status() == 200) == 1
    expect replies.any(reply => reply.contains("Flat 2 has another visit then."))

    offer(tenant("cy", 3), 3, 9, 17)
    _ = reserve_at(add_repair("Window", [3]), 3, 11)
  })
}

test "a changed time is a new visit, which isn't confirmed" {
  play(() => {
    (_, _, ceiling) = leaking_ceiling()
    from_an_old_screen = reserving(ceiling, 4, 14)
    _ = reserve_at(ceiling, 3, 10)
    expect landlord().send(from_an_old_screen) fails e and e.code == "changed_elsewhere"
    expect reserve_at(ceiling, 3, 10) fails e and e.message == "The visit is at that time already."
    _ = reserve_at(ceiling, 3, 11)
    expect history(ceiling)
      == ["Wed 3 Mar, 10:00–12:00 called_off", "Wed 3 Mar, 11:00–13:00 unconfirmed"]
  })
}

test "a repair can't lengthen, lose a flat or be closed under its visit, and a closed one can't be booked" {
  play(() => {
    (_, _, ceiling) = leaking_ceiling()
    _ = reserve_at(ceiling, 3, 10)
    (owner, job) = (landlord(), Job { title: "Ceiling", flats: [1, 2], minutes: 120 })
    for edited in [
      Job { ..job, minutes: 180 },
      Job { ..job, flats: [1] },
      Job { ..job, title: "Refit" },
    ] {
      expect owner.send(Server.repairs.update(ceiling, Edit.of(job, edited))) fails e
        and e.message.contains("Cancel the visit")
    }

    _ = owner.send(Server.repairs.update(ceiling, Edit.of(job, Job { ..job, worker: "Dev" })))
    expect owner.send(Server.repairs.set_closed(ceiling, true)) fails e
      and e.message.contains("Cancel")
    wait(52h)
    landlord().send(Server.repairs.set_closed(ceiling, true))
    expect reserve_at(ceiling, 4, 15) fails e and e.message == "This repair has been closed."
  })
}

test "a visit is reserved once, even if the server crashes or its disk fails" {
  play(() => {
    (_, _, ceiling) = leaking_ceiling()
    (owner, call) = (landlord().with_header("idempotency-key", "once"), reserving(ceiling, 3, 10))
    _ = simulate(() => owner.post_call(call))
    owner.send(call)
    kill()
    start([])
    expect history(ceiling) == ["Wed 3 Mar, 10:00–12:00 confirmed"]
  })
}
