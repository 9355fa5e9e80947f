// The server's clock may be wrong for a while, and then be put right.
import server/scenarios { TestClient, move_clock }
import ./agenda
import ./answers
import ./main { play }
import ./record
import ./repairs
import ./scenes {
  add_repair, cancel, history, landlord, leaking_ceiling, mails_to, move_out, offer,
  once_mail_has_gone, reserve_at, set_details, set_flats, signed_in, tenant,
}

with scenarios

test "a visit still stands after a tenant has offered a time while the clock was fast" {
  play(() => {
    (ann, _, ceiling) = leaking_ceiling()
    visit = reserve_at(ceiling, 3, 10)
    move_clock(120h)
    offer(ann, 20, 9, 12)
    move_clock(-120h)
    expect history(ceiling) == ["Wed 3 Mar, 10:00–12:00 confirmed"]
    ann.send(Server.answers.withdraw(visit, ""))
    expect history(ceiling) == ["Wed 3 Mar, 10:00–12:00 called_off"]
  })
}

type Sequel = tenant_leaves | repair_is_closed | repair_is_edited | next_visit

test "setting the clock back doesn't bring back a visit that people have moved on from" {
  play(() => {
    (_, bo, ceiling) = leaking_ceiling()
    visit = reserve_at(ceiling, 3, 10)
    move_clock(51h)
    match each(Sequel.all) {
      :tenant_leaves => move_out("ann")
      :repair_is_closed => landlord().send(Server.repairs.set_closed(ceiling, true))
      :repair_is_edited => set_flats(ceiling, [3])
      :next_visit => { _ = reserve_at(ceiling, 4, 14) }
    }

    move_clock(-1h)
    expect history(ceiling)[0] == "Wed 3 Mar, 10:00–12:00 over"
    expect bo.send(Server.agenda.mine()).coming.all(card => card.id != visit)
  })
}

test "a visit stays over if its details are edited while it seems over" {
  (worker, note) = each(("Lee", ""), ("Sam", "Water off"), ("Sam", ""))
  play(() => {
    offer(tenant("ann", 1), 4, 9, 17, entry: :key)
    (tap, lock) = (add_repair("Tap", [1]), add_repair("Lock", [1]))
    set_details(tap, "Sam")
    _ = (reserve_at(tap, 4, 10), reserve_at(lock, 4, 14))
    move_clock(96h)
    set_details(tap, worker, note: note)
    move_clock(-96h)
    status = if worker == "Sam" and note == "" { "confirmed" } else { "over" }
    expect history(tap) == ["Thu 4 Mar, 10:00–12:00 {status}"]
    expect history(lock) == ["Thu 4 Mar, 14:00–16:00 confirmed"]
  })
}

test "a tenant who was invited while the clock was fast is told when a visit is off" {
  play(() => {
    move_clock(240h)
    ann = tenant("ann", 1)
    move_clock(-240h)
    offer(ann, 3, 9, 12)
    visit = reserve_at(add_repair("Tap", [1]), 3, 9)
    since = once_mail_has_gone()
    cancel(visit)
    expect mails_to("ann", since) is [letter] and letter.contains("This visit is off")
    expect ann.send(Server.agenda.mine()).called_off.size == 1
  })
}

test "a tenant who was invited while the clock was slow can't read why the last one withdrew" {
  play(() => {
    (ann, _, ceiling) = leaking_ceiling()
    ann.send(Server.answers.withdraw(reserve_at(ceiling, 3, 10), "I'm in hospital."))
    move_out("ann")
    move_clock(-1h)
    expect tenant("di", 1).send(Server.record.mine()).visits.is_empty()
  })
}

type Fate = withdrawn | cancelled | moved | neighbour_left | held

test "a tenant's record has what ended after their invitation, and nothing from before it" {
  set_time_limit(5m)
  (fate, is_invited_first) = (each(Fate.all), each(true, false))
  error = each(-240h, -1h, 0s, 1h, 240h)

  // By that clock the visit is over already, and nothing later says that it was still to be held.
  is_taken_for_over = fate is :held and error == 240h
  play(() => {
    (_, bo, ceiling) = leaking_ceiling()
    visit = reserve_at(ceiling, 3, 10)
    if not is_invited_first { end_visit(fate, bo, ceiling, visit) }
    move_clock(error)
    _ = tenant("al", 1)
    move_clock(-error)
    if is_invited_first { end_visit(fate, bo, ceiling, visit) }
    is_listed = signed_in("al").send(Server.record.mine()).visits.any(row => row.id == visit)
    expect is_listed == (is_invited_first and not is_taken_for_over)
  })
}

fn end_visit(fate: Fate, neighbour: TestClient, repair_id: Str, visit: Str) {
  match fate {
    :withdrawn => neighbour.send(Server.answers.withdraw(visit, ""))
    :cancelled => cancel(visit)
    :moved => { _ = reserve_at(repair_id, 4, 14) }
    :neighbour_left => move_out("bo")
    :held => {
      move_clock(51h)
      landlord().send(Server.repairs.set_closed(repair_id, true))
    }
  }
}
