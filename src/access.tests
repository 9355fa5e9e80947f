import calls { Seen }
import server/access_test { Customer }
import server/request_search
import server/scenarios { TestClient, anonymous }
import server/two_worlds
import ./account { landlord }
import ./answers
import ./booking { leaking_ceiling, reserve_at }
import ./main { play }
import ./notice { agree_notice }
import ./offers { NewOffer, march, offer, offered_times }
import ./people { id_of, tenant }
import ./repairs { add_repair }

// This fails if a tenant can see or change what's another flat's, or use what's only for the
// landlord. It finds each export by itself.
test "each route keeps flats apart" with scenarios {
  set_time_limit(5m)
  access_test.run(play, set_up_flat, [
    :shared("/_calls/reset/*"),
    :shared("/_calls/house_settings/details"),
  ])
}

// This sends generated requests, moves the clock and restarts the server.
test "no request breaks a rule or panics" (seed: request_search.Seed) with scenarios {
  set_time_limit(10m)
  request_search.run(play, seed, set_up_flat)
}

// The next tests play a scene twice, changing only a secret, and fail if any route then sends an
// outsider something different.
test "a neighbour can't tell when a flat is in or out, even with a repair that needs both"
    with scenarios {
  set_time_limit(5m)
  two_worlds.run(play, worlds => {
    (ann, bo, _) = leaking_ceiling()
    away = NewOffer { day: march(2), from: 600, to: 1200, entry: :key }
    _ = worlds.secretly(
      owner: bo,
      outsiders: [ann, anonymous()],
      () => bo.post_call(Server.offers.add(away)),
    )
    offer(ann, 2, 10, 20)
    take_back_last_offer(ann)
  })
}

test "a neighbour can't tell how a flat lets someone in" with scenarios {
  set_time_limit(5m)
  two_worlds.run(play, worlds => {
    (ann, bo, ceiling) = leaking_ceiling()
    visit = reserve_at(ceiling, 3, 10)
    _ = worlds.secretly(
      owner: bo,
      outsiders: [ann],
      () => bo.post_call(Server.answers.set_entry(visit, :home)),
    )
    take_back_last_offer(ann)
  })
}

test "a neighbour can't tell why a flat withdrew" with scenarios {
  set_time_limit(5m)
  two_worlds.run(play, worlds => {
    (ann, bo, ceiling) = leaking_ceiling()
    visit = reserve_at(ceiling, 3, 10)
    _ = worlds.secretly_either(
      owner: bo,
      outsiders: [ann],
      () => bo.post_call(Server.answers.withdraw(visit, "I'm in hospital.")),
      () => bo.post_call(Server.answers.withdraw(visit, "I'm on holiday.")),
    )
    take_back_last_offer(ann)
  })
}

test "a neighbour can't tell what a tenant's email address is" with scenarios {
  set_time_limit(5m)
  two_worlds.run(play, worlds => {
    (owner, bo) = (landlord(), tenant("bo", 2))
    _ = worlds.secretly_either(
      owner: owner,
      outsiders: [bo, anonymous()],
      () => owner.post_call(Server.people.invite(1, "Ann", "ann@example.com")),
      () => owner.post_call(Server.people.invite(1, "Ann", "amy@example.com")),
    )
  })
}

// two_worlds can't make up this call by itself.
fn take_back_last_offer(resident: TestClient) {
  last = offered_times(resident).last() else panic("nothing is on offer")
  resident.send(Server.offers.take_back(Seen.of(last)))
}

// This is called for each of two flats, on one server.
fn set_up_flat(name: Str) -> Customer {
  flat: Flat = if name == access_test.names[0] { 1 } else { 2 }
  (resident, signed_out, leaver) =
    (tenant(name, flat), tenant("old-{name}", flat), tenant("left-{name}", flat))
  expect signed_out.post("/_calls/sign_out", "").status() == 204
  offer(resident, 2, 9, 17)
  resident.send(Server.offers.take_back(Seen.of(offered_times(resident)[0])))
  offer(resident, 3, 9, 17)
  agree_notice(resident, flat, 12)
  tap = add_repair("Tap for {name}", [flat])
  resident.send(Server.answers.withdraw(reserve_at(tap, 3, 9), "From {name}"))
  resident.send(Server.answers.set_entry(reserve_at(tap, 3, 12), :key))
  owner = landlord()
  owner.send(Server.notice.propose(flat, 4))
  Customer {
    people: [resident],
    staff: [copy owner],
    staff_only: [
      "/_calls/answers/cancel",
      "/_calls/booking/*",
      "/_calls/repairs/*",
      "/_calls/suggestions/*",
      "/_calls/people/* except /_calls/people/tenants",
      "/_calls/house_settings/* except /_calls/house_settings/details",
    ],
    refused: [(signed_out, "/_calls/account/me")],
    leavers: [(leaver, owner.new_call(Server.people.move_out(id_of("left-{name}"))))],
  }
}
