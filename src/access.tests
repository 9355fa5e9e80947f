import calls { ExportCall, Seen }
import json
import server/access_test { Customer }
import server/request_search
import server/scenarios { TestClient, anonymous, checkpoint, wait }
import server/two_worlds
import ../share/answer { Answer }
import ../share/job { Job }
import ./account
import ./answers
import ./main { play }
import ./notice
import ./offers { NewOffer }
import ./people
import ./repairs
import ./requests
import ./agenda
import ./calendar
import ./house_settings
import ./record
import ./request_cards
import ./scenes {
  add_repair, agree_notice, ask_about, asking, at, card_of, id_of, landlord, leaking_ceiling,
  mails_to, march, move_out, offer, offered_times, once_mail_has_gone, reply, replying, reserve_at,
  reserving, saved_rows, tenant, terms, visits_of,
}

// This fails if a tenant can see or change what's another flat's, or use what's only for the
// landlord. It finds each export by itself.
test "each route keeps flats apart" with scenarios {
  set_time_limit(5m)
  access_test.run(play, set_up_flat, [
    :shared("/_calls/reset/*"),
    :shared("/_calls/house_settings/details"),
  ])
}

// That test can't try a call that only works once as someone else, or tell what someone who has
// left could do before. So here outsiders send each such call just before its rightful sender does.
test "a neighbour and someone who has left are refused the calls that only work once"
    with scenarios {
  play(() => {
    (owner, ann, bo, al) = (landlord(), tenant("ann", 1), tenant("bo", 2), tenant("al", 1))
    owner.send(Server.people.move_out(id_of("al")))
    tap = add_repair("Tap", [1])
    offer(ann, 3, 9, 17)

    for hour in [9, 12] {
      works_only_for(owner, reserving(tap, 3, hour), [ann, bo], al)
    }

    visit = copy visits_of(tap)[1].id
    works_only_for(ann, Server.answers.say_yes(visit), [bo, owner], al)
    works_only_for(ann, Server.answers.set_entry(visit, :key), [bo, owner], al)
    works_only_for(ann, Server.answers.withdraw(visit, ""), [bo, owner], al)
    works_only_for(owner, Server.answers.cancel(reserve_at(tap, 3, 15), ""), [ann, bo], al)
    works_only_for(ann, Server.offers.take_back(Seen.of(offered_times(ann)[0])), [bo, owner], al)

    works_only_for(owner, asking(tap, [at(10)]), [ann, bo], al)
    works_only_for(ann, replying(ann, tap, :key), [bo, owner], al)
    works_only_for(owner, Server.requests.drop(tap, card_of(ann, tap).id), [ann, bo], al)

    owner.send(Server.notice.propose(1, 4))
    works_only_for(ann, Server.notice.decline(Seen.of(terms(ann, 1))), [bo], al)
    owner.send(Server.notice.propose(1, 6))
    works_only_for(ann, Server.notice.accept(Seen.of(terms(ann, 1))), [bo], al)

    works_only_for(owner, Server.people.invite(1, "di", "di@example.com"), [ann, bo], al)
    works_only_for(owner, Server.people.cancel_invitation(id_of("di")), [ann, bo], al)
    works_only_for(owner, Server.people.move_out(id_of("ann")), [ann, bo], al)
  })
}

fn works_only_for(
  sender: TestClient,
  call: ExportCall<()>,
  others: [TestClient],
  leaver: TestClient,
) {
  before = saved_rows()
  for other in others {
    expect other.send(call) fails e and e.kind is :forbidden | :not_found
  }

  for outsider in [leaver, anonymous()] {
    expect outsider.send(call) fails e and e.kind is :signed_out
  }

  expect saved_rows() == before
  sender.send(call)
  expect saved_rows() != before
}

test "someone who has moved out loses all that they could see, and is mailed no more"
    with scenarios {
  play(() => {
    (ann, _, ceiling) = leaking_ceiling()
    al = tenant("al", 1)
    _ = reserve_at(ceiling, 3, 10)
    expect read_everything(al).all(status => status == 200)
    move_out("al")
    since = checkpoint()
    expect read_everything(al).all(status => status == 401)
    expect anonymous().send(Server.account.sign_in("al@example.com", "a-password")) fails _

    offer(ann, 4, 14, 17)
    _ = reserve_at(ceiling, 4, 14)
    wait(30s)
    expect not since.outgoing_calls("MAIL ann@example.com").is_empty()
    expect since.outgoing_calls("MAIL al@example.com").is_empty()
  })
}

fn read_everything(person: TestClient) -> List<Int> {
  [
    person.post_call(Server.account.me()),
    person.post_call(Server.agenda.mine()),
    person.post_call(Server.calendar.week(none)),
    person.post_call(Server.house_settings.details()),
    person.post_call(Server.notice.list()),
    person.post_call(Server.people.tenants()),
    person.post_call(Server.record.mine()),
    person.post_call(Server.request_cards.mine()),
  ].map(reply => reply.status())
}

// This sends generated requests, moves the clock and restarts the server.
test "no request breaks a rule or panics" (seed: request_search.Seed) with scenarios {
  set_time_limit(10m)
  request_search.run(play, seed, set_up_flat)
}

// The next tests play a scene twice, changing only a secret, and fail if any route then sends an
// outsider something different.
test "a neighbour can't tell when a flat is in or out, even with a repair that needs both"
    with scenarios {
  set_time_limit(5m)
  two_worlds.run(play, worlds => {
    (ann, bo, _) = leaking_ceiling()
    away = NewOffer { day: march(2), from: 600, to: 1200, entry: :key }
    _ = worlds.secretly(
      owner: bo,
      outsiders: [ann, anonymous()],
      () => bo.post_call(Server.offers.add(away)),
    )
    offer(ann, 2, 10, 20)
    take_back_last_offer(ann)
  })
}

test "a neighbour can't tell how a flat lets someone in" with scenarios {
  set_time_limit(5m)
  two_worlds.run(play, worlds => {
    (ann, bo, ceiling) = leaking_ceiling()
    visit = reserve_at(ceiling, 3, 10)
    _ = worlds.secretly(
      owner: bo,
      outsiders: [ann],
      () => bo.post_call(Server.answers.set_entry(visit, :home)),
    )
    take_back_last_offer(ann)
  })
}

test "a neighbour can't tell that a flat has lent its key, even by withdrawing" with scenarios {
  set_time_limit(5m)
  withdraws = each(false, true)
  two_worlds.run(play, worlds => {
    (ann, bo, ceiling) = leaking_ceiling()
    (shared, own) = (reserve_at(ceiling, 3, 10), reserve_at(add_repair("Tap", [1]), 4, 14))
    since = once_mail_has_gone()
    _ = worlds.secretly(owner: ann, outsiders: [bo], () => {
      ann.send(Server.answers.set_entry(own, :key))
      ann.post_call(Server.answers.set_entry(shared, :key))
    })

    if withdraws { bo.send(Server.answers.withdraw(shared, "")) }
    expect mails_to("bo", since).is_empty()
    take_back_last_offer(bo)
  })
}

// Bo's yes makes the time ready, his no leaves it with a no, and his notice may rule it out.
test "a neighbour can't tell what a flat has answered, or its notice, even by answering"
    with scenarios {
  set_time_limit(10m)
  secret = each(some(Answer.key), some(Answer.no), none)
  two_worlds.run(play, worlds => {
    (ann, bo, ceiling) = leaking_ceiling()
    _ = reserve_at(ceiling, 3, 10)
    ask_about(ceiling, [at(10)])
    if secret is none { bo.send(Server.notice.propose(2, 96)) }
    (owner, since) = (landlord(), once_mail_has_gone())
    if secret is some(answer) {
      call = replying(bo, ceiling, answer)
      _ = worlds.secretly(owner: bo, outsiders: [ann], () => bo.post_call(call))
    } else {
      call = Server.notice.accept(Seen.of(terms(owner, 2)))
      _ = worlds.secretly(owner: owner, outsiders: [ann], () => owner.post_call(call))
    }

    reply(ann, ceiling, :home)
    expect mails_to("ann", since).is_empty()
    take_back_last_offer(ann)
  })
}

test "a neighbour can't tell why a flat withdrew" with scenarios {
  set_time_limit(5m)
  two_worlds.run(play, worlds => {
    (ann, bo, ceiling) = leaking_ceiling()
    visit = reserve_at(ceiling, 3, 10)
    _ = worlds.secretly_either(
      owner: bo,
      outsiders: [ann],
      () => bo.post_call(Server.answers.withdraw(visit, "I'm in hospital.")),
      () => bo.post_call(Server.answers.withdraw(visit, "I'm on holiday.")),
    )
    take_back_last_offer(ann)
  })
}

test "a neighbour can't tell what a flat's own repair is, or when its visit is" with scenarios {
  set_time_limit(5m)
  two_worlds.run(play, worlds => {
    (ann, _, _) = leaking_ceiling()
    owner = landlord()
    added = worlds.secretly_either(
      owner: owner,
      outsiders: [ann],
      () => owner.post_call(Server.repairs.add(Job { title: "Damp", flats: [2] })),
      () => owner.post_call(Server.repairs.add(Job { title: "Mice", flats: [2] })),
    )
    repair_id = json.decode<Text>(added.body)
    _ = worlds.secretly_either(
      owner: owner,
      outsiders: [ann],
      () => owner.post_call(reserving(repair_id, 3, 10)),
      () => owner.post_call(reserving(repair_id, 4, 8)),
    )
    expect ann.send(reserving(repair_id, 3, 10)) fails e and e.kind is :forbidden
    take_back_last_offer(ann)
  })
}

test "a neighbour can't tell what a tenant's email address is" with scenarios {
  set_time_limit(5m)
  two_worlds.run(play, worlds => {
    (owner, bo) = (landlord(), tenant("bo", 2))
    _ = worlds.secretly_either(
      owner: owner,
      outsiders: [bo, anonymous()],
      () => owner.post_call(Server.people.invite(1, "Ann", "ann@example.com")),
      () => owner.post_call(Server.people.invite(1, "Ann", "amy@example.com")),
    )
    offer(bo, 3, 9, 12)
    take_back_last_offer(bo)
    cancelling = Server.people.cancel_invitation(id_of("Ann"))
    expect bo.send(cancelling) fails e and e.kind is :forbidden
    expect anonymous().send(cancelling) fails e and e.kind is :signed_out
  })
}

// two_worlds can't make up this call by itself.
fn take_back_last_offer(resident: TestClient) {
  last = offered_times(resident).last() else panic("nothing is on offer")
  resident.send(Server.offers.take_back(Seen.of(last)))
}

// This is called for each of two flats, on one server.
fn set_up_flat(name: Str) -> Customer {
  flat: Flat = if name == access_test.names[0] { 1 } else { 2 }
  (resident, signed_out, leaver) =
    (tenant(name, flat), tenant("old-{name}", flat), tenant("left-{name}", flat))
  expect signed_out.post("/_calls/sign_out", "").status() == 204
  offer(resident, 2, 9, 17)
  resident.send(Server.offers.take_back(Seen.of(offered_times(resident)[0])))
  offer(resident, 3, 9, 17)
  agree_notice(resident, flat, 12)
  tap = add_repair("Tap for {name}", [flat])
  resident.send(Server.answers.withdraw(reserve_at(tap, 3, 9), "From {name}"))
  resident.send(Server.answers.set_entry(reserve_at(tap, 3, 12), :key))
  ask_about(tap, [at(10), at(14)])
  reply(resident, tap, :key)
  owner = landlord()
  owner.send(Server.notice.propose(flat, 4))
  Customer {
    people: [resident],
    staff: [copy owner],
    staff_only: [
      "/_calls/answers/cancel",
      "/_calls/booking/*",
      "/_calls/repairs/*",
      "/_calls/requests/*",
      "/_calls/suggestions/*",
      "/_calls/people/* except /_calls/people/tenants",
      "/_calls/house_settings/* except /_calls/house_settings/details",
    ],
    refused: [(signed_out, "/_calls/account/me")],
    leavers: [(leaver, owner.new_call(Server.people.move_out(id_of("left-{name}"))))],
  }
}
