// Times are on Thursday 4 March, unless a test gives a day.
import calls { Seen }
import server/scenarios { move_clock }
import ./answers
import ./main { play }
import ./offers
import ./scenes {
  add_repair, agree_notice, answered, ask_about, at, card_of, cast, drop_request, history,
  hours_offered, landlord, offer, offered_times, reply, replying, reserve_at, set_details,
  suggested, tenant,
}
import ./suggestions

with scenarios

test "a tenant answers for their own flat, and a yes changes no ordinary offer" {
  play(() => {
    (house, al) = (cast(), tenant("al", 1))
    (ann, ceiling) = (copy house.ann, copy house.ceiling)
    offer(ann, 4, 9, 17)
    ask_about(ceiling, [at(10), at(18)])
    reply(ann, ceiling, :home)
    reply(al, ceiling, :key)
    reply(ann, ceiling, :home, index: 1)
    set_details(ceiling, "Lee")
    expect answered(ann, ceiling) == "key home" and answered(house.bo, ceiling) == "- -"
    expect hours_offered(ann) == ["09:00–17:00 home"]

    call = replying(ann, ceiling, :no)
    expect house.cy.send(call) fails e and e.kind is :not_found
    expect landlord().send(call) fails e and e.kind is :forbidden
    for index in [-1, 2] {
      expect reply(ann, ceiling, :no, index: index) fails e and e.kind is :not_found
    }
  })
}

test "asking again starts with no answers, and refuses one from an old screen" {
  play(() => {
    house = cast()
    ask_about(house.ceiling, [at(10)])
    for resident in [house.ann, house.bo] { reply(resident, house.ceiling, :key) }
    from_an_old_screen = replying(house.ann, house.ceiling, :key)
    ask_about(house.ceiling, [at(10)])
    expect house.ann.send(from_an_old_screen) fails e and e.message == "That request has ended."
    expect answered(house.ann, house.ceiling) == "-" and answered(house.bo, house.ceiling) == "-"
  })
}

test "a flat can answer until its own notice rules the time out, whatever its neighbour's is" {
  play(() => {
    house = cast()
    agree_notice(house.bo, 2, 48)
    ask_about(house.ceiling, [at(10), at(14)])
    reply(house.bo, house.ceiling, :home)
    earlier = card_of(house.ann, house.ceiling)
    move_clock(26h)
    expect reply(house.bo, house.ceiling, :no) fails e and e.message.contains("too late")
    expect card_of(house.bo, house.ceiling).times.map(it => it.may_answer) == [false, true]
    expect answered(house.bo, house.ceiling) == "home -"
    expect card_of(house.ann, house.ceiling) == earlier
    reply(house.ann, house.ceiling, :home)
  })
}

test "a no takes those hours out of the offers, and leaves a visit just its own" {
  play(() => {
    (ann, wiring) = (cast().ann, add_repair("Wiring", [1], minutes: 360))
    offer(ann, 4, 7, 12)
    offer(ann, 4, 12, 19, entry: :key)
    ask_about(wiring, [at(9)])
    (lock, bell) = (add_repair("Lock", [1]), add_repair("Bell", [1], minutes: 60))
    _ = (reserve_at(lock, 4, 8), reserve_at(bell, 4, 12))
    reply(ann, wiring, :no)
    left = hours_offered(ann)
    expect left == ["07:00–09:00 home", "09:00–10:00 home", "12:00–13:00 key", "15:00–19:00 key"]
    expect offered_times(ann).map(it => it.is_for_one_visit) == [false, true, true, false]
    expect history(lock) + history(bell)
      == ["Thu 4 Mar, 08:00–10:00 confirmed", "Thu 4 Mar, 12:00–13:00 confirmed"]
    reply(ann, wiring, :home)
    expect hours_offered(ann) == left
  })
}

test "withdrawing or taking back an offer drops the flat's yeses that overlap it, and no other answer" {
  withdraws = each(false, true)
  play(() => {
    house = cast()
    (ann, lock) = (copy house.ann, add_repair("Lock", [1]))
    ask_about(house.ceiling, [at(9), at(12)])
    ask_about(lock, [at(11)])
    reply(ann, lock, :no)
    for index in 0..2 {
      for resident in [house.ann, house.bo] { reply(resident, house.ceiling, :key, index: index) }
    }

    offer(ann, 4, 10, 12)
    if withdraws {
      ann.send(Server.answers.withdraw(reserve_at(house.tap, 4, 10), ""))
    } else {
      ann.send(Server.offers.take_back(Seen.of(offered_times(ann)[0])))
    }

    expect answered(ann, house.ceiling) == "- key" and answered(ann, lock) == "no"
    expect answered(house.bo, house.ceiling) == "key key"
  })
}

test "taking back part of a visit's hours drops the yeses that overlap the rest of it" {
  play(() => {
    house = cast()
    ask_about(house.ceiling, [at(11)])
    reply(house.ann, house.ceiling, :home)
    offer(house.ann, 4, 10, 12)
    house.ann.send(Server.answers.set_entry(reserve_at(house.tap, 4, 10), :key))
    offer(house.ann, 4, 10, 11, entry: :key)
    house.ann.send(Server.offers.take_back(Seen.of(offered_times(house.ann)[0])))
    expect answered(house.ann, house.ceiling) == "-"
  })
}

test "while a no stands, its time isn't suggested or reserved for that repair, even if it's offered" {
  play(() => {
    house = cast()
    ask_about(house.tap, [at(10)])
    reply(house.ann, house.tap, :no)
    for resident in [house.ann, house.bo] { offer(resident, 4, 10, 13) }
    expect suggested(house.tap) == ["Thu 4 Mar 10:30", "Thu 4 Mar 11:00"]
    expect reserve_at(house.tap, 4, 10) fails e and e.message == "Flat 1 has said no to that time."
    expect suggested(house.ceiling)[0] == "Thu 4 Mar 10:00"

    drop_request(house.ann, house.tap)
    _ = reserve_at(house.tap, 4, 10)
  })
}

fn hinted(repair_id: Str) -> List<Text> {
  landlord()
    .send(Server.suggestions.for_repair(repair_id, none)).hints
    .filter_map(hint => Text("{hint.flat}: {(try hint.if_offered).hours_text()}"))
}

test "while a no stands, no hint asks that flat about any part of its time" {
  play(() => {
    (house, pipe) = (cast(), add_repair("Pipe", [1, 2], minutes: 60))
    wiring = add_repair("Wiring", [1, 3])
    offer(house.ann, 4, 9, 17)
    expect hinted(house.ceiling) == ["2: 09:00–11:00"]
    ask_about(house.ceiling, [at(9)])
    reply(house.bo, house.ceiling, :no)
    expect hinted(house.ceiling) == ["2: 11:00–13:00"] and hinted(pipe) == ["2: 11:00–12:00"]
    expect hinted(wiring) == ["3: 09:00–11:00"]

    ask_about(house.ceiling, [at(14)])
    expect hinted(house.ceiling) == ["2: 09:00–11:00"]
  })
}
