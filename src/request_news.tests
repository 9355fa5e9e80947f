// Who is mailed about a request.
import server/scenarios { checkpoint, move_clock, set_peer, wait }
import ../share/answer { Answer }
import ./main { play }
import ./repairs
import ./scenes {
  End, agree_notice, ask_about, at, card_of, cast, end_request, landlord, mails_to, offer,
  once_mail_has_gone, reply, reserve_at, set_details, tenant,
}

with scenarios

test "each tenant of the flats gets one mail with the details and times, whenever they're asked" {
  play(() => {
    (house, _) = (cast(), tenant("al", 1))
    set_details(house.ceiling, "Sam", note: "Water off")
    for _ in 0..2 {
      since = once_mail_has_gone()
      ask_about(house.ceiling, [at(10), at(14, day: 5)])
      for name in ["ann", "al", "bo"] {
        expect mails_to(name, since) is [letter]
          and letter.contains("Ceiling (Flat 1, Flat 2)\nWho's coming: Sam\nWater off")
          and letter.contains("Thu 4 Mar, 10:00–12:00\nFri 5 Mar, 14:00–16:00")
      }

      for name in ["cy", "landlord"] { expect mails_to(name, since).is_empty() }
    }
  })
}

test "those who were asked get one mail when a request ends, unless its times have passed" {
  (end, has_passed) = (each(End.all), each(false, true))
  play(() => {
    house = cast()
    ask_about(house.ceiling, [at(10, day: 3), at(10)])
    since = once_mail_has_gone()
    request_id = card_of(house.ann, house.ceiling).id
    move_clock(if has_passed { 75h } else { 74h })
    end_request(end, house.ceiling, request_id)
    for name in ["ann", "bo"] {
      if has_passed or (name == "bo" and end is :bo_leaves) {
        expect mails_to(name, since).is_empty()
      } else {
        expect mails_to(name, since) is [letter]
          and letter.contains("The request about these times for Ceiling has ended")
          and letter.contains("Wed 3 Mar, 10:00–12:00\nThu 4 Mar, 10:00–12:00")
      }
    }

    expect mails_to("cy", since).all(it => it.contains("Please offer"))
    expect mails_to("landlord", since).is_empty()
  })
}

test "a request that ends with a reservation only gets the visit's mail" {
  play(() => {
    house = cast()
    offer(house.ann, 5, 9, 17)
    ask_about(house.tap, [at(10)])
    since = once_mail_has_gone()
    _ = reserve_at(house.tap, 5, 9)
    expect mails_to("ann", since) is [letter] and letter.contains("This visit is confirmed.")
  })
}

test "a mail that's held up doesn't ask about a request that has ended" {
  play(() => {
    house = cast()
    wait(30s)
    set_peer("smtp", :down)
    ask_about(house.tap, [at(10)])
    ask_about(house.tap, [at(14)])
    wait(5m)
    set_peer("smtp", :ok)
    since = checkpoint()
    wait(20m)
    expect mails_to("ann", since) is [letter] and letter.contains("Thu 4 Mar, 14:00–16:00")
  })
}

fn readiness(repair_id: Str) -> List<Bool> {
  request = landlord().send(Server.repairs.one(repair_id)).request else panic("no request")
  request.times.map(it => it.is_ready)
}

test "the landlord gets one mail when an answer makes a time ready, and the tenants get none" {
  play(() => {
    house = cast()
    offer(house.ann, 4, 9, 17)
    ask_about(house.ceiling, [at(10), at(14, day: 5)])
    since = once_mail_has_gone()
    reply(house.bo, house.ceiling, :key, index: 1)
    expect readiness(house.ceiling) == [false, false] and mails_to("landlord", since).is_empty()

    reply(house.bo, house.ceiling, :key)
    for resident in [house.ann, house.bo] { reply(resident, house.ceiling, :home) }
    expect readiness(house.ceiling) == [true, false]
    expect mails_to("landlord", since) is [letter]
      and letter.contains("These times are ready.")
      and letter.contains("Thu 4 Mar, 10:00–12:00")
      and not letter.contains("Fri")

    reply(house.ann, house.ceiling, :home, index: 1)
    expect mails_to("landlord", since) is [_, second] and second.contains("Fri 5 Mar, 14:00–16:00")
    for name in ["ann", "bo", "cy"] { expect mails_to(name, since).is_empty() }
  })
}

test "the landlord gets one mail once every time has a no, and another if a flat relents" {
  play(() => {
    house = cast()
    offer(house.ann, 4, 9, 13)
    ask_about(house.ceiling, [at(10), at(14)])
    since = once_mail_has_gone()
    reply(house.bo, house.ceiling, :no)
    expect mails_to("landlord", since).is_empty()
    for resident in [house.ann, house.bo] { reply(resident, house.ceiling, :no, index: 1) }
    expect mails_to("landlord", since) is [letter]
      and letter.contains("Every time that you asked about has a no.")

    reply(house.bo, house.ceiling, :key)
    expect mails_to("landlord", since) is [_, second] and second.contains("These times are ready.")
  })
}

test "a time that notice or another visit rules out isn't ready, and the landlord isn't mailed" {
  is_too_soon = each(false, true)
  play(() => {
    house = cast()
    agree_notice(house.bo, 2, 48)
    offer(house.ann, 4, 11, 13)
    since = once_mail_has_gone()
    expect ask_about(house.ceiling, [at(14, day: 2), at(10)]) fails _
    for name in ["ann", "bo"] { expect mails_to(name, since).is_empty() }

    ask_about(house.ceiling, [at(10)])
    reply(house.bo, house.ceiling, :home)
    if is_too_soon { move_clock(26h) } else { _ = reserve_at(house.tap, 4, 11) }
    reply(house.ann, house.ceiling, :home)
    expect readiness(house.ceiling) == [false] and mails_to("landlord", since).is_empty()
  })
}

test "a mail that's held up doesn't call a time ready once it isn't" {
  play(() => {
    house = cast()
    ask_about(house.tap, [at(10), at(14)])
    wait(30s)
    set_peer("smtp", :down)
    for answer in [Answer.key, :no] { reply(house.ann, house.tap, answer) }
    wait(5m)
    set_peer("smtp", :ok)
    since = checkpoint()
    wait(20m)
    expect mails_to("landlord", since) is [letter] and letter.contains("no time is ready")
  })
}
