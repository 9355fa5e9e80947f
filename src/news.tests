import server/scenarios { checkpoint, kill, set_peer, start, wait }
import ./answers
import ./letters { Letter }
import ./main { play }
import ./offers { NewOffer }
import ./people
import ./repairs
import ./scenes {
  add_repair, history, landlord, leaking_ceiling, letters_to, mails_to, march, offer,
  once_mail_has_gone, reserve_at, reserved_leak, set_flats, tenant, ways_in,
}

with scenarios

test "a new repair asks its flats for times, and nobody else" {
  play(() => {
    _ = (tenant("ann", 1), tenant("cy", 3))
    since = checkpoint()
    _ = add_repair("Ceiling\r\nBcc: cy@example.com", [1, 2])
    expect mails_to("ann", since) is [letter] and letter.contains("It takes 2 hours. Please offer")
    expect mails_to(each("cy", "landlord"), since).is_empty()
  })
}

test "a flat that's added to a repair is asked for times, and the others aren't asked again" {
  play(() => {
    (_, _, ceiling) = leaking_ceiling()
    _ = tenant("cy", 3)
    since = once_mail_has_gone()
    set_flats(ceiling, [1, 3])
    expect mails_to("cy", since).size == 1 and mails_to("ann", since).is_empty()
  })
}

test "each tenant is told of a visit, with only their own way in, even across a restart" {
  play(() => {
    (_, _, ceiling) = leaking_ceiling()
    since = once_mail_has_gone()
    _ = reserve_at(ceiling, 3, 10)
    kill()
    start([])
    letter = mails_to("ann", since).last() else panic("no mail")
    expect letter.contains("Wed 3 Mar, 10:00–12:00") and letter.contains("This visit is confirmed.")
    expect letter.contains("Flat 1: someone will be home") and not letter.contains("key")
    expect mails_to("bo", since).any(it => it.contains("Flat 2: use the key"))
  })
}

test "a withdrawal is mailed to everyone else, and its reason to the landlord" {
  play(() => {
    (_, bo, ceiling) = leaking_ceiling()
    visit = reserve_at(ceiling, 3, 10)
    since = once_mail_has_gone()
    bo.send(Server.answers.withdraw(visit, "I'm on nights."))
    expect mails_to("landlord", since) is [full]
      and full.contains("bo withdrew for Flat 2: “I'm on nights.”")
    expect mails_to("ann", since) is [brief]
      and brief.contains("This visit is off")
      and not brief.contains("nights")
    expect mails_to("bo", since).is_empty()
  })
}

test "a changed time asks for a yes, and the last yes is mailed as a confirmation" {
  play(() => {
    (ann, bo, ceiling) = leaking_ceiling()
    _ = reserve_at(ceiling, 3, 10)
    since = once_mail_has_gone()
    visit = reserve_at(ceiling, 4, 14)
    expect mails_to("ann", since).count(it => it.contains("This is a new time.")) == 1
    ann.send(Server.answers.say_yes(visit))
    expect mails_to("landlord", since).is_empty()
    bo.send(Server.answers.say_yes(visit))
    expect mails_to("landlord", since) is [letter] and letter.contains("This visit is confirmed.")
  })
}

test "the landlord is told when the key may no longer be used" {
  play(() => {
    (_, bo, ceiling) = leaking_ceiling()
    _ = reserve_at(ceiling, 3, 10)
    since = once_mail_has_gone()
    offer(bo, 3, 8, 18, entry: :key)
    expect mails_to("landlord", since).is_empty()
    offer(bo, 3, 8, 18, entry: :home)
    expect mails_to("landlord", since) is [letter]
      and letter.contains("Flat 2: someone will be home")
    expect mails_to("ann", since).is_empty()
  })
}

test "a weekly offer that changes two visits' way in is mailed to the landlord once for each" {
  play(() => {
    (house, lock) = (reserved_leak(), add_repair("Lock", [1]))
    offer(house.ann, 11, 9, 17)
    _ = reserve_at(lock, 11, 10)
    since = once_mail_has_gone()
    weekly = NewOffer { day: march(4), from: 9 * 60, to: 17 * 60, entry: :key, weeks: 2 }
    house.ann.send(Server.offers.add(weekly))
    expect history(house.leak) + history(lock)
      == ["Thu 4 Mar, 10:00–12:00 confirmed", "Thu 11 Mar, 10:00–12:00 confirmed"]
    expect ways_in(house.leak) + ways_in(lock) == ["use the key", "use the key"]

    letters = letters_to("landlord", since)
    expect letters.map(it => copy it.subject).sorted()
      == ["Confirmed: Leak, Thu 4 Mar, 10:00–12:00", "Confirmed: Lock, Thu 11 Mar, 10:00–12:00"]
    expect letters.all(it => it.text.contains("Flat 1: use the key"))
    expect mails_to("ann", since).is_empty()
  })
}

test "someone who hasn't accepted their invitation isn't told about the flat" {
  play(() => {
    landlord().send(Server.people.invite(1, "Ann", "typo@example.com"))
    since = once_mail_has_gone()
    _ = add_repair("Ceiling", [1])
    expect mails_to("typo", since).is_empty()
  })
}

test "a tenant is told of a visit once the relay is back, even if that takes days" {
  set_time_limit(5m)
  play(() => {
    offer(tenant("ann", 1), 20, 9, 12, entry: :key)
    tap = add_repair("Tap", [1])
    wait(30s)
    set_peer("smtp", :down)
    _ = reserve_at(tap, 20, 9)
    wait(80h)
    set_peer("smtp", :ok)
    since = checkpoint()
    wait(1h)
    expect mails_to("ann", since) is [letter] and letter.contains("Flat 1: use the key")
  })
}

test "a mail that's held up until its visit is over says so, and gives no way in" {
  set_time_limit(5m)
  play(() => {
    (_, tap) = (reserved_leak(), add_repair("Tap", [2]))
    wait(30s)
    set_peer("smtp", :down)
    _ = reserve_at(tap, 4, 14)
    wait(80h)
    set_peer("smtp", :ok)
    since = checkpoint()
    wait(1h)
    expect letters_to("bo", since) == [
      Letter {
        subject: "Over: Tap, Thu 4 Mar, 14:00–16:00",
        text: """
          Thu 4 Mar, 14:00–16:00
          Tap (Flat 2)

          This visit's time has passed.

          https://app.example

          """,
      },
    ]
  })
}

// A relay words a full mailbox or a sending limit as it does an unknown address.
test "a withdrawal reaches the landlord even if the relay refuses it at first" {
  play(() => {
    (_, bo, ceiling) = leaking_ceiling()
    visit = reserve_at(ceiling, 3, 10)
    wait(30s)
    set_peer("smtp", :status(each(451, 550, 552, 554)))
    bo.send(Server.answers.withdraw(visit, ""))
    wait(5m)
    set_peer("smtp", :ok)
    since = checkpoint()
    wait(1h)
    expect mails_to("landlord", since) is [letter] and letter.contains("This visit is off")
  })
}

test "nobody is asked for times while a repair is closed, and they are once it's reopened" {
  play(() => {
    (owner, _) = (landlord(), tenant("ann", 1))
    tap = add_repair("Tap", [2])
    owner.send(Server.repairs.set_closed(tap, true))
    since = checkpoint()
    set_flats(tap, [1, 2])
    expect mails_to("ann", since).is_empty()
    owner.send(Server.repairs.set_closed(tap, false))
    expect mails_to("ann", since) is [letter] and letter.contains("Please offer")
  })
}

test "a request for times that's held up isn't sent once its repair is closed" {
  play(() => {
    _ = tenant("ann", 1)
    set_peer("smtp", :down)
    tap = add_repair("Tap", [1])
    wait(30s)
    landlord().send(Server.repairs.set_closed(tap, true))
    set_peer("smtp", :ok)
    since = checkpoint()
    wait(20m)
    expect mails_to("ann", since).is_empty()
  })
}
