// The landlord adds a flat to a visit that's been reserved. Times are on Thursday 4 March.
import calls { Edit }
import test_tabs { css }
import server/scenarios {
  Checkpoint, TestClient, checkpoint, kill, move_clock, set_peer, start, wait,
}
import ../share/job { Job }
import ./agenda
import ./answers
import ./main { play }
import ./record
import ./repairs
import ./scenes {
  Leak, add_repair, agree_notice, ask_about, asked, at, cancel, edit_job, history, hours_offered,
  landlord, mails_to, move_out, offer, once_mail_has_gone, reply, reserve_at, reserved_leak,
  saved_rows, set_flats, tenant, ways_in,
}

with scenarios, test_tabs

fn sees_nothing(resident: TestClient) -> Bool {
  shown = resident.send(Server.agenda.mine())
  shown.coming.is_empty()
    and shown.called_off.is_empty()
    and shown.waiting.all(it => it.last_visit is none)
    and resident.send(Server.record.mine()).visits.is_empty()
}

fn nobody_is_mailed(since: Checkpoint) -> Bool {
  ["ann", "bo", "cy", "landlord"].all(name => mails_to(name, since).is_empty())
}

test "an added flat joins the same visit, and each tenant of its flats gets one mail" {
  play(() => {
    Leak { ann, bo, cy, leak, visit } = reserved_leak()
    _ = tenant("bea", 2)
    since = once_mail_has_gone()
    set_flats(leak, [1, 2])
    for name in ["bo", "bea"] {
      expect mails_to(name, since) is [letter]
        and letter.contains("Thu 4 Mar, 10:00–12:00")
        and letter.contains("Who's coming: Sam")
        and letter.contains("This visit is confirmed.")
        and letter.contains("Flat 2: use the key")
        and not letter.contains("will be home")
    }

    expect mails_to("ann", since) is [letter]
      and letter.contains("Flat 2 was added to this visit.")
      and not letter.contains("have changed")
      and not letter.contains("use the key")
    for name in ["cy", "landlord"] { expect mails_to(name, since).is_empty() }

    if each(false, true) {
      kill()
      start([])
    }

    expect history(leak) == ["Thu 4 Mar, 10:00–12:00 confirmed"]
    expect ways_in(leak) == ["someone will be home", "use the key"]
    expect bo.send(Server.agenda.mine()).coming is [card] and card.id == visit
    for person in [landlord(), ann, bo] {
      expect person.send(Server.record.mine()).visits is [row]
        and row.details == "Mon 1 Mar, 09:00: Flat 2 was added."
    }

    expect sees_nothing(cy) and cy.send(Server.agenda.mine()).waiting.is_empty()
  })
}

test "one mail covers the whole edit, and a lent key stays lent" {
  play(() => {
    Leak { ann, leak, visit, .. } = reserved_leak()
    ann.send(Server.answers.set_entry(visit, :key))
    since = once_mail_has_gone()
    edit_job(leak, job => { (job.flats, job.worker) = ([3, 1, 2], "Lee") })
    for name in ["ann", "bo", "cy"] {
      expect mails_to(name, since) is [letter]
        and letter.contains("Who's coming: Lee")
        and letter.contains("Flat 2 and Flat 3 were added") == (name == "ann")
        and letter.contains("The details of this visit have changed.") == (name == "ann")
    }

    expect ways_in(leak)
      == ["use the key, for this visit only", "use the key", "someone will be home"]
  })
}

test "both mails outlast a crash and a relay that's down, and say if the visit is off by then" {
  is_off = each(false, true)
  play(() => {
    Leak { cy, leak, visit, .. } = reserved_leak()
    wait(30s)
    set_peer("smtp", :down)
    set_flats(leak, [1, 2, 3])
    if is_off { cy.send(Server.answers.withdraw(visit, "I'm on nights.")) }
    kill()
    start([])
    wait(5m)
    set_peer("smtp", :ok)
    since = checkpoint()
    wait(20m)
    for name in ["ann", "bo"] {
      letters = mails_to(name, since)
      expect letters.size == if is_off { 2 } else { 1 }
      expect letters.count(it => it.contains("were added")) == if name == "ann" { 1 } else { 0 }
      for letter in letters {
        expect letter.contains("This visit is off") == is_off and not letter.contains("nights")
      }
    }
  })
}

test "an added flat can switch its way in, and withdraw" {
  play(() => {
    Leak { ann, bo, leak, visit, .. } = reserved_leak()
    set_flats(leak, [1, 2])
    since = once_mail_has_gone()
    bo.send(Server.answers.set_entry(visit, :home))
    expect mails_to("landlord", since) is [letter]
      and letter.contains("Flat 2: someone will be home")

    bo.send(Server.answers.withdraw(visit, ""))
    expect ann.send(Server.agenda.mine()).called_off.size == 1
    expect hours_offered(bo) == ["09:00–10:00 key", "12:00–17:00 key"]
    expect hours_offered(ann) == ["09:00–17:00 home"]
    expect landlord().send(Server.agenda.mine()).waiting is [waiting]
      and waiting.job.flats == [1, 2]
  })
}

test "an edit that does more than add flats, or isn't the landlord's, is refused whole" {
  play(() => {
    Leak { ann, leak, .. } = reserved_leak()
    ask_about(leak, [at(14, day: 5)])
    (since, before) = (once_mail_has_gone(), saved_rows())
    job = landlord().send(Server.repairs.one(leak)).plan.job
    wider = Job { ..job, flats: [1, 2] }
    for edited in [
      Job { ..wider, minutes: 180 },
      Job { ..wider, title: "Flood" },
      Job { ..job, flats: [2] },
    ] {
      expect landlord().send(Server.repairs.update(leak, Edit.of(job, edited))) fails e
        and e.message.contains("Cancel the visit")
    }

    expect ann.send(Server.repairs.update(leak, Edit.of(job, wider))) fails e
      and e.kind is :forbidden
    expect saved_rows() == before and nobody_is_mailed(since)
  })
}

const not_on_offer = "That time isn't on offer from Flat 3."

table Hitch    | reason: Str {
  two_ways_in  | not_on_offer
  said_no      | not_on_offer
  yes_to_other | not_on_offer
  moved_out    | not_on_offer
  other_visit  | "Flat 3 has another visit then."
  long_notice  | "That's too soon. The notice for Flat 3 is 4 days."
}

test "a flat isn't added unless a new visit then would suit it, and nor is any other in that edit" {
  hitch = each(Hitch.all)
  play(() => {
    Leak { cy, leak, .. } = reserved_leak()
    tap = add_repair("Tap", [3])
    match hitch {
      :two_ways_in => offer(cy, 4, 11, 17, entry: :key)
      :said_no | :yes_to_other => {
        ask_about(tap, [at(if hitch is :said_no { 11 } else { 10 })])
        reply(cy, tap, :no)
        if hitch is :yes_to_other { reply(cy, tap, :key) }
      }
      :moved_out => move_out("cy")
      :other_visit => { _ = reserve_at(tap, 4, 11) }
      :long_notice => agree_notice(cy, 3, 96)
    }

    ask_about(leak, [at(14, day: 5)])
    (since, before) = (once_mail_has_gone(), saved_rows())
    expect edit_job(leak, job => { (job.flats, job.worker) = ([1, 2, 3], "Lee") }) fails e
      and e.message
        == "Flat 3 can't be added to the visit on Thu 4 Mar, 10:00–12:00. {hitch.reason}"
    expect saved_rows() == before and nobody_is_mailed(since)
  })
}

test "only the added flat's notice counts, from when it's added" {
  play(() => {
    Leak { bo, leak, .. } = reserved_leak()
    agree_notice(bo, 2, 2)
    move_clock(70h)
    expect set_flats(leak, [1, 3]) fails e and e.message.contains("notice for Flat 3 is 24 hours")
    set_flats(leak, [1, 2])
    expect ways_in(leak) == ["someone will be home", "use the key"]
  })
}

test "a later visit waits for the added flat's yes, and keeps the others'" {
  play(() => {
    Leak { ann, bo, leak, .. } = reserved_leak()
    ask_about(leak, [at(14)])
    reply(ann, leak, :key)
    visit = reserve_at(leak, 4, 14)
    since = once_mail_has_gone()
    set_flats(leak, [1, 2])
    expect history(leak)[1] == "Thu 4 Mar, 14:00–16:00 unconfirmed"
    expect ways_in(leak) == ["use the key, for this visit only", "awaited"]
    expect mails_to("bo", since) is [letter] and letter.contains("Flat 2: hasn't said yes yet")
    expect mails_to("ann", since) is [letter]
      and letter.contains("Flat 2 was added")
      and letter.contains("Nobody may come in until every flat has said yes")
      and not letter.contains("new time")

    bo.send(Server.answers.say_yes(visit))
    expect history(leak)[1] == "Thu 4 Mar, 14:00–16:00 confirmed"
    expect bo.send(Server.record.mine()).visits is [row] and row.id == visit
  })
}

test "an added flat can turn down a changed time that its neighbour has said yes to" {
  play(() => {
    Leak { ann, bo, leak, .. } = reserved_leak()
    set_flats(leak, [1, 2])
    _ = reserve_at(leak, 4, 14)
    (below, above) = (ann.open_tab("/"), bo.open_tab("/"))
    below.click(css("button", text: "Yes, that suits"))
    expect below.is_visible("Your flat has said yes. It's confirmed once every flat has.")

    above.click(css("button", text: "No, not then"))
    above.click("Keep the visit")
    expect history(leak)[1] == "Thu 4 Mar, 14:00–16:00 unconfirmed"
    above.click(css("button", text: "No, not then"))
    above.click("Withdraw")
    expect history(leak)[1] == "Thu 4 Mar, 14:00–16:00 called_off"
    expect hours_offered(bo) == ["09:00–14:00 key", "16:00–17:00 key"]
    expect hours_offered(ann) == ["09:00–17:00 home"]
  })
}

test "adding a flat ends the repair's request, which only those who were asked are told" {
  play(() => {
    Leak { ann, bo, leak, .. } = reserved_leak()
    ask_about(leak, [at(14, day: 5)])
    reply(ann, leak, :home)
    since = once_mail_has_gone()
    set_flats(leak, [1, 2])
    expect history(leak) == ["Thu 4 Mar, 10:00–12:00 confirmed"]
    expect asked(ann).is_empty() and asked(bo).is_empty()
    letters = mails_to("ann", since)
    expect letters.size == 2
    for words in ["Flat 2 was added", "has ended"] {
      expect letters.count(it => it.contains(words)) == 1
    }

    expect mails_to("bo", since) is [letter] and letter.contains("This visit is confirmed.")
  })
}

test "once the visit is off or over, an added flat is asked for times, and isn't shown it" {
  play(() => {
    Leak { bo, leak, visit, .. } = reserved_leak()
    if each(false, true) { cancel(visit) } else { move_clock(75h) }

    since = once_mail_has_gone()
    set_flats(leak, [1, 2])
    expect mails_to("bo", since) is [letter] and letter.contains("Please offer some times")
    expect mails_to("ann", since).is_empty() and sees_nothing(bo)
  })
}

test "the record has each addition, in its place among the yeses" {
  play(() => {
    Leak { ann, bo, cy, leak, .. } = reserved_leak()
    visit = reserve_at(leak, 4, 14)
    ann.send(Server.answers.say_yes(visit))
    move_clock(1h)
    set_flats(leak, [1, 3])
    move_clock(1h)
    cy.send(Server.answers.say_yes(visit))
    move_clock(1h)
    set_flats(leak, [1, 2, 3])
    expect landlord().send(Server.record.mine()).visits[1].details.lines() == [
      "Mon 1 Mar, 09:00: ann said yes.",
      "Mon 1 Mar, 10:00: Flat 3 was added.",
      "Mon 1 Mar, 11:00: cy said yes.",
      "Mon 1 Mar, 12:00: Flat 2 was added.",
    ]

    tab = bo.open_tab("/record")
    expect tab.texts(css("tbody td:first-child small")) == ["Flat 1, Flat 2, Flat 3"]
    expect tab.has_text(css("tbody .note"), "Mon 1 Mar, 12:00: Flat 2 was added.")
    expect not tab.has_text(css("tbody .note"), "said yes")
  })
}

test "the landlord ticks another flat on the edit page, and is told why if that's refused" {
  play(() => {
    Leak { bo, cy, leak, visit, .. } = reserved_leak()
    agree_notice(cy, 3, 96)
    tab = landlord().open_tab("/repairs/{leak}/edit")
    expect tab.has_text(css("main > .alert"), "has a visit on Thu 4 Mar, 10:00–12:00.")
    for flat in ["Flat 2", "Flat 3"] { tab.click(flat) }
    tab.click("Save")
    expect tab.has_text(css("form"), "The notice for Flat 3 is 4 days.")
    tab.click("Flat 3")
    tab.click("Save")
    expect tab.texts(css(".ways-in li > span"))
      == ["Flat 1", "someone will be home", "Flat 2", "use the key"]
    expect bo.open_tab("/").texts(css(".way-in")) == ["Getting in: use the key"]

    cancel(visit)
    tab.visit("/repairs/{leak}/edit")
    expect tab.count(css("main > .alert")) == 0
  })
}
