// Tenants are mailed when who's coming to their visit changes, or its note does.
import calls { Edit }
import server/scenarios { checkpoint, move_clock, set_peer, wait }
import ../share/job { Job }
import ./agenda
import ./answers
import ./main { play }
import ./repairs
import ./scenes {
  add_repair, cancel, history, landlord, leaking_ceiling, mails_to, once_mail_has_gone, reserve_at,
  set_details, tenant, visits_of,
}

with scenarios

test "each flat is mailed when who's coming changes, but only while there's a visit" {
  play(() => {
    (_, _, ceiling) = leaking_ceiling()
    set_details(ceiling, "Sam")
    visit = reserve_at(ceiling, 3, 10)
    since = once_mail_has_gone()
    set_details(ceiling, "Lee")
    for name in ["ann", "bo"] {
      expect mails_to(name, since) is [letter]
        and letter.contains("The details of this visit have changed.")
        and letter.contains("Who's coming: Lee")
        and letter.contains("Flat 1: someone will be home") == (name == "ann")
        and letter.contains("Flat 2: use the key") == (name == "bo")
    }

    expect history(ceiling) == ["Wed 3 Mar, 10:00–12:00 confirmed"]
    unchanged = checkpoint()
    set_details(ceiling, "Lee")
    for name in ["ann", "bo", "landlord"] { expect mails_to(name, unchanged).is_empty() }

    cancel(visit)
    cancelled = once_mail_has_gone()
    set_details(ceiling, "Kim")
    for name in ["ann", "bo", "landlord"] { expect mails_to(name, cancelled).is_empty() }
  })
}

test "a held-up mail has the latest details, or none if the visit is off by then" {
  play(() => {
    (_, _, ceiling) = leaking_ceiling()
    (visit, is_off) = (reserve_at(ceiling, 3, 10), each(false, true))
    wait(30s)
    set_peer("smtp", :down)
    set_details(ceiling, "Lee")
    if is_off { cancel(visit) }
    set_details(ceiling, "", note: "Water off")
    wait(5m)
    set_peer("smtp", :ok)
    since = checkpoint()
    wait(20m)

    letters = mails_to("ann", since).filter(it => it.contains("have changed"))
    expect letters.size == if is_off { 1 } else { 2 }
    for letter in letters {
      expect letter.contains("This visit is off") == is_off and not letter.contains("Lee")
      for detail in ["Water off", "hasn't said who's coming"] {
        expect letter.contains(detail) != is_off
      }
    }
  })
}

type Stage = unreserved | confirmed | half_agreed | under_way | off | over

// Every field is tried, so this also fails if another can one day be edited under a visit.
type Field = nothing | title | flats | minutes | worker | no_worker | note | no_note | both

table edited(job: Job, field: Field) -> Job {
  _ | :nothing   => job
  _ | :title     => Job { ..job, title: "Refit" }
  _ | :flats     => Job { ..job, flats: [1] }
  _ | :minutes   => Job { ..job, minutes: 60 }
  _ | :worker    => Job { ..job, worker: "Lee" }
  _ | :no_worker => Job { ..job, worker: "" }
  _ | :note      => Job { ..job, note: "Water off all day" }
  _ | :no_note   => Job { ..job, note: "" }
  _ | :both      => Job { ..job, worker: "Lee", note: "Water off all day" }
}

test "a tenant gets one mail just when an edit changes a visit that they have coming" {
  set_time_limit(5m)
  (stage, field) = (each(Stage.all), each(Field.all))
  play(() => {
    (ann, bo, ceiling) = leaking_ceiling()
    (names, people) =
      (["ann", "bo", "al", "cy"], [copy ann, copy bo, tenant("al", 1), tenant("cy", 3)])
    set_details(ceiling, "Sam", note: "Clear the sink.")
    _ = reserve_at(add_repair("Tap", [1]), 4, 14)
    if stage is not :unreserved { _ = reserve_at(ceiling, 3, 10) }
    match stage {
      :unreserved | :confirmed => {}
      :half_agreed => ann.send(Server.answers.say_yes(reserve_at(ceiling, 3, 11)))
      :under_way => move_clock(50h)
      :off => bo.send(Server.answers.withdraw(visits_of(ceiling)[0].id, ""))
      :over => move_clock(51h)
    }

    since = once_mail_has_gone()
    earlier = people.map(person => person.send(Server.agenda.mine()).coming)
    job = landlord().send(Server.repairs.one(ceiling)).plan.job
    reply = landlord().post_call(Server.repairs.update(ceiling, Edit.of(job, edited(job, field))))
    expect reply.status() == 200 or field is :title | :flats | :minutes

    for i, name in names {
      coming = people[i].send(Server.agenda.mine()).coming
      expect coming.map(it => (it.status, copy it.ways_in))
        == earlier[i].map(it => (it.status, copy it.ways_in))
      (changed, letters) = (coming.filter(card => not earlier[i].has(card)), mails_to(name, since))
      expect letters.size == changed.size
      if changed is [card] {
        expect letters[0].contains(card.slot.text()) and letters[0].contains("have changed")
        for detail in ["Sam", "Lee", "Clear the sink.", "Water off all day"] {
          expect letters[0].contains(detail)
            == (card.job.worker == detail or card.job.note == detail)
        }
      }
    }
  })
}
