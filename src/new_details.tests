// Tenants are mailed when who's coming to their visit changes, or its note does.
import calls { Edit }
import server/scenarios { checkpoint }
import ../share/job { Job }
import ./account { landlord }
import ./answers
import ./booking { history, leaking_ceiling, reserve_at }
import ./main { play }
import ./news { mails_to, once_mail_has_gone }
import ./repairs

with scenarios

fn set_details(repair_id: Str, worker: Str, note: Str = "") {
  job = landlord().send(Server.repairs.one(repair_id)).plan.job
  _ = landlord().send(Server.repairs.update(repair_id, Edit.of(job, Job { ..job, worker, note })))
}

test "each flat is mailed when who's coming changes, but only while there's a visit" {
  play(() => {
    (_, _, ceiling) = leaking_ceiling()
    set_details(ceiling, "Sam")
    visit = reserve_at(ceiling, 3, 10)
    since = once_mail_has_gone()
    set_details(ceiling, "Lee")
    for name in ["ann", "bo"] {
      expect mails_to(name, since) is [letter]
        and letter.contains("The details of this visit have changed.")
        and letter.contains("Who's coming: Lee")
        and letter.contains("Flat 1: someone will be home") == (name == "ann")
        and letter.contains("Flat 2: use the key") == (name == "bo")
    }

    expect history(ceiling) == ["Wed 3 Mar, 10:00–12:00 confirmed"]
    unchanged = checkpoint()
    set_details(ceiling, "Lee")
    for name in ["ann", "bo", "landlord"] { expect mails_to(name, unchanged).is_empty() }

    landlord().send(Server.answers.cancel(visit, ""))
    cancelled = once_mail_has_gone()
    set_details(ceiling, "Kim")
    for name in ["ann", "bo", "landlord"] { expect mails_to(name, cancelled).is_empty() }
  })
}
