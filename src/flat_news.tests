// Tenants are mailed when someone is invited to their flat, or its notice changes.
import calls { Seen }
import server/scenarios { checkpoint, set_peer, wait }
import ./account { landlord }
import ./main { play }
import ./news { mails_to, once_mail_has_gone }
import ./notice { terms }
import ./people { id_of, tenant }

with scenarios

test "a flat is told of an invitation, even one that's cancelled before the mail can go" {
  play(() => {
    _ = (tenant("ann", 1), tenant("bo", 2))
    set_peer("smtp", :down)
    landlord().send(Server.people.invite(1, "Cy", "cy@example.com"))
    landlord().send(Server.people.cancel_invitation(id_of("Cy")))
    wait(5m)
    set_peer("smtp", :ok)
    since = checkpoint()
    wait(20m)
    expect mails_to("ann", since) is [letter]
      and letter.contains("Cy (cy@example.com)")
      and letter.contains("will be able to offer times and allow the key")
    expect mails_to("bo", since).is_empty()
  })
}

test "a change of notice is mailed to the flat and the landlord, but not to whoever accepted it" {
  play(() => {
    (_, _, cy) = (tenant("ann", 1), tenant("bo", 2), tenant("cy", 1))
    since = once_mail_has_gone()
    landlord().send(Server.notice.propose(1, 2))
    cy.send(Server.notice.decline(Seen.of(terms(cy, 1))))
    for name in ["ann", "bo", "cy", "landlord"] { expect mails_to(name, since).is_empty() }

    landlord().send(Server.notice.propose(1, 2))
    cy.send(Server.notice.accept(Seen.of(terms(cy, 1))))
    for name in ["ann", "landlord"] {
      expect mails_to(name, since) is [letter] and letter.contains("from 24 hours to 2 hours")
    }

    for name in ["bo", "cy"] { expect mails_to(name, since).is_empty() }
  })
}
