// Tenants are mailed when someone is invited to their flat, or its notice changes.
import calls { Seen }
import server/scenarios { checkpoint, kill, set_peer, start, wait }
import ../share/flat { Flat }
import ./main { play }
import ./notice
import ./people
import ./scenes {
  agree_notice, id_of, landlord, mails_to, move_out, once_mail_has_gone, signed_in, tenant, terms,
}

with scenarios

test "a flat is told of an invitation, even one that's cancelled before the mail can go" {
  play(() => {
    _ = (tenant("ann", 1), tenant("bo", 2))
    set_peer("smtp", :down)
    landlord().send(Server.people.invite(1, "Cy", "cy@example.com"))
    landlord().send(Server.people.cancel_invitation(id_of("Cy")))
    wait(5m)
    set_peer("smtp", :ok)
    since = checkpoint()
    wait(20m)
    expect mails_to("ann", since) is [letter]
      and letter.contains("Cy (cy@example.com)")
      and letter.contains("will be able to offer times and allow the key")
    expect mails_to("bo", since).is_empty()
  })
}

test "a change of notice is mailed to the flat and the landlord, but not to whoever accepted it" {
  play(() => {
    (_, _, cy) = (tenant("ann", 1), tenant("bo", 2), tenant("cy", 1))
    since = once_mail_has_gone()
    landlord().send(Server.notice.propose(1, 2))
    cy.send(Server.notice.decline(Seen.of(terms(cy, 1))))
    for name in ["ann", "bo", "cy", "landlord"] { expect mails_to(name, since).is_empty() }

    landlord().send(Server.notice.propose(1, 2))
    cy.send(Server.notice.accept(Seen.of(terms(cy, 1))))
    for name in ["ann", "landlord"] {
      expect mails_to(name, since) is [letter] and letter.contains("from 24 hours to 2 hours")
    }

    for name in ["bo", "cy"] { expect mails_to(name, since).is_empty() }
  })
}

test "held-up news outlasts a restart and its cause, but doesn't follow someone who has left" {
  play(() => {
    _ = (tenant("ann", 1), tenant("al", 1))
    cy = tenant("cy", 1)
    wait(30s)
    set_peer("smtp", :down)
    agree_notice(cy, 1, 1)
    landlord().send(Server.people.invite(1, "Di", "di@example.com"))
    for name in ["cy", "al"] { move_out(name) }
    kill()
    set_peer("smtp", :ok)
    since = checkpoint()
    start([])
    wait(20m)

    expect mails_to("ann", since).sorted() is [notice_mail, invitation_mail]
      and notice_mail.contains("from 24 hours to 1 hour.")
      and notice_mail.contains("is now 24 hours.")
      and invitation_mail.contains("Di (di@example.com)")
    for name in ["cy", "al"] { expect mails_to(name, since).is_empty() }
  })
}

test "a name that no subject could hold doesn't keep an invitation quiet" {
  play(() => {
    _ = tenant("ann", 1)
    since = checkpoint()
    landlord().send(Server.people.invite(1, "C\r\n\u{b}\u{0}y", "cy@example.com"))
    expect mails_to("ann", since) is [letter] and letter.contains("(cy@example.com)")
  })
}

type Person = ann | al | bo | di
type Hours = Int where 23 <= it <= 26

// `join` is an invitation that's accepted. The landlord proposes the notice that a tenant accepts
// or declines, and accepts the one that they ask for.
type Event =
  | invite(Flat)
  | join(Flat)
  | uninvite
  | move_out
  | accept(Hours)
  | decline(Hours)
  | ask_for(Hours)

type Events = List<(Person, Event)> where it.size <= 10

test "each invitation and agreed notice is mailed to just those that it concerns" (events: Events) {
  set_time_limit(5m)
  check_mail_after(events)
}

test "that holds for a repeated invitation, one to another flat, and a move out" {
  check_mail_after([
    (:di, :invite(1)), (:di, :invite(1)), (:al, :accept(23)), (:di, :invite(2)), (:di, :join(1)),
    (:al, :move_out), (:di, :ask_for(26)), (:al, :invite(1)), (:al, :uninvite),
  ])
}

fn check_mail_after(events: List<(Person, Event)>) {
  play(() => {
    _ = (tenant("ann", 1), tenant("al", 1), tenant("bo", 2))
    for (person, event) in events {
      since = once_mail_has_gone()
      (readers, words) = bring_about(person.name, event) else continue
      for name in ["ann", "al", "bo", "di", "landlord"] {
        letters = mails_to(name, since).filter(it => not it.contains("To choose a password"))
        expect letters.size == readers.count(it => it == name)
        expect letters.all(it => it.contains(words))
      }
    }
  })
}

// Returns who should be mailed and with what words, or none if this can't happen to them now.
fn bring_about(name: Str, event: Event) -> (List<Text>, Text)? {
  (owner, email) = (landlord(), Text("{name}@example.com"))
  listed = copy owner.send(Server.people.tenants()).first_where(it => it.name == name)
  match event {
    :invite(flat) | :join(flat) => {
      if listed?.is_invited == false { return none }
      readers = living_in(flat)
      if event is :join(_) {
        _ = tenant(name, flat)
      } else {
        owner.send(Server.people.invite(flat, name, email))
      }

      (readers, "{name} ({email})")
    }
    :uninvite | :move_out => {
      if listed?.is_invited != (event is :uninvite) { return none }
      id = id_of(name)
      owner.send(
        if event is :uninvite {
          Server.people.cancel_invitation(id)
        } else {
          Server.people.move_out(id)
        }
      )
      ([], "")
    }
    :accept(hours) | :decline(hours) | :ask_for(hours) => {
      flat = try listed?.flat
      was = terms(owner, flat).agreed
      if listed?.is_invited == true or was == hours { return none }
      (proposer, answerer) = if event is :ask_for(_) {
        (name, "landlord")
      } else {
        ("landlord", name)
      }

      signed_in(proposer).send(Server.notice.propose(flat, hours))
      seen = Seen.of(terms(signed_in(answerer), flat))
      if event is :decline(_) {
        signed_in(answerer).send(Server.notice.decline(seen))
        return ([], "")
      }

      signed_in(answerer).send(Server.notice.accept(seen))
      (
        (living_in(flat) + [Text("landlord")]).filter(it => it != answerer),
        "from {was} hours to {hours} hours",
      )
    }
  }
}

fn living_in(flat: Flat) -> List<Text> {
  everyone = landlord().send(Server.people.tenants())
  everyone.filter(it => it.flat == flat and not it.is_invited).map(it => copy it.name)
}
