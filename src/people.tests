import test_tabs { css }
import server/scenarios { anonymous, checkpoint }
import ./account
import ./main { play }
import ./reset
import ./scenes { id_of, landlord, mailed_code, offer, offered, signed_in, tenant }

test "the landlord invites a tenant, and later moves them out" with scenarios, test_tabs {
  play(() => {
    (tab, since) = (landlord().open_tab("/flats"), checkpoint())
    tab.click("Invite a tenant to flat 2")
    tab.type("Their name", "ann")
    tab.type("Their email", "ann@example.com")
    tab.click("Send invitation")
    expect tab.texts(css(".flat-2 .tenants small")) == ["ann@example.com"]
    anonymous().send(Server.reset.set_password(mailed_code("ann", since), "a-password"))

    ann = signed_in("ann")
    expect ann.send(Server.account.me()).flat == 2
    tab.reload()
    tab.click("Move ann out")
    tab.click("Move them out")
    expect ann.send(Server.account.me()) fails e and e.kind is :signed_out
    expect tenant("ann", 3).send(Server.account.me()).flat == 3
  })
}

test "an invitation that's cancelled can't be used" with scenarios {
  play(() => {
    since = checkpoint()
    landlord().send(Server.people.invite(1, "ann", "ann@example.com"))
    code = mailed_code("ann", since)
    landlord().send(Server.people.cancel_invitation(id_of("ann")))
    expect anonymous().send(Server.reset.set_password(code, "a-password")) fails _
    expect landlord().send(Server.people.tenants()).is_empty()
  })
}

test "a tenant sees their flatmates, and can't invite or remove anyone" with scenarios {
  play(() => {
    (ann, _, _) = (tenant("ann", 1), tenant("al", 1), tenant("bo", 2))
    expect ann.send(Server.people.tenants()).map(it => copy it.name).sorted() == ["al", "ann"]
    expect ann.send(Server.people.invite(2, "cy", "cy@example.com")) fails e
      and e.kind is :forbidden
    expect ann.send(Server.people.move_out(id_of("al"))) fails e and e.kind is :forbidden
  })
}

test "a tenant who has joined can't be put in another flat by a second invitation" with scenarios {
  play(() => {
    ann = tenant("ann", 1)
    expect landlord().send(Server.people.invite(2, "ann", "ann@example.com")) fails _
    expect ann.send(Server.account.me()).flat == 1
  })
}

test "the landlord can't invite their own account to a flat" with scenarios {
  play(() => {
    address = each("landlord@example.com", "LANDLORD@example.com")
    expect landlord().send(Server.people.invite(1, "Me", address)) fails e and e.code == "taken"
    expect landlord().send(Server.people.tenants()).is_empty()
  })
}

test "cancelling or redirecting an invitation leaves the flat's offers alone" with scenarios {
  play(() => {
    (owner, ann) = (landlord(), tenant("ann", 1))
    offer(ann, 3, 9, 12)
    for name in ["al", "di"] {
      owner.send(Server.people.invite(1, name, "{name}@example.com"))
    }

    owner.send(Server.people.cancel_invitation(id_of("al")))
    owner.send(Server.people.invite(2, "di", "di@example.com"))
    expect offered(ann) == ["Wed 3 Mar, 09:00–12:00 home"]

    // That would be a move out which left her permission behind.
    expect owner.send(Server.people.cancel_invitation(id_of("ann"))) fails e and e.code == "in_use"
    expect owner.send(Server.people.tenants()).map(it => (it.flat, it.is_invited))
      == [(1, false), (2, true)]
  })
}

test "someone who never accepted can't be moved out, which would clear the flat's offers"
    with scenarios {
  play(() => {
    (owner, ann) = (landlord(), tenant("ann", 1))
    offer(ann, 3, 9, 12)
    owner.send(Server.people.invite(1, "al", "al@example.com"))
    expect owner.send(Server.people.move_out(id_of("al"))) fails e
      and e.message.contains("Cancel their invitation")
    expect offered(ann) == ["Wed 3 Mar, 09:00–12:00 home"]
  })
}
