import test_tabs { css }
import server/scenarios
import ./main { play }
import ./scenes { agree_notice, landlord, move_out, tenant, terms }

test "a tenant proposes a notice, which holds once the landlord accepts" with scenarios, test_tabs {
  play(() => {
    tab = tenant("bo", 2).open_tab("/flats")
    tab.click("Change notice for flat 2")
    tab.type("New notice", "3 days")
    tab.click("Propose")
    expect tab.is_visible("Waiting for your landlord to accept 3 days.")
    expect tab.texts(css(".notice b")) == ["24 hours"]

    office = landlord().open_tab("/flats")
    office.click("Accept 3 days")
    expect office.texts(css(".notice b")) == ["24 hours", "3 days", "24 hours"]
  })
}

test "nobody accepts their own side's proposal, a neighbour's, or one that has changed"
    with scenarios {
  play(() => {
    (owner, ann, bo) = (landlord(), tenant("ann", 1), tenant("bo", 2))
    owner.send(Server.notice.propose(1, 12))
    seen = Seen.of(terms(ann, 1))
    expect owner.send(Server.notice.accept(Seen.of(terms(owner, 1)))) fails e
      and e.kind is :forbidden
    expect bo.send(Server.notice.accept(seen)) fails e and e.kind is :not_found
    expect bo.send(Server.notice.propose(1, 2)) fails e and e.kind is :not_found

    owner.send(Server.notice.propose(1, 2))
    expect ann.send(Server.notice.accept(seen)) fails e and e.code == "changed_elsewhere"
    ann.send(Server.notice.decline(Seen.of(terms(ann, 1))))
    expect terms(owner, 1) == FlatNotice { flat: 1, agreed: 24, proposed: none, may_accept: false }
  })
}

test "a move out ends a short notice, but doesn't shorten a long one" with scenarios {
  play(() => {
    agree_notice(tenant("ann", 1), 1, 2)
    agree_notice(tenant("bo", 2), 2, 72)
    for name in ["ann", "bo"] { move_out(name) }
    expect landlord().send(Server.notice.list()).map(it => it.agreed) == [24, 72, 24]
  })
}
