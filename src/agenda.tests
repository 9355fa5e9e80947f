import test_tabs { css }
import server/scenarios { becomes_true, wait }
import ../share/job { Job }
import ./main { play }
import ./repairs
import ./answers
import ./notice
import ./scenes { add_repair, landlord, leaking_ceiling, move_out, offer, reserve_at, tenant }

with scenarios, test_tabs

test "visits are listed by time, with how to get into each flat" {
  play(() => {
    (ann, bo, ceiling) = leaking_ceiling()
    _ = (reserve_at(add_repair("Tap", [2], minutes: 30), 4, 8), reserve_at(ceiling, 3, 11))
    office = landlord().open_tab("/")
    expect office.texts(css(".visit h3")) == ["Wed 3 Mar, 11:00–13:00", "Thu 4 Mar, 08:00–08:30"]
    expect office.texts(css(".visit h4")) == ["Ceiling", "Tap"]
    expect office.texts(css(".ways-in span")) == [
      "Flat 1",
      "someone will be home",
      "Flat 2",
      "use the key",
      "Flat 2",
      "someone will be home",
    ]
    expect bo.open_tab("/").texts(css(".way-in"))
      == ["Getting in: use the key", "Getting in: someone will be home"]

    tab = ann.open_tab("/")
    expect tab.texts(css(".visit h4")) == ["Ceiling"]
    tab.click("Use the key instead")
    expect becomes_true(15s, () => office.texts(css(".ways-in span"))[1] == "use the key")
  })
}

test "when a tenant withdraws, everyone's screen shows it, but a neighbour's doesn't say why" {
  play(() => {
    (ann, bo, ceiling) = leaking_ceiling()
    _ = reserve_at(ceiling, 3, 10)
    (office, below, above) = (landlord().open_tab("/"), ann.open_tab("/"), bo.open_tab("/"))
    expect below.texts(css(".visit .badge")) == ["Confirmed"]
    above.click("Withdraw from Wed 3 Mar, 10:00–12:00")
    above.type("Reason, if you'd like to give one", "I'm on nights.")
    above.set_network(each(:ok, :lost_reply(1)))
    above.click("Withdraw")

    expect becomes_true(
      45s,
      () => [office, below, above].all(tab => tab.is_visible("No visit is reserved.")),
    )
    expect below.texts(css(".called-off small")) == ["Another flat withdrew."]
    expect office.texts(css(".called-off small")) == ["bo withdrew for Flat 2: “I'm on nights.”"]
    expect office.texts(css(".waiting .status")) == ["Could be done Thu 4 Mar, 14:00–16:00"]
  })
}

test "each flat is asked about a changed time, and the landlord can cancel it" {
  play(() => {
    (ann, bo, ceiling) = leaking_ceiling()
    _ = (reserve_at(ceiling, 3, 10), reserve_at(ceiling, 4, 14))
    below = ann.open_tab("/")
    expect below.texts(css(".called-off del")) == ["Wed 3 Mar, 10:00–12:00"]
    below.click("Say yes to Thu 4 Mar, 14:00–16:00")
    expect below.texts(css(".visit .badge")) == ["Not confirmed yet"]
    office = landlord().open_tab("/")
    expect office.texts(css(".ways-in span"))
      == ["Flat 1", "someone will be home", "Flat 2", "hasn't said yes yet"]

    bo.open_tab("/").click("Say yes to Thu 4 Mar, 14:00–16:00")
    expect becomes_true(15s, () => office.texts(css(".visit .badge")) == ["Confirmed"])
    office.click("Cancel the visit for Ceiling")
    office.click("Cancel it")
    expect becomes_true(
      15s,
      () => below.texts(css(".called-off small"))
        == ["Its time was changed.", "The landlord cancelled it."],
    )
  })
}

test "a waiting repair tells a tenant only about their own offers" {
  play(() => {
    (ann, bo) = (tenant("ann", 1), tenant("bo", 2))
    _ = add_repair("Ceiling", [1, 2])
    offer(ann, 3, 9, 11)
    offer(bo, 3, 9, 10)
    tab = ann.open_tab("/")
    expect tab.texts(css(".status")) == ["No visit is reserved yet. Offering more times may help."]
    expect tab.count(css(".status.success")) == 0
    expect bo.open_tab("/").texts(css(".status")) == ["Please offer at least 2 hours in one go"]
    expect landlord().open_tab("/").texts(css(".status")) == ["No time suits every flat yet"]
  })
}

test "a visit leaves the list when it's over, and a new tenant doesn't see the last one's" {
  play(() => {
    (_, _, ceiling) = leaking_ceiling()
    _ = (reserve_at(ceiling, 3, 10), reserve_at(add_repair("Tap", [1]), 4, 14))
    wait(52h)
    office = landlord().open_tab("/")
    expect office.texts(css(".visit h4")) == ["Tap"]
    expect office.is_visible("No repair is waiting for a time.")
    expect office.has_text(css(".status"), "The visit on Wed 3 Mar is over.")

    move_out("ann")
    agenda = tenant("di", 1).send(Server.agenda.mine())
    expect agenda.called_off.is_empty() and agenda.waiting.all(it => it.last_visit is none)
  })
}

test "a tenant reads who's coming, and can say that they'll be home after all" {
  play(() => {
    (_, bo, ceiling) = leaking_ceiling()
    job = Job { title: "Tap", flats: [2], worker: "Dev", note: "Clear the sink." }
    _ = (reserve_at(landlord().send(Server.repairs.add(job)), 3, 15), reserve_at(ceiling, 4, 14))
    tab = bo.open_tab("/")
    expect tab.texts(css(".leaf > *")) == ["Wed", "3", "Mar", "Thu", "4", "Mar"]
    expect tab.is_visible("Dev") and tab.is_visible("Clear the sink.")
    tab.click("I'll be home instead")
    expect tab.texts(css(".way-in"))[0] == "Getting in: someone will be home"
  })
}

test "a day's visits are in order, and one that's off is listed until its time has gone by" {
  play(() => {
    (_, bo, ceiling) = leaking_ceiling()
    _ = (reserve_at(add_repair("Tap", [2]), 4, 16), reserve_at(add_repair("Lock", [2]), 4, 8))
    bo.send(Server.answers.withdraw(reserve_at(ceiling, 3, 10), ""))
    wait(50h)
    tab = bo.open_tab("/")
    expect tab.texts(css(".visit h4")) == ["Lock", "Tap"] and tab.count(css(".called-off li")) == 1
    wait(1h)
    tab.reload()
    expect tab.count(css(".called-off li")) == 0
  })
}

test "a proposed notice is pointed out to the side that has to answer it" {
  play(() => {
    (bo, reminder) = (tenant("bo", 2), "A change of notice is waiting for your answer.")
    bo.send(Server.notice.propose(2, 48))
    expect landlord().open_tab("/").is_visible(reminder)
    expect not bo.open_tab("/").is_visible(reminder)
  })
}
