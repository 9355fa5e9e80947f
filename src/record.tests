import test_tabs { css }
import server/scenarios { wait }
import ./answers
import ./main { play }
import ./repairs
import ./scenes { landlord, leaking_ceiling, reserve_at, tenant }

with scenarios, test_tabs

test "the record has each visit, latest first, and a tenant's leaves out their neighbour's answers" {
  play(() => {
    (ann, bo, ceiling) = leaking_ceiling()
    bo.send(Server.answers.withdraw(reserve_at(ceiling, 3, 10), "Away"))
    wait(2h)
    bo.send(Server.answers.say_yes(reserve_at(ceiling, 4, 14)))
    wait(80h)
    landlord().send(Server.repairs.set_closed(ceiling, true))

    office = landlord().open_tab("/record")
    expect office.texts(css("tbody td:nth-child(2)"))
      == ["Thu 4 Mar 2027, 14:00–16:00", "Wed 3 Mar 2027, 10:00–12:00"]
    expect office.texts(css("tbody td:nth-child(3)")) == ["Mon 1 Mar, 11:00", "Mon 1 Mar, 09:00"]
    expect office.has_text(css("tbody tr:first-child"), "Never confirmed")
    expect office.texts(css("tbody .note"))
      == ["Mon 1 Mar, 11:00: bo said yes.", "Mon 1 Mar, 09:00: bo withdrew for Flat 2: “Away”"]
    expect office.texts(css(".closed li")) == ["Ceiling"]

    expect ann.send(Server.record.mine()).visits.map(row => copy row.details)
      == ["Mon 1 Mar, 09:00: Another flat withdrew.", ""]
    expect tenant("cy", 3).open_tab("/record").is_visible("No visit has been reserved yet.")
  })
}
